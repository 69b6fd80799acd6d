import test_tabs { css, role, wait }
import ./helpers { arrival, open_friday, open_long_weekend, open_records, pick_dates }

with test_tabs

test "a seat in the ranking opens, and leads to its longest spell" {
  tab = open_friday()
  tab.click("Open seat 1")
  expect tab.texts(css(".seat-card dd"))
    == ["1 h", "Place 3 of 10", "0 min", "1 h", "From Fri 4 Sep, 16:00"]
  expect tab.attribute(css(".seat-card path.is-playing"), "d") == "M6690 0H6780V1H6690Z"
  tab.click("Go to its longest spell")
  wait(1s)
  expect arrival(tab) == "Fri 4 Sep, 16:00" and tab.count(role(:dialog)) == 0
}

test "a seat on the floor opens, even if it was never in the way" {
  tab = open_friday()
  tab.click("10: Free")
  expect tab.texts(css(".seat-card p"))
    == ["3 sessions and 0 repairs", "This seat never broke a run of 5 by itself."]
}

test "a seat closes if another tab removes it from the rows" {
  tab = open_friday()
  tab.click("10: Free")
  expect tab.count(role(:dialog)) == 1
  _ = open_records("1-2", "1, 2026-10-01 12:00, 14:00")
  wait(1s)
  expect tab.count(role(:dialog)) == 0 and arrival(tab) == "Thu 1 Oct, 12:00"
}

test "the floor's advice and the lanes follow the seat that was last opened" {
  tab = open_records("1-5 | 6-10", "3, 2026-09-04 12:00, 14:00\n8, 2026-09-04 12:00, 14:00")
  expect tab.has_text(css(".story"), "If the player at 3 sat at 6 meanwhile")
  tab.click("Open seat 8")
  tab.click("Close")
  expect tab.has_text(css(".story"), "If the player at 8 sat at 1 meanwhile")
  expect tab.texts(css(".followed")) == ["8"]
}

test "a seat's spells are added up, and the longest is picked out" {
  tab = open_records("1-5 | 6", "3, 2026-09-04 12:00, 12:10\n3, 2026-09-04 15:00, 17:00")
  tab.click("Open seat 3")
  expect tab.texts(css(".seat-card dd"))
    == ["2 h 10 min", "Place 1 of 6", "0 min", "2 h", "From Fri 4 Sep, 14:01"]
}

test "a seat's figures and weeks are those of the dates" {
  set_time_limit(120s)
  tab = open_long_weekend()
  pick_dates(tab, 5, 7)
  tab.click("3: broke a run for 0 min")
  expect tab.texts(css(".seat-card p")) == [
    "1 session and 0 repairs",
    "5 Sep to 7 Sep 2026 only",
    "This seat never broke a run of 5 by itself on these dates.",
  ]
  tab.click("Close")
  pick_dates(tab, 7, 7)
  tab.click("Open seat 2")
  expect tab.texts(css(".seat-card dd"))
    == ["2 h 1 min", "Place 1 of 8", "0 min", "2 h 1 min", "From Mon 7 Sep, 12:00"]
  expect tab.texts(css(".seat-card .weeks > span")) == ["7 Sep"]
  faded = tab.attribute(css(".seat-card .left-out"), "d") else ""
  expect faded.starts_with("M1440 0H2880V1H1440Z") and faded.ends_with("M8640 0H10080V1H8640Z")
  tab.click("Close")
  pick_dates(tab, 5, 5)
  expect tab.texts(css(".ranking .empty")) == ["No seat ever broke a run by itself on these dates."]
}

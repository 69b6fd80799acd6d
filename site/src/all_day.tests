// How the page counts a session or a repair that lasts all day, or no time at all. entries.tests
// has every way to write such times.
import test_tabs { css }
import ./fixtures { afternoon_at_7 }
import ./helpers { open_records, ranked, scrubber, shares, source_line }

with test_tabs

// In this row, five friends can only sit together if seat 3 is free.
const one_row = "1-5 | 6-7"

test "an all-day repair is counted, and its seat is blamed" {
  set_time_limit(120s)
  repair = each(
    "3, 2026-09-04 00:00, 24:00",
    "3, 2026-09-04 00:00:00, 23:59:59",
    "3, 2026-09-04, 00:00, 24:00",
  )
  tab = open_records(one_row, afternoon_at_7, repairs: repair)
  expect source_line(tab) == "Your lounge · 4 Sep 2026 · 7 seats, 1 session, 1 repair"
  expect shares(tab) == ["0 min 0%", "5 h 1 min 100%", "0 min 0%"]
  expect ranked(tab) == ["1", "3", "5 h 1 min", "5 h 1 min"]
}

test "an all-day session makes a season of that day" {
  tab = open_records(one_row, "3, 2026-09-04 00:00, 24:00")
  expect source_line(tab) == "Your lounge · 4 Sep 2026 · 7 seats, 1 session, 0 repairs"
  expect shares(tab) == ["0 min 0%", "23 h 100%", "0 min 0%"]
  expect tab.attribute(css(".plot-run .lost"), "d") == "M0 0H1381V1H0Z"
  expect ranked(tab) == ["1", "3", "23 h", "–"]
}

test "a repair that's seconds short of a day lasts until the next day" {
  tab = open_records(one_row, afternoon_at_7, repairs: "3, 2026-09-03 14:00:20, 13:59:30")
  expect shares(tab) == ["3 h 1 min 60%", "2 h 40%", "0 min 0%"]
  expect tab.attribute(css(".plot-run .lost"), "d") == "M720 0H840V1H720Z"
}

test "a repair until 24:00 is over at midnight" {
  set_time_limit(120s)
  tab = open_records(one_row, "7, 2026-09-04 22:00, 02:00", repairs: "3, 2026-09-04 00:00, 24:00")
  expect shares(tab) == ["1 h 1 min 34%", "2 h 66%", "0 min 0%"]
  tab.click(css(".week .day:nth-child(6) .hour:nth-child(1)"))
  tab.click("4 hours")
  expect tab.texts(css(".arrival h2, .verdict")) == ["Sat 5 Sep, 00:00", "Could sit together"]
  tab.press_in(scrubber, "left")
  expect tab.texts(css(".arrival h2, .verdict"))
    == ["Fri 4 Sep, 23:59", "Enough seats, but scattered"]
}

test "a session that ends as it starts is neither counted nor complained of" {
  tab = open_records(one_row, "{afternoon_at_7}\n3, 2026-09-04 13:00, 13:00")
  expect source_line(tab) == "Your lounge · 4 Sep 2026 · 7 seats, 1 session, 0 repairs"
  expect shares(tab) == ["5 h 1 min 100%", "0 min 0%", "0 min 0%"]
}

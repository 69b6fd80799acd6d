import test_tabs { BrowserTab, css }
import ./fixtures { afternoon_at_7, two_banks }
import ./helpers {
  arrival, first_bank, lane, open_afternoon, open_page, open_records, plan_figures, ranked,
  scrubber, season_shown, shares, time_lost,
}

with test_tabs

fn showing(tab: BrowserTab) -> List<Text> { tab.texts(css(".view-switch [aria-pressed=true]")) }

// A lane's bar from 12:00 to 18:00, at the zoom of a day.
const noon_to_six = "M720 0H1080V1H720Z"

test "the switch shows the whole page with the plan, and then just as it was recorded" {
  set_time_limit(120s)
  tab = open_afternoon()
  (before, pasted) = (season_shown(tab), tab.texts(css(".source-bar p, .notes li")))
  expect pasted[1].ends_with("1, 2, 4, 5, 6 and 2 more.") and showing(tab) == []
  tab.click(first_bank)
  expect showing(tab) == ["As recorded"] and season_shown(tab) == before
  expect time_lost(tab) == "5 h 1 min" and ranked(tab) == ["1", "3", "5 h 1 min", "–"]
  expect tab.count(css(".arrival .kept, .is-moved")) == 0

  tab.click("With the plan")
  expect showing(tab) == ["With the plan"]
  expect tab.texts(css("h1")) == ["Groups of 5 lost no time to scattered seating."]
  expect shares(tab) == ["5 h 1 min 100%", "0 min 0%", "0 min 0%"]
  expect tab.texts(css(".week .total")) == ["0 min"] and ranked(tab) == []
  expect tab.attribute(css(".plot-run .curve"), "d") == "M720 0H720V-5H1021V0"
  expect tab.texts(css(".arrival .desk.is-playing")) == ["6"]
  expect tab.texts(css(".arrival .desk.kept")).join(" ") == "1 2 3 4 5"
  expect tab.is_visible("3: Free (kept for groups)")
  expect lane(tab, 1, 3, "playing") == "" and lane(tab, 1, 3, "moved") == ""
  expect lane(tab, 2, 1, "playing") == noon_to_six and lane(tab, 2, 1, "moved") == noon_to_six
  expect tab.texts(css(".source-bar p, .notes li")) == pasted
  expect plan_figures(tab) == ["5 h 1 min", "0 min", "1", "0"]
  expect tab.texts(css(".outcome tbody td:nth-child(2)")) == ["0 min", "5 h 1 min", "0 min"]

  tab.click("As recorded")
  expect season_shown(tab) == before
}

test "the ranking and a seat's own season follow the switch, which the card has too" {
  set_time_limit(120s)
  tab = open_records(two_banks, afternoon_at_7)
  tab.click("Keep all of bank 6 to 8")
  tab.click("With the plan")
  expect ranked(tab) == ["1", "1", "5 h 1 min", "–"]
  expect tab.texts(css(".map .desk.kept")) == ["6", "7", "8"]
  tab.click("Open seat 1")
  expect tab.texts(css(".seat-card p"))
    == ["0 sessions and 0 repairs as recorded. The plan moves 1 visit here."]
  expect tab.texts(css(".seat-card dd"))[..2] == ["5 h 1 min", "Place 1 of 8"]
  expect tab.attribute(css(".seat-card path.is-moved"), "d") == "M6480 0H6840V1H6480Z"
  tab.click(css(".seat-card button", text: "As recorded"))
  expect tab.texts(css(".seat-card p"))
    == ["0 sessions and 0 repairs", "This seat never broke a run of 5 by itself."]
  expect tab.attribute(css(".seat-card path.is-playing"), "d") == ""
}

test "the switch and the plan leave the minute and the zoom alone" {
  set_time_limit(120s)
  tab = open_afternoon()
  tab.click("4 hours")
  tab.press_in(scrubber, "end")
  for control in [first_bank, "With the plan", "Keep seat 6", "As recorded"] {
    tab.click(control)
    expect arrival(tab) == "Fri 4 Sep, 15:59"
    expect tab.attribute("4 hours", "aria-pressed") == "true"
  }
}

test "when the last seat is let go, the page is as recorded" {
  set_time_limit(120s)
  tab = open_afternoon()
  before = season_shown(tab)
  for control in [first_bank, "With the plan", "Keep none"] { tab.click(control) }
  expect showing(tab) == [] and season_shown(tab) == before
  tab.click(first_bank)
  expect showing(tab) == ["As recorded"]
}

test "only visits in the plan's hours are moved, and both views leave out the same break" {
  set_time_limit(120s)
  sessions = """
    2, 2026-09-04 15:00, 18:00
    4, 2026-09-04 17:00, 20:00
    1, 2026-09-05 01:59, 03:00
    5, 2026-09-05 02:00, 04:00
    """
  tab = open_records(two_banks, sessions)
  tab.click(first_bank)
  for name in ["Monday", "Tuesday", "Wednesday", "Thursday", "Saturday", "Sunday"] {
    tab.click(name)
  }

  tab.type("Start", "18:00")
  tab.type("End", "02:00")
  expect plan_figures(tab) == ["1 h 1 min", "0 min", "2", "0"]
  for (choice, lost) in [("As recorded", "5 h 3 min"), ("With the plan", "4 h 2 min")] {
    tab.click(choice)
    expect time_lost(tab) == lost
    expect tab.has_text(css(".breaks"), "1 break of 5 h 59 min is left out.")
  }

  tab.click("Week")
  expect lane(tab, 2, 1, "moved") == "M6780 0H6960V1H6780ZM7319 0H7380V1H7319Z"
}

fn expect_in_window(tab: BrowserTab, selector: Str, width: Int) {
  box = tab.bounding_box(css(selector))
  expect box.x >= 0.0 and box.x + box.width <= F64(width)
  expect box.y >= 0.0 and box.y + box.height <= 500.0
}

test "the switch is in sight wherever the page or a seat's card is scrolled" {
  set_time_limit(120s)
  width = each(360, 1280)
  tab = open_page()
  tab.resize(width, 500)
  for control in ["Keep all of bank A1 to A6", "With the plan"] { tab.click(control) }
  for control in ["Monday", "Week of 31 Aug", "Open seat C5"] {
    tab.focus(control)
    expect_in_window(tab, ".toolbar .view-switch", width)
  }

  expect not tab.overflows_horizontally(css("html"))
  tab.click("Open seat C5")
  tab.focus("Go to its longest spell")
  expect_in_window(tab, ".seat-card .view-switch", width)
}

import test_tabs { BrowserTab, css }
import ./fixtures { afternoon_at_7, on_friday, two_banks }
import ./helpers {
  first_bank, open_long_weekend, open_page, open_records, pick_dates, plan_figures, time_lost,
}

with test_tabs

pub fn gain(tab: BrowserTab) -> Text { tab.texts(css(".gain")).join("") }

// The time together, scattered and short of seats, as recorded and then with the plan.
pub fn totals(tab: BrowserTab) -> List<Text> {
  [2, 3].map(column => tab.texts(css(".outcome tbody td:nth-child({column})")).join(", "))
}

pub fn open_with_plan(rows: Str, sessions: [Str], repairs: Str = "") -> BrowserTab {
  tab = open_records(rows, on_friday(sessions), repairs: repairs)
  tab.click(first_bank)
  tab
}

test "a plan that moves a player out of the way wins the lost time" {
  set_time_limit(120s)
  tab = open_with_plan(two_banks, ["3: 12:00, 18:00"])
  expect gain(tab) == "The plan gains time: 5 h 1 min in all, for groups of 5 who stay 1 h."
  expect totals(tab) == ["0 min, 5 h 1 min, 0 min", "5 h 1 min, 0 min, 0 min"]
  expect plan_figures(tab) == ["5 h 1 min", "0 min", "1", "0"]
  tab.type("Staying", "2 h")
  expect plan_figures(tab) == ["4 h 1 min", "0 min", "1", "0"]
  tab.click("Group of 3")
  expect plan_figures(tab) == ["0 min", "4 h 1 min", "1", "0"]
  tab.click("Group of 2")
  expect gain(tab) == "The plan neither gains nor loses time for groups of 2 who stay 2 h."
  expect plan_figures(tab) == ["0 min", "0 min", "1", "0"]
  tab.click("Keep none")
  expect gain(tab).starts_with("There's no plan yet.") and plan_figures(tab) == []
}

test "a plan that moves a player into the way loses time, and says so" {
  set_time_limit(120s)
  tab = open_records(two_banks, afternoon_at_7)
  tab.click("Keep all of bank 6 to 8")
  expect gain(tab) == "The plan loses time: 5 h 1 min in all, for groups of 5 who stay 1 h."
  expect totals(tab) == ["5 h 1 min, 0 min, 0 min", "0 min, 5 h 1 min, 0 min"]
  expect plan_figures(tab) == ["0 min", "5 h 1 min", "1", "0"]
}

test "a party with nowhere to go is counted, and changes no total" {
  set_time_limit(120s)
  (more, figures) = each(
    ("3: 14:00, 18:00", ["5 h 1 min", "0 min", "1", "0"]),
    ("3: 14:00, 18:00\n8: 15:00, 15:01", ["0 min", "0 min", "0", "1"]),
    ("3: 14:01, 18:00\n8: 15:00, 15:01", ["5 h 1 min", "0 min", "2", "0"]),
  )
  sessions = ["3: 12:00, 14:00", "6: 17:59, 18:00", more]
  tab = open_with_plan(two_banks, sessions, repairs: "7, 2026-09-04 12:00, 12:01")
  expect plan_figures(tab).join(", ") == figures.join(", ")
  expect (totals(tab)[0] == totals(tab)[1]) == (figures[2] == "0")
}

test "a party that's as large as the smallest allowed isn't asked" {
  set_time_limit(120s)
  tab = open_with_plan("1-5 | 6 | 7-9", ["2: 12:00, 18:00", "3: 12:05, 17:00"])
  expect plan_figures(tab)[2..] == ["1", "0"]
  tab.type("Smallest party", "2")
  expect plan_figures(tab)[2..] == ["0", "0"]
}

test "a pair moves along by one seat" {
  set_time_limit(120s)
  tab = open_records("1-7", "5, 2026-09-04 12:00, 18:00\n6, 2026-09-04 12:00, 18:00")
  for seat in 1..=5 { tab.click("Keep seat {seat}") }
  expect plan_figures(tab) == ["5 h 1 min", "0 min", "1", "0"]
}

test "keeping A1 to A6 in the sample gains time" {
  set_time_limit(120s)
  tab = open_page()
  tab.click("Keep all of bank A1 to A6")
  expect totals(tab) == ["1,549 h, 552 h, 81 h", "1,770 h, 334 h, 79 h"]
  expect plan_figures(tab) == ["225 h", "4 h 17 min", "679", "215"]
  expect gain(tab) == "The plan gains time: 221 h in all, for groups of 5 who stay 1 h."
  tab.resize(360, 740)
  expect not tab.overflows_horizontally(css("html"))
  expect not tab.overflows_horizontally(css(".planner .floor"))
}

test "dates outside the plan's weekdays win nothing" {
  set_time_limit(120s)
  tab = open_long_weekend()
  for control in [first_bank, "Friday"] { tab.click(control) }
  expect plan_figures(tab) == ["2 h 1 min", "0 min", "1", "0"]
  pick_dates(tab, 4, 4)
  expect plan_figures(tab) == ["0 min", "0 min", "0", "0"]
  expect totals(tab) == ["0 min, 5 h 1 min, 0 min", "0 min, 5 h 1 min, 0 min"]
  expect gain(tab)
    == "The plan neither gains nor loses time for groups of 5 who stay 1 h on these dates."
  for choice in ["With the plan", "As recorded"] {
    tab.click(choice)
    expect time_lost(tab) == "5 h 1 min"
  }
}

// The pair moves to 6 and 7, which leaves the trio nowhere to go.
test "a party counts on the day of its first start, and its move still holds on the next" {
  set_time_limit(120s)
  sessions = """
    1, 2026-09-04 23:58, 03:00
    2, 2026-09-05 00:02, 03:00
    3, 2026-09-05 02:59, 03:00
    4, 2026-09-05 02:59, 03:00
    5, 2026-09-05 02:59, 03:00
    """
  tab = open_records(two_banks, sessions)
  for control in [first_bank, "With the plan"] { tab.click(control) }
  for (day, figures, visits) in [
    (4, "2 min, 0 min, 1, 0", "1 visit"), (5, "2 h, 0 min, 0, 1", "0 visits"),
  ] {
    pick_dates(tab, day, day)
    expect plan_figures(tab).join(", ") == figures
    tab.click(css(".arrival .desk", text: "7"))
    expect tab.has_text(css(".seat-card hgroup"), "The plan moves {visits} here on these dates.")
    tab.click("Close")
  }
}

import test_tabs { BrowserTab, becomes_true, css, role, wait }
import ./fixtures { afternoon_at_3, two_banks }
import ./helpers {
  first_bank, kept_seats, open_afternoon, open_long_weekend, open_page, open_records, paste_records,
  pick_dates, picked_dates, plan_figures, shares, wait_until_loaded,
}
import ./calendar

with test_tabs

fn reload(tab: BrowserTab) {
  wait(1s)
  tab.reload()
  wait_until_loaded(tab)
}

fn settings(tab: BrowserTab) -> Text {
  days = calendar.weekdays.count(name => tab.is_checked(name))
  "{tab.value("Smallest party")}, {days} days, {tab.value("Start")} to {tab.value("End")}"
}

test "a plan outlasts a reload, follows the rows, and is forgotten with the records" {
  set_time_limit(120s)
  tab = open_page()
  paste_records(tab, two_banks, afternoon_at_3)
  wait(1s)
  records = tab.stored_file("records/own")
  tab.click(first_bank)
  tab.type("Smallest party", "4")
  tab.type("Start", "09:00")
  tab.click("Monday")
  reload(tab)
  expect kept_seats(tab) == "1 2 3 4 5" and settings(tab) == "4, 6 days, 9 to 24"
  expect records is not none and tab.stored_file("records/own") == records

  paste_records(tab, "8-6 | 4-1", afternoon_at_3)
  expect kept_seats(tab) == "4 3 2 1"
  tab.click("With the plan")
  expect tab.texts(css(".arrival .desk.is-playing")) == ["8"]

  // Seat 5 left the plan, so it comes back as any other seat.
  paste_records(tab, two_banks, afternoon_at_3)
  expect kept_seats(tab) == "1 2 3 4"

  tab.click("Open the sample")
  expect kept_seats(tab) == "" and settings(tab) == "5, 7 days, 0 to 24"
  tab.click("Forget my records")
  tab.click("Forget")
  wait(1s)
  expect tab.stored_file("plans/own") is none
  paste_records(tab, two_banks, afternoon_at_3)
  expect kept_seats(tab) == "" and settings(tab) == "5, 7 days, 0 to 24"
}

test "the sample's plan and the owner's are apart, even where seats share names" {
  set_time_limit(120s)
  tab = open_records("A1-A6", "A3, 2026-09-04 12:00, 18:00")
  tab.click("Keep seat A1")
  tab.click("Open the sample")
  tab.click("Keep seat A2")
  expect kept_seats(tab) == "A2"
  tab.click("Back to my lounge")
  expect kept_seats(tab) == "A1"
  tab.click("Open the sample")
  expect kept_seats(tab) == "A2"
}

test "a kept seat stays kept when its name is spelled another way" {
  set_time_limit(120s)
  tab = open_records("PC01-PC05", "PC03, 2026-09-04 12:00, 18:00")
  tab.click("Keep seat PC02")
  paste_records(tab, "pc1-pc5", "PC03, 2026-09-04 12:00, 18:00")
  expect kept_seats(tab) == "pc2"
}

test "two tabs share a plan, and changing it leaves the other's draft alone" {
  set_time_limit(120s)
  first = open_afternoon()
  second = open_page()
  first.click(first_bank)
  wait(1s)
  second.click("Keep seat 6")
  second.click("Edit my records")
  second.type(role(:field, "Rows"), "2-5 | 6-8")
  expect becomes_true(5s, () => kept_seats(first) == "1 2 3 4 5 6")
  first.type("Smallest party", "3")
  wait(1s)
  second.click("Show my lounge")
  wait(1s)
  for tab in [first, second] {
    expect kept_seats(tab) == "2 3 4 5 6" and settings(tab) == "3, 7 days, 0 to 24"
    expect plan_figures(tab)[2..] == ["1", "0"]
  }
}

test "a plan that was left without records isn't given to the next ones" {
  set_time_limit(120s)
  tab = open_page()
  tab.store_file("plans/own", `{"kept": ["1", "2"]}`.bytes)
  wait(1s)
  paste_records(tab, two_banks, afternoon_at_3)
  expect kept_seats(tab) == ""
}

test "a saved plan that can't be read is no plan, and the records still show" {
  set_time_limit(120s)
  tab = open_afternoon()
  for (smallest, kept) in [(3, "1"), (99, "")] {
    tab.store_file("plans/own", (`{"kept": ["1"], "terms": {"smallest": ` + "{smallest}}}").bytes)
    reload(tab)
    expect tab.is_visible("Your lounge") and kept_seats(tab) == kept
  }
}

test "the dates outlast the switch but not a reload, and change nothing that's saved" {
  set_time_limit(120s)
  tab = open_long_weekend()
  tab.click(first_bank)
  wait(1s)
  before = ["records/own", "plans/own"].map(key => tab.stored_file(key))
  pick_dates(tab, 6, 6)
  pick_dates(tab, 7, 7)
  tab.click("With the plan")
  expect picked_dates(tab) == "07 to 07" and shares(tab)[0] == "2 h 1 min 100%"
  reload(tab)
  expect picked_dates(tab) == "04 to 07" and kept_seats(tab) == "1 2 3 4 5"
  expect not before.has(none)
    and ["records/own", "plans/own"].map(key => tab.stored_file(key)) == before
}

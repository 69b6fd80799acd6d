import test_tabs { css, wait }
import ./helpers { first_bank, kept_seats, open_afternoon }

with test_tabs

test "seats are kept singly or by bank" {
  set_time_limit(120s)
  tab = open_afternoon()
  expect kept_seats(tab) == "" and tab.is_visible("No seat is kept")
  tab.click("Keep seat 7")
  tab.click("Keep seat 2")
  expect kept_seats(tab) == "2 7" and tab.attribute(first_bank, "aria-pressed") == "false"
  tab.click(first_bank)
  expect kept_seats(tab) == "1 2 3 4 5 7" and tab.is_visible("6 seats are kept")
  expect tab.attribute(first_bank, "aria-pressed") == "true"
  tab.click(first_bank)
  expect kept_seats(tab) == "7" and tab.is_visible("1 seat is kept")
  tab.click("Keep none")
  expect kept_seats(tab) == ""
}

test "the keyboard alone keeps seats and banks" {
  set_time_limit(120s)
  tab = open_afternoon()
  tab.focus("Keep seat 7")
  tab.press("tab")
  tab.press("space")
  expect kept_seats(tab) == "8" and tab.attribute("Keep seat 8", "aria-pressed") == "true"
  tab.press("tab")
  tab.press("enter")
  expect kept_seats(tab) == "1 2 3 4 5 8" and tab.is_focused(first_bank)
}

test "a plan starts with parties of 5 at all hours, whatever the group's size" {
  set_time_limit(120s)
  tab = open_afternoon()
  tab.click("Group of 3")
  expect ["Smallest party", "Start", "End"].map(label => tab.value(label)) == ["5", "0", "24"]
  expect weekdays.all(name => tab.is_checked(name)) and tab.count(css(".settings small")) == 0
  tab.type("End", "00:00")
  expect tab.has_text(css(".settings small"), "end on the next")
  for name in weekdays { tab.click(name) }
  expect tab.has_text(css(".settings small"), "No weekday is picked")
}

test "the summary leads to the plan, which is far down the page" {
  set_time_limit(120s)
  tab = open_afternoon()
  tab.resize(360, 740)
  tab.click(css(".to-planner"))
  wait(1s)
  expect 0.0 < tab.bounding_box(css(".planner h2")).y < 370.0
  tab.press("tab")
  expect tab.is_focused("Keep seat 1")
}

import test_tabs { css }
import ./helpers {
  first_bank, open_afternoon, open_friday, open_long_weekend, open_page, pick_dates,
}

with test_tabs

test "the page opens on the sample, and follows the group's size and stay" {
  set_time_limit(120s)
  tab = open_page()
  expect tab.has_text(css("h1"), "there were seats for 5 friends")
  tab.click("Group of 3")
  expect tab.has_text(css("h1"), "there were seats for 3 friends")
  tab.type("Staying", "2 h")
  expect tab.has_text(css(".lead"), "stay free for 2 h.")
}

test "the page fits a phone" {
  set_time_limit(120s)
  tab = open_page()
  tab.resize(360, 740)
  expect not tab.overflows_horizontally(css("html"))
  expect not tab.overflows_horizontally(css(".arrival .floor"))
}

test "the page survives someone who presses everything" {
  set_time_limit(300s)
  open_friday().run_random_steps(60)
}

test "the page survives someone who presses everything, with a plan showing" {
  set_time_limit(300s)
  tab = open_afternoon()
  for control in [first_bank, "With the plan", "Compare banks"] { tab.click(control) }
  tab.run_random_steps(40)
}

test "the page survives someone who presses everything with dates picked" {
  set_time_limit(300s)
  tab = open_long_weekend()
  pick_dates(tab, 5, 7)
  for control in [first_bank, "With the plan"] { tab.click(control) }
  tab.run_random_steps(40)
}

import test_tabs { css }
import ./helpers { open_friday, open_page }

with test_tabs

test "the page opens on the sample, and follows the group's size and stay" {
  set_time_limit(120s)
  tab = open_page()
  expect tab.has_text(css("h1"), "there were seats for 5 friends")
  tab.click("Group of 3")
  expect tab.has_text(css("h1"), "there were seats for 3 friends")
  tab.type("Staying", "2 h")
  expect tab.has_text(css(".lead"), "stay free for 2 h.")
}

test "the page fits a phone" {
  set_time_limit(120s)
  tab = open_page()
  tab.resize(360, 740)
  expect not tab.overflows_horizontally(css("html"))
  expect not tab.overflows_horizontally(css(".arrival .floor"))
}

test "the page survives someone who presses everything" {
  set_time_limit(300s)
  open_friday().run_random_steps(60)
}

import test_tabs { BrowserTab, css }
import ./helpers { open_friday, open_page, open_records, scrubber }

with test_tabs

test "the page opens on the sample, and follows the group's size and stay" {
  set_time_limit(120s)
  tab = open_page()
  expect tab.has_text(css("h1"), "there were seats for 5 friends")
  tab.click("Group of 3")
  expect tab.has_text(css("h1"), "there were seats for 3 friends")
  tab.type("Staying", "2 h")
  expect tab.has_text(css(".lead"), "stay free for 2 h.")
}

test "the page fits a phone" {
  set_time_limit(120s)
  tab = open_page()
  tab.resize(360, 740)
  expect not tab.overflows_horizontally(css("html"))
  expect not tab.overflows_horizontally(css(".arrival .floor"))
}

test "the page survives someone who presses everything" {
  set_time_limit(300s)
  open_friday().run_random_steps(60)
}

// In this row, five friends can only sit together if seat 3 is free.
const one_row = "1-5 | 6-7"
const afternoon = "7, 2026-09-04 12:00, 18:00"

// The time together, scattered and short of seats.
fn shares(tab: BrowserTab) -> List<Text> { tab.texts(css(".shares dd")) }

// Each seat's place, name and total, and the part that's due to repairs.
fn ranked(tab: BrowserTab) -> List<Text> {
  tab.texts(css(".culprits tbody td")).filter(text => text != "")
}

test "an all-day repair is counted, and its seat is blamed" {
  set_time_limit(120s)
  repair = each(
    "3, 2026-09-04 00:00, 24:00",
    "3, 2026-09-04 00:00:00, 23:59:59",
    "3, 2026-09-04, 00:00, 24:00",
  )
  tab = open_records(one_row, afternoon, repairs: repair)
  expect tab.texts(css(".source-bar p"))
    == ["Your lounge · 4 Sep 2026 · 7 seats, 1 session, 1 repair"]
  expect shares(tab) == ["0 min 0%", "5 h 1 min 100%", "0 min 0%"]
  expect ranked(tab) == ["1", "3", "5 h 1 min", "5 h 1 min"]
}

test "an all-day session makes a season of that day" {
  tab = open_records(one_row, "3, 2026-09-04 00:00, 24:00")
  expect tab.texts(css(".source-bar p"))
    == ["Your lounge · 4 Sep 2026 · 7 seats, 1 session, 0 repairs"]
  expect shares(tab) == ["0 min 0%", "23 h 100%", "0 min 0%"]
  expect tab.attribute(css(".plot-run .lost"), "d") == "M0 0H1381V1H0Z"
  expect ranked(tab) == ["1", "3", "23 h", "–"]
}

test "a repair that's seconds short of a day lasts until the next day" {
  tab = open_records(one_row, afternoon, repairs: "3, 2026-09-03 14:00:20, 13:59:30")
  expect shares(tab) == ["3 h 1 min 60%", "2 h 40%", "0 min 0%"]
  expect tab.attribute(css(".plot-run .lost"), "d") == "M720 0H840V1H720Z"
}

test "a repair until 24:00 is over at midnight" {
  set_time_limit(120s)
  tab = open_records(one_row, "7, 2026-09-04 22:00, 02:00", repairs: "3, 2026-09-04 00:00, 24:00")
  expect shares(tab) == ["1 h 1 min 34%", "2 h 66%", "0 min 0%"]
  tab.click(css(".week .day:nth-child(6) .hour:nth-child(1)"))
  tab.click("4 hours")
  expect tab.texts(css(".arrival h2, .verdict")) == ["Sat 5 Sep, 00:00", "Could sit together"]
  tab.press_in(scrubber, "left")
  expect tab.texts(css(".arrival h2, .verdict"))
    == ["Fri 4 Sep, 23:59", "Enough seats, but scattered"]
}

test "a session that ends as it starts is neither counted nor complained of" {
  tab = open_records(one_row, "{afternoon}\n3, 2026-09-04 13:00, 13:00")
  expect tab.texts(css(".source-bar p"))
    == ["Your lounge · 4 Sep 2026 · 7 seats, 1 session, 0 repairs"]
  expect shares(tab) == ["5 h 1 min 100%", "0 min 0%", "0 min 0%"]
}

// Arrivals from 22:00 on Sunday to 02:00 are judged. Seat 3's player is in the way from 22:21, and
// its repair from 22:51 to 00:29.
test "a loss that runs past Sunday's midnight is split between the weeks, and counted once" {
  set_time_limit(120s)
  sessions = "7, 2026-09-06 22:00, 03:00\n3, 2026-09-06 23:20, 23:50"
  tab = open_records(one_row, sessions, repairs: "3, 2026-09-06 23:50, 00:30")
  expect tab.texts(css("h1 em")) == ["2 h 9 min"]
  expect shares(tab) == ["1 h 52 min 46%", "2 h 9 min 54%", "0 min 0%"]
  expect tab.texts(css(".week .total")) == ["1 h 39 min", "30 min"]
  expect tab.texts(css(".typical .total")) == ["54%"]
  expect ranked(tab) == ["1", "3", "2 h 9 min", "1 h 39 min"]
  expect tab.texts(css("#timeline header p")) == ["1 h 39 min lost to scattering"]
  tab.click("Later")
  expect tab.texts(css("#timeline header p")) == ["30 min lost to scattering"]
  expect tab.attribute(css(".plot-run .curve"), "d") == "M0 0H0V-2H30V-5H121V0"
  tab.click("Open seat 3")
  expect tab.texts(css(".seat-card dd"))
    == ["2 h 9 min", "Place 1 of 7", "1 h 39 min", "2 h 9 min", "From Sun 6 Sep, 22:21"]
}

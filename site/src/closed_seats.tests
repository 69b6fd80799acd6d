// What the page shows to a group that's too small for the kept seats.
import test_tabs { BrowserTab, css }
import ./calendar { weekdays }
import ./comparison { compare, listed }
import ./fixtures { afternoon_at_3, afternoon_at_7 }
import ./helpers {
  advice_in, first_bank, lane, lost_by_size, open_page, open_records, pick_dates, plan_figures,
  ranked, scrubber, season_shown, time_lost,
}
import ./outcome { gain, open_with_plan, totals }

with test_tabs

// The player at 3 moves to 6, which was the only run that three friends may have with the plan.
fn open_for_three() -> BrowserTab {
  tab = open_records("1-5 | 6-8 | 9", afternoon_at_3)
  tab.click("Group of 3")
  tab
}

test "with the plan, the kept seats are closed to a small group all over the page" {
  set_time_limit(120s)
  tab = open_for_three()
  before = season_shown(tab)
  tab.click(first_bank)
  expect season_shown(tab) == before and plan_figures(tab) == ["0 min", "5 h 1 min", "1", "0"]

  tab.click("With the plan")
  expect tab.texts(css("h1 em, .week .total")) == ["5 h 1 min", "5 h 1 min"]
  expect ranked(tab) == ["1", "6", "5 h 1 min", "–"]
  expect tab.has_text(css(".story"), "3 seats stay free, but the longest run is 2.")
  expect tab.attribute(css(".plot-free .curve"), "d") == "M720 0H720V-3H1021V0"

  // Each bar goes by its own size, whichever is chosen.
  for size in [5, 3] {
    tab.click("Group of {size}")
    expect lost_by_size(tab)
      == "0 min, 5 h 1 min, 0 min, 0 min, 5 h 1 min, 5 h 1 min, 5 h 1 min, 0 min, 0 min"
  }

  tab.click("As recorded")
  expect season_shown(tab) == before
}

test "a seat is closed as soon as a stay would reach the plan's hours" {
  set_time_limit(120s)
  tab = open_for_three()
  for control in [first_bank, "With the plan"] { tab.click(control) }
  tab.type("Start", "16:00")
  expect plan_figures(tab)[..2] == ["0 min", "2 h"]
  expect lane(tab, 1, 3, "closed") == "M960 0H1440V1H960Z" and lane(tab, 1, 3, "playing") == ""
  expect tab.count(css(".lanes .is-closed")) == 5
  tab.click("Fri 4 Sep, 15:00: 59 min lost")
  tab.click("4 hours")
  expect tab.texts(css(".arrival h2, .verdict"))
    == ["Fri 4 Sep, 15:01", "Enough seats, but scattered"]
  tab.press_in(scrubber, "left")
  expect tab.texts(css(".arrival h2, .verdict")) == ["Fri 4 Sep, 15:00", "Could sit together"]
}

test "a closed seat isn't blamed, even if it's broken too" {
  set_time_limit(120s)
  tab = open_records("1-3 | 4 | 5 | 6 | 7", afternoon_at_7, repairs: "2, 2026-09-04")
  for control in ["Group of 3", "Keep all of bank 1 to 3"] { tab.click(control) }
  expect time_lost(tab) == "5 h 1 min"
  expect ranked(tab) == ["1", "2", "5 h 1 min", "5 h 1 min"]
  tab.click("With the plan")
  for _ in ["the whole bank", "just the broken seat"] {
    expect time_lost(tab) == "5 h 1 min" and ranked(tab) == []
    expect tab.has_text(css(".story"), "Freeing any one seat wouldn't be enough.")
    for seat in [1, 3] { tab.click("Keep seat {seat}") }
  }
}

test "the floor shows which seats are closed, and calls them used or broken only if they are" {
  set_time_limit(120s)
  tab = open_records(
    "1-4 | 5",
    "3, 2026-09-04 12:00, 18:00\n5, 2026-09-04 12:00, 18:00",
    repairs: "2, 2026-09-04",
  )
  for control in ["Group of 2", "Keep all of bank 1 to 4"] { tab.click(control) }
  expect tab.count(css(".arrival :is(.closed, .is-closed)")) == 0
  tab.click("With the plan")
  expect [1, 2, 3].map(seat => tab.name_of(css(".arrival .desk", text: "{seat}"))) == [
    "1: Closed to this group (kept for groups)",
    "2: Broken, and closed to this group (kept for groups)",
    "3: In use, and closed to this group (kept for groups)",
  ]
  expect tab.texts(css(".arrival .closed")) == ["1", "2", "3", "4"]
  expect tab.texts(css(".arrival .is-closed")) == ["1", "4", "Closed to this group"]
  tab.click("Group of 5")
  expect tab.count(css(".arrival :is(.closed, .is-closed)")) == 0
}

test "a group that's too small wins nothing under the sign" {
  set_time_limit(120s)
  tab = open_with_plan("1-5 | 6 | 7", ["2: 12:00, 18:00", "4: 12:00, 18:00"])
  tab.click("Group of 3")
  expect totals(tab) == ["0 min, 5 h 1 min, 0 min", "0 min, 0 min, 5 h 1 min"]
  expect plan_figures(tab) == ["0 min", "0 min", "2", "0"]
  tab.type("Smallest party", "3")
  expect plan_figures(tab) == ["5 h 1 min", "0 min", "2", "0"]
}

test "keeping E1 to E10 in the sample gains time for five, and costs four" {
  set_time_limit(120s)
  tab = open_page()
  tab.click("Keep all of bank E1 to E10")
  expect plan_figures(tab) == ["297 h", "4 h 15 min", "1,112", "365"]
  tab.click("Group of 4")
  expect plan_figures(tab) == ["0 min", "63 h", "1,112", "365"]
  expect totals(tab)[1] == "1,678 h, 385 h, 120 h"
  expect gain(tab) == "The plan loses time: 63 h in all, for groups of 4 who stay 1 h."
}

test "a compared bank is closed to a group that's too small for it" {
  set_time_limit(120s)
  tab = open_for_three()
  compare(tab)
  expect listed(tab) == ["1 to 5, 0 min, 5 h 1 min, 1", "6 to 8, 0 min, 5 h 1 min, 0"]
}

test "Friday's hours close the seats on Saturday too, and each date has its own arrivals and moves" {
  set_time_limit(120s)
  sessions = "8, 2026-09-04 20:00, 04:00\n2, 2026-09-05 01:00, 03:00"
  tab = open_records("1-5 | 6-7 | 8", sessions)
  for control in ["Group of 3", first_bank] { tab.click(control) }
  for name in weekdays.filter(it => it != "Friday") { tab.click(name) }
  tab.type("Start", "22:00")
  tab.type("End", "02:00")
  expect plan_figures(tab) == ["0 min", "4 h 59 min", "1", "0"]
  pick_dates(tab, 4, 4)
  expect plan_figures(tab) == ["0 min", "2 h 59 min", "0", "0"]
  pick_dates(tab, 5, 5)
  expect plan_figures(tab) == ["0 min", "2 h", "1", "0"]
}

// Only the first bank can seat five or more, and it's kept for parties of 7.
fn open_kept_for_seven() -> BrowserTab {
  tab = open_records("1-8 | 9-12 | 13-16", "4, 2026-09-04 12:00, 18:00")
  tab.click("Keep all of bank 1 to 8")
  tab.type("Smallest party", "7")
  tab
}

const five_to_ten_lose =
  "0 min, 0 min, 0 min, 5 h 1 min, 5 h 1 min, 5 h 1 min, 5 h 1 min, 5 h 1 min, 5 h 1 min"

test "the chart of sizes closes the seats just to the sizes below the smallest party" {
  set_time_limit(120s)
  tab = open_kept_for_seven()
  expect lost_by_size(tab) == five_to_ten_lose
  tab.click("With the plan")
  expect lost_by_size(tab)
    == "0 min, 0 min, 0 min, 5 h 1 min, 5 h 1 min, 0 min, 0 min, 5 h 1 min, 5 h 1 min"
}

test "with no weekday picked, the seats are still kept, but none is closed and nobody moves" {
  set_time_limit(120s)
  tab = open_kept_for_seven()
  tab.click("With the plan")
  expect tab.count(css(".arrival .desk.closed")) == 8
  for name in weekdays { tab.click(name) }
  expect plan_figures(tab) == ["0 min", "0 min", "0", "0"]
  expect lost_by_size(tab) == five_to_ten_lose
  expect tab.count(css(".arrival .desk.kept")) == 8 and tab.count(css(".arrival .desk.closed")) == 0
  expect advice_in(tab).starts_with("If the player at 4 sat at 9 meanwhile,")
}

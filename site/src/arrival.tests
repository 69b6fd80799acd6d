import test_tabs { BrowserTab, css, wait }
import ./fixtures { afternoon_at_3 }
import ./helpers { advice_in, open_friday, open_records, visit_hour }

with test_tabs

fn told(tab: BrowserTab) -> List<Text> { tab.texts(css(".arrival h2, .verdict, .story")) }

test "the floor shows the player who is in the way, and where they could go" {
  tab = open_friday()
  expect told(tab) == [
    "Fri 4 Sep, 13:01",
    "Enough seats, but scattered",
    "9 seats stay free, but the longest run is 3. If the player at 3 sat at 6 meanwhile, the group could have 1 to 5.",
  ]
  expect tab.texts(css(".in-run")) == ["8", "9", "10"]
  expect tab.name_of(css(".breaker")) == "3: Not free for long, and breaks a run"
  visit_hour(tab, 15)
  expect told(tab)[2]
    == "8 seats stay free, but the longest run is 3. Freeing any one seat wouldn't be enough."
  expect tab.texts(css(".desk.is-playing")) == ["3"] and tab.texts(css(".desk.is-soon")) == ["1"]
}

test "moving a player is suggested before mending a computer" {
  tab = open_records("1-5 | 6-10", "8, 2026-09-04 12:00, 14:00", repairs: "3, 2026-09-04")
  expect told(tab)[2]
    .ends_with("If the player at 8 sat at 1 meanwhile, the group could have 6 to 10.")
}

test "no seat is blamed when the group fits, or when too few are free" {
  tab = open_friday()
  visit_hour(tab, 19)
  expect told(tab)[1..] == [
    "Too few seats",
    "4 seats stay free, which is too few for 5, even if they split up. This isn't counted as lost.",
  ]
  expect tab.texts(css(".desk.is-broken")) == ["4"] and tab.count(css(".breaker")) == 0
  visit_hour(tab, 21)
  expect told(tab)[1..]
    == ["Could sit together", "10 seats stay free, and 5 are side by side at 1 to 5."]
}

test "the buttons step from one loss to the next" {
  tab = open_friday()
  expect tab.is_disabled("Previous loss")
  tab.click("Next loss")
  tab.click("Next loss")
  expect told(tab)[0] == "Fri 4 Sep, 20:00" and tab.is_disabled("Next loss")
  expect told(tab)[2]
    .ends_with("The group could have 1 to 5 but for seat 4, which is down for repair.")
  tab.click("Previous loss")
  expect told(tab)[0] == "Fri 4 Sep, 17:01"
}

test "the day plays until it's paused, or the records end" {
  tab = open_friday()
  tab.click("Play")
  wait(1s)
  tab.click("Pause")
  wait(1s)
  expect told(tab)[0] == "Fri 4 Sep, 13:31"
  tab.click("Play")
  wait(30s)
  expect told(tab)[0] == "Fri 4 Sep, 23:00" and tab.is_disabled("Play")
}

test "with the plan showing, the advice sends nobody to a kept seat" {
  set_time_limit(120s)
  tab = open_records("1-2 | 3-7 | 8", "5, 2026-09-04 12:00, 18:00")
  as_recorded = "If the player at 5 sat at 1 meanwhile, the group could have 3 to 7."
  tab.click("Keep all of bank 1 to 2")
  expect told(tab)[0] == "Fri 4 Sep, 12:00" and advice_in(tab) == as_recorded
  tab.click("With the plan")
  expect advice_in(tab) == "If the player at 5 sat at 8 meanwhile, the group could have 3 to 7."
  tab.click("Keep seat 8")
  no_move = "Seat 5 is in the way of 3 to 7, but the free seats elsewhere are kept for groups."
  expect advice_in(tab) == no_move
  expect tab.name_of(css(".breaker.is-scattered")) == "5: In use, and breaks a run"

  // The seats are avoided outside the plan's hours too.
  tab.click("Friday")
  expect advice_in(tab) == no_move
  tab.click("As recorded")
  expect advice_in(tab) == as_recorded
}

test "the group is given other seats, if that leaves the player one that isn't kept" {
  set_time_limit(120s)
  tab = open_records("1-6", afternoon_at_3)
  tab.click("Keep seat 6")
  expect advice_in(tab) == "If the player at 3 sat at 6 meanwhile, the group could have 1 to 5."
  tab.click("With the plan")
  expect advice_in(tab) == "If the player at 3 sat at 1 meanwhile, the group could have 2 to 6."
}

test "a player who can be moved is named before one who can't" {
  set_time_limit(120s)
  tab = open_records("1-5 | 6-10", "3, 2026-09-04 12:00, 14:00\n8, 2026-09-04 12:00, 14:00")
  for control in ["Keep all of bank 6 to 10", "Friday", "With the plan"] { tab.click(control) }
  expect advice_in(tab) == "If the player at 8 sat at 1 meanwhile, the group could have 6 to 10."
  tab.click("Open seat 3")
  tab.click("Close")
  expect advice_in(tab).starts_with("Seat 3 is in the way of 1 to 5,")
}

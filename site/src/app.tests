import test_tabs { BrowserTab, becomes_true, css }
import ./fixtures { afternoon_at_7 }
import ./helpers {
  open_friday, open_page, open_records, ranked, scrubber, shares, source_line, time_lost,
}

with test_tabs

test "the page opens on the sample, and follows the group's size and stay" {
  set_time_limit(120s)
  tab = open_page()
  expect tab.has_text(css("h1"), "there were seats for 5 friends")
  tab.click("Group of 3")
  expect tab.has_text(css("h1"), "there were seats for 3 friends")
  tab.type("Staying", "2 h")
  expect tab.has_text(css(".lead"), "stay free for 2 h.")
}

test "the page fits a phone" {
  set_time_limit(120s)
  tab = open_page()
  tab.resize(360, 740)
  expect not tab.overflows_horizontally(css("html"))
  expect not tab.overflows_horizontally(css(".arrival .floor"))
}

test "the page survives someone who presses everything" {
  set_time_limit(300s)
  open_friday().run_random_steps(60)
}

// In this row, five friends can only sit together if seat 3 is free.
const one_row = "1-5 | 6-7"

test "an all-day repair is counted, and its seat is blamed" {
  set_time_limit(120s)
  repair = each(
    "3, 2026-09-04 00:00, 24:00",
    "3, 2026-09-04 00:00:00, 23:59:59",
    "3, 2026-09-04, 00:00, 24:00",
  )
  tab = open_records(one_row, afternoon_at_7, repairs: repair)
  expect source_line(tab) == "Your lounge · 4 Sep 2026 · 7 seats, 1 session, 1 repair"
  expect shares(tab) == ["0 min 0%", "5 h 1 min 100%", "0 min 0%"]
  expect ranked(tab) == ["1", "3", "5 h 1 min", "5 h 1 min"]
}

test "an all-day session makes a season of that day" {
  tab = open_records(one_row, "3, 2026-09-04 00:00, 24:00")
  expect source_line(tab) == "Your lounge · 4 Sep 2026 · 7 seats, 1 session, 0 repairs"
  expect shares(tab) == ["0 min 0%", "23 h 100%", "0 min 0%"]
  expect tab.attribute(css(".plot-run .lost"), "d") == "M0 0H1381V1H0Z"
  expect ranked(tab) == ["1", "3", "23 h", "–"]
}

test "a repair that's seconds short of a day lasts until the next day" {
  tab = open_records(one_row, afternoon_at_7, repairs: "3, 2026-09-03 14:00:20, 13:59:30")
  expect shares(tab) == ["3 h 1 min 60%", "2 h 40%", "0 min 0%"]
  expect tab.attribute(css(".plot-run .lost"), "d") == "M720 0H840V1H720Z"
}

test "a repair until 24:00 is over at midnight" {
  set_time_limit(120s)
  tab = open_records(one_row, "7, 2026-09-04 22:00, 02:00", repairs: "3, 2026-09-04 00:00, 24:00")
  expect shares(tab) == ["1 h 1 min 34%", "2 h 66%", "0 min 0%"]
  tab.click(css(".week .day:nth-child(6) .hour:nth-child(1)"))
  tab.click("4 hours")
  expect tab.texts(css(".arrival h2, .verdict")) == ["Sat 5 Sep, 00:00", "Could sit together"]
  tab.press_in(scrubber, "left")
  expect tab.texts(css(".arrival h2, .verdict"))
    == ["Fri 4 Sep, 23:59", "Enough seats, but scattered"]
}

test "a session that ends as it starts is neither counted nor complained of" {
  tab = open_records(one_row, "{afternoon_at_7}\n3, 2026-09-04 13:00, 13:00")
  expect source_line(tab) == "Your lounge · 4 Sep 2026 · 7 seats, 1 session, 0 repairs"
  expect shares(tab) == ["5 h 1 min 100%", "0 min 0%", "0 min 0%"]
}

// Arrivals from 22:00 on Sunday to 02:00 are judged. Seat 3's player is in the way from 22:21, and
// its repair from 22:51 to 00:29.
test "a loss that runs past Sunday's midnight is split between the weeks, and counted once" {
  set_time_limit(120s)
  sessions = "7, 2026-09-06 22:00, 03:00\n3, 2026-09-06 23:20, 23:50"
  tab = open_records(one_row, sessions, repairs: "3, 2026-09-06 23:50, 00:30")
  expect time_lost(tab) == "2 h 9 min"
  expect shares(tab) == ["1 h 52 min 46%", "2 h 9 min 54%", "0 min 0%"]
  expect tab.texts(css(".week .total")) == ["1 h 39 min", "30 min"]
  expect tab.texts(css(".typical .total")) == ["54%"]
  expect ranked(tab) == ["1", "3", "2 h 9 min", "1 h 39 min"]
  expect tab.texts(css("#timeline header p")) == ["1 h 39 min lost to scattering"]
  tab.click("Later")
  expect tab.texts(css("#timeline header p")) == ["30 min lost to scattering"]
  expect tab.attribute(css(".plot-run .curve"), "d") == "M0 0H0V-2H30V-5H121V0"
  tab.click("Open seat 3")
  expect tab.texts(css(".seat-card dd"))
    == ["2 h 9 min", "Place 1 of 7", "1 h 39 min", "2 h 9 min", "From Sun 6 Sep, 22:21"]
}

// With seat 3 broken, five friends can never sit together here, and there are always enough seats.
fn open_with_a_broken_seat(sessions: Str) -> BrowserTab {
  open_records("1-5 | 6-8", sessions, repairs: "3, 2026-09-01")
}

const two_afternoons = "6, 2026-09-04 12:00, 18:00\n6, 2026-10-04 12:00, 18:00"

fn breaks(tab: BrowserTab) -> Text { tab.texts(css(".breaks")).join("") }

test "the month between two afternoons adds to no total, strip or ranking" {
  set_time_limit(120s)
  tab = open_with_a_broken_seat(two_afternoons)
  expect time_lost(tab) == "10 h"
  expect shares(tab) == ["0 min 0%", "10 h 100%", "0 min 0%"]
  expect ranked(tab) == ["1", "3", "10 h", "10 h"]
  expect tab.texts(css(".week .total")) == ["5 h 1 min", "–", "–", "–", "5 h 1 min"]
  expect tab.texts(css(".typical .total")) == ["100%"]
  expect tab.count(css(".week .shade-unknown")) == 5 * 168 - 12
  expect tab.attribute(css(".typical .day:nth-child(1) .hour:nth-child(1)"), "data-tip")
    == "Mondays, 00:00: outside the records"
  tab.click("Open seat 3")
  expect tab.texts(css(".seat-card dd"))
    == ["10 h", "Place 1 of 8", "10 h", "5 h 1 min", "From Fri 4 Sep, 12:00"]
}

test "the floor has no verdict, blame or advice for a stay that reaches a break" {
  set_time_limit(120s)
  tab = open_with_a_broken_seat(two_afternoons)
  tab.click("Fri 4 Sep, 17:00: 1 min lost")
  tab.click("4 hours")
  expect tab.texts(css(".arrival h2, .verdict"))
    == ["Fri 4 Sep, 17:00", "Enough seats, but scattered"]
  expect tab.texts(css(".breaker")) == ["3"] and tab.count(css(".in-run")) == 2
  tab.press_in(scrubber, "right")
  expect tab.texts(css(".arrival h2, .verdict, .story")) == [
    "Fri 4 Sep, 17:01",
    "This stay has time in a break, when you may have been closed, so it isn't judged.",
  ]
  expect tab.count(css(".breaker, .in-run")) == 0
  expect tab.texts(css(".desk.is-broken")) == ["3"] and tab.texts(css(".desk.is-playing")) == ["6"]
}

test "five hours with no session are a break, and a minute less is an empty lounge" {
  set_time_limit(120s)
  tab = open_with_a_broken_seat("6, 2026-09-04 12:00, 18:00\n6, 2026-09-04 23:00, 24:00")
  expect time_lost(tab) == "5 h 2 min"
  expect tab.attribute(css(".plot-run .lost"), "d") == "M720 0H1021V1H720ZM1380 0H1381V1H1380Z"
  expect tab.attribute(css(".plot-run .curve"), "d") == "M720 0H720V-2H1021V0M1380 0H1380V-2H1381V0"
  tab.type("Staying", "2 h")
  expect time_lost(tab) == "4 h 1 min"

  other = open_with_a_broken_seat("6, 2026-09-04 12:00, 18:00\n6, 2026-09-04 22:59, 24:00")
  expect becomes_true(5s, () => time_lost(other) == "11 h")
  expect other.attribute(css(".plot-run .lost"), "d") == "M720 0H1381V1H720Z"
}

test "the breaks are counted and added up beside the totals" {
  set_time_limit(120s)
  (sessions, told) = each(
    (two_afternoons, "1 break of 714 h is left out."),
    ("{afternoon_at_7}\n6, 2026-09-04 23:00, 24:00", "1 break of 5 h is left out."),
    (
      "{afternoon_at_7}\n6, 2026-09-04 23:00, 24:00\n6, 2026-09-05 06:10, 08:00",
      "2 breaks, of 11 h 10 min in all, are left out.",
    ),
  )
  expect breaks(open_with_a_broken_seat(sessions))
    == "{told} A break is 5 h or more with no session at any seat."
}

test "if no stay fits between the breaks, the page says so, and not that nothing was lost" {
  set_time_limit(120s)
  tab = open_with_a_broken_seat("6, 2026-09-04 12:00, 12:30\n6, 2026-09-05 12:00, 12:30")
  expect tab.texts(css("h1")) == ["No stretch of these records is long enough for a stay of 1 h."]
  expect breaks(tab).starts_with("1 break of 23 h 30 min is left out.")
  expect tab.count(css(".shares, .by-size, .strip, .arrival, .ranking")) == 0
  tab.type("Staying", "30 min")
  expect shares(tab) == ["0 min 0%", "2 min 100%", "0 min 0%"]
}

test "the sample has no break, so all of it is counted" {
  set_time_limit(120s)
  tab = open_page()
  expect shares(tab) == ["1,549 h 71%", "552 h 25%", "81 h 4%"]
  expect breaks(tab) == ""
}

test "an empty cell in a pasted row is an aisle" {
  set_time_limit(120s)
  tab = open_records(each("1\t2\t3\t\t4\t5\t6", "1,2,3,,4,5,6"), "1, 2026-09-04 12:00, 18:00")
  expect tab.texts(css(".arrival .aisle + .desk")) == ["4"]
  expect shares(tab) == ["0 min 0%", "5 h 1 min 100%", "0 min 0%"]
}

test "empty cells at a row's ends are no aisle" {
  tab = open_records(",,1, 2, 3, 4, 5, 6,,", "1, 2026-09-04 12:00, 18:00")
  expect tab.count(css(".arrival .aisle")) == 0 and tab.count(css(".arrival .desk")) == 6
  expect shares(tab) == ["5 h 1 min 100%", "0 min 0%", "0 min 0%"]
}

test "sessions are counted whatever ends their lines" {
  set_time_limit(120s)
  ending = each("\u{2028}", "\r")
  sessions = "1, 2026-09-04 12:00, 18:00, cash{ending}3, 2026-09-04 12:00, 18:00, card"
  tab = open_records("1-6", "{sessions}{ending}9, 2026-09-04 12:00, 18:00")
  expect source_line(tab)
    == "Your lounge · 4 Sep 2026 · 6 seats, 2 sessions, 0 repairs · 1 line left out"
  expect shares(tab) == ["0 min 0%", "0 min 0%", "5 h 1 min 100%"]
  tab.click("Edit my records")
  tab.click("Show my lounge")
  expect tab.texts(css(".problems li")) == ["Line 3: Seat “9” isn't in any row."]
}

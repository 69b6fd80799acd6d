import test_tabs { BrowserTab, becomes_true, css }
import ./fixtures { afternoon_at_7, two_banks }
import ./helpers { open_page, open_records, ranked, scrubber, shares, time_lost }

const season = Span { from: 0, to: 1000 }

fn breaks_among(sessions: [Span], repairs: List<Span> = []) -> List<Span> {
  find_breaks(sessions.map(it => Seat { name: "", bank: 0, sessions: [it], repairs }), season)
}

const first = Span { from: 0, to: 100 }

test "a break is five hours or more" {
  expect breaks_among([first, Span { from: 399, to: 1000 }]) == []
  expect breaks_among([first, Span { from: 400, to: 1000 }]) == [Span { from: 100, to: 400 }]
}

test "a minute's session parts two breaks, and a repair doesn't" {
  sessions = [Span { from: 900, to: 1000 }, Span { from: 500, to: 501 }, first]
  expect breaks_among(sessions, repairs: [Span { from: 200, to: 700 }])
    == [Span { from: 100, to: 500 }, Span { from: 501, to: 900 }]
}

test "there's no break while a long session outlasts the short ones" {
  expect breaks_among([season, first, Span { from: 900, to: 910 }]) == []
}

test "a break stops at the season's ends" {
  expect breaks_among([Span { from: 300, to: 700 }])
    == [Span { from: 0, to: 300 }, Span { from: 700, to: 1000 }]
}

// With seat 3 broken, five friends can never sit together here, and there are always enough seats.
fn open_with_a_broken_seat(sessions: Str) -> BrowserTab {
  open_records(two_banks, sessions, repairs: "3, 2026-09-01")
}

const two_afternoons = "6, 2026-09-04 12:00, 18:00\n6, 2026-10-04 12:00, 18:00"

fn note_on_breaks(tab: BrowserTab) -> Text { tab.texts(css(".breaks")).join("") }

test "the month between two afternoons adds to no total, strip or ranking" with test_tabs {
  set_time_limit(120s)
  tab = open_with_a_broken_seat(two_afternoons)
  expect time_lost(tab) == "10 h"
  expect shares(tab) == ["0 min 0%", "10 h 100%", "0 min 0%"]
  expect ranked(tab) == ["1", "3", "10 h", "10 h"]
  expect tab.texts(css(".week .total")) == ["5 h 1 min", "–", "–", "–", "5 h 1 min"]
  expect tab.texts(css(".typical .total")) == ["100%"]
  expect tab.count(css(".week .shade-unknown")) == 5 * 168 - 12
  expect tab.attribute(css(".typical .day:nth-child(1) .hour:nth-child(1)"), "data-tip")
    == "Mondays, 00:00: outside the records"
  tab.click("Open seat 3")
  expect tab.texts(css(".seat-card dd"))
    == ["10 h", "Place 1 of 8", "10 h", "5 h 1 min", "From Fri 4 Sep, 12:00"]
}

test "the floor has no verdict, blame or advice for a stay that reaches a break" with test_tabs {
  set_time_limit(120s)
  tab = open_with_a_broken_seat(two_afternoons)
  tab.click("Fri 4 Sep, 17:00: 1 min lost")
  tab.click("4 hours")
  expect tab.texts(css(".arrival h2, .verdict"))
    == ["Fri 4 Sep, 17:00", "Enough seats, but scattered"]
  expect tab.texts(css(".breaker")) == ["3"] and tab.count(css(".in-run")) == 2
  tab.press_in(scrubber, "right")
  expect tab.texts(css(".arrival h2, .verdict, .story")) == [
    "Fri 4 Sep, 17:01",
    "This stay has time in a break, when you may have been closed, so it isn't judged.",
  ]
  expect tab.count(css(".breaker, .in-run")) == 0
  expect tab.texts(css(".desk.is-broken")) == ["3"] and tab.texts(css(".desk.is-playing")) == ["6"]
}

test "five hours with no session are a break, and a minute less is an empty lounge" with test_tabs {
  set_time_limit(120s)
  tab = open_with_a_broken_seat("6, 2026-09-04 12:00, 18:00\n6, 2026-09-04 23:00, 24:00")
  expect time_lost(tab) == "5 h 2 min"
  expect tab.attribute(css(".plot-run .lost"), "d") == "M720 0H1021V1H720ZM1380 0H1381V1H1380Z"
  expect tab.attribute(css(".plot-run .curve"), "d") == "M720 0H720V-2H1021V0M1380 0H1380V-2H1381V0"
  tab.type("Staying", "2 h")
  expect time_lost(tab) == "4 h 1 min"

  other = open_with_a_broken_seat("6, 2026-09-04 12:00, 18:00\n6, 2026-09-04 22:59, 24:00")
  expect becomes_true(5s, () => time_lost(other) == "11 h")
  expect other.attribute(css(".plot-run .lost"), "d") == "M720 0H1381V1H720Z"
}

test "the breaks are counted and added up beside the totals" with test_tabs {
  set_time_limit(120s)
  (sessions, told) = each(
    (two_afternoons, "1 break of 714 h is left out."),
    ("{afternoon_at_7}\n6, 2026-09-04 23:00, 24:00", "1 break of 5 h is left out."),
    (
      "{afternoon_at_7}\n6, 2026-09-04 23:00, 24:00\n6, 2026-09-05 06:10, 08:00",
      "2 breaks, of 11 h 10 min in all, are left out.",
    ),
  )
  expect note_on_breaks(open_with_a_broken_seat(sessions))
    == "{told} A break is 5 h or more with no session at any seat."
}

test "if no stay fits between the breaks, the page says so, and not that nothing was lost"
    with test_tabs {
  set_time_limit(120s)
  tab = open_with_a_broken_seat("6, 2026-09-04 12:00, 12:30\n6, 2026-09-05 12:00, 12:30")
  expect tab.texts(css("h1")) == ["No stretch of these records is long enough for a stay of 1 h."]
  expect note_on_breaks(tab).starts_with("1 break of 23 h 30 min is left out.")
  expect tab.count(css(".shares, .by-size, .strip, .arrival, .ranking")) == 0
  tab.type("Staying", "30 min")
  expect shares(tab) == ["0 min 0%", "2 min 100%", "0 min 0%"]
}

test "the sample has no break, so all of it is counted" with test_tabs {
  set_time_limit(120s)
  tab = open_page()
  expect shares(tab) == ["1,549 h 71%", "552 h 25%", "81 h 4%"]
  expect note_on_breaks(tab) == ""
}

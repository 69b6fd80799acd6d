import test_tabs { BrowserTab, becomes_true, css }
import ./fixtures { long_weekend }
import ./helpers {
  arrival, lost_by_size, open_long_weekend, open_page, open_records, pick_dates, picked_dates,
  ranked, save_elsewhere, scrubber, set_date, shares, time_lost,
}
import ./records { Records }

with test_tabs

fn named(tab: BrowserTab) -> Text { tab.texts(css(".summary .only")).join("") }

test "the dates start as the season's, and the page follows them" {
  set_time_limit(120s)
  tab = open_long_weekend()
  (before, pasted) = (tab.texts(css("main > *")), tab.texts(css(".source-bar p, .notes li")))
  expect picked_dates(tab) == "04 to 07" and named(tab) == ""
  expect shares(tab) == ["3 h 1 min 30%", "7 h 2 min 70%", "0 min 0%"]
  expect ranked(tab) == ["1", "3", "5 h 1 min", "–", "2", "2", "2 h 1 min", "–"]
  expect tab.count(css(".week")) == 2

  set_date(tab, "Last date", 4)
  expect named(tab) == "4 Sep 2026 only" and time_lost(tab) == "5 h 1 min"
  expect shares(tab) == ["0 min 0%", "5 h 1 min 100%", "0 min 0%"]
  expect lost_by_size(tab)
    == "0 min, 0 min, 5 h 1 min, 5 h 1 min, 5 h 1 min, 5 h 1 min, 0 min, 0 min, 0 min"
  expect ranked(tab) == ["1", "3", "5 h 1 min", "–"] and tab.count(css(".week")) == 1
  expect pasted[0].ends_with("4 Sep to 7 Sep 2026 · 8 seats, 3 sessions, 0 repairs")
  expect tab.texts(css(".source-bar p, .notes li")) == pasted
  expect tab.has_text(
    css(".breaks"),
    "In the whole season, 2 breaks, of 62 h in all, are left out.",
  )

  tab.click("Whole season")
  expect picked_dates(tab) == "04 to 07" and tab.texts(css("main > *")) == before
}

test "one date follows the other, and dates with nothing to count say so" {
  set_time_limit(120s)
  tab = open_long_weekend()
  pick_dates(tab, 4, 5)
  expect named(tab) == "4 Sep to 5 Sep 2026 only"
  set_date(tab, "First date", 7)
  expect picked_dates(tab) == "07 to 07" and time_lost(tab) == "2 h 1 min"
  set_date(tab, "Last date", 6)
  expect picked_dates(tab) == "06 to 06" and named(tab) == "6 Sep 2026 only"
  expect tab.texts(css("h1")) == ["These dates have nothing to count."]
  expect tab.count(css(".shares, .by-size, .strip, .arrival, .ranking")) == 0
  expect tab.is_focused("Last date")
  tab.click("Whole season")
  expect picked_dates(tab) == "04 to 07" and time_lost(tab) == "7 h 2 min"
  expect arrival(tab) == "Fri 4 Sep, 12:00"
}

test "a stay that runs past the last date counts, and a last date that's too short for one has nothing" {
  set_time_limit(120s)
  tab = open_records("1-5 | 6-8", "6, 2026-09-04 22:00, 00:30\n3, 2026-09-05 00:10, 00:20")
  pick_dates(tab, 4, 4)
  expect shares(tab) == ["1 h 11 min 78%", "20 min 22%", "0 min 0%"]
  pick_dates(tab, 5, 5)
  expect tab.texts(css("h1")) == ["These dates have nothing to count."]
  tab.type("Staying", "30 min")
  expect shares(tab) == ["0 min 0%", "1 min 100%", "0 min 0%"]
}

test "only the season's dates can be picked" {
  set_time_limit(120s)
  tab = open_long_weekend()
  pick_dates(tab, 5, 5)
  for field in ["First date", "Last date"] {
    expect tab.attribute(field, "min") == "2026-09-04"
      and tab.attribute(field, "max") == "2026-09-07"
    for text in ["2026-09-03", "2026-09-08", "0002-09-05", ""] {
      tab.type(field, text)
      tab.focus("Whole season")
      expect picked_dates(tab) == "05 to 05" and named(tab) == "5 Sep 2026 only"
    }
  }

  expect tab.has_text(css(".toasts"), "Pick one of the season's dates: 4 Sep to 7 Sep 2026.")
}

test "the cursor stays on the dates, and is left alone if it's on them already" {
  set_time_limit(120s)
  tab = open_long_weekend()
  tab.press_in(scrubber, "right")
  set_date(tab, "Last date", 5)
  expect arrival(tab) == "Fri 4 Sep, 12:05"
  set_date(tab, "First date", 5)
  expect arrival(tab) == "Sat 5 Sep, 12:00"
  expect tab.is_disabled("Earlier") and tab.is_disabled("Later")
  tab.click("Week")
  tab.press_in(scrubber, "home")
  tab.press("left")
  expect arrival(tab) == "Sat 5 Sep, 00:00"
  tab.press("end")
  tab.press("right")
  expect arrival(tab) == "Sat 5 Sep, 23:59" and tab.is_disabled("Play")
}

test "other records bring back the whole season, even if it has the same dates" {
  set_time_limit(120s)
  tab = open_long_weekend()
  pick_dates(tab, 5, 5)
  save_elsewhere(tab, Records { rows: "1-8", sessions: long_weekend })
  expect becomes_true(5s, () => picked_dates(tab) == "04 to 07")
  pick_dates(tab, 7, 7)
  tab.click("Open the sample")
  expect picked_dates(tab) == "2026-08-31 to 2026-11-29" and named(tab) == ""
  expect shares(tab) == ["1,549 h 71%", "552 h 25%", "81 h 4%"]
  tab.click("Back to my lounge")
  expect picked_dates(tab) == "04 to 07" and named(tab) == ""
}

fn press_keys(tab: BrowserTab, keys: Str) {
  for key in keys.words() { tab.press(key) }
}

// The test browser's fields have the month, the day and then the year.
test "a half-typed date doesn't drag the other along, and an arrow acts at once" {
  set_time_limit(120s)
  tab = open_records("1-5 | 6-8", "3, 2026-08-31 12:00, 18:00\n3, 2026-10-01 12:00, 18:00")
  pick_dates(tab, 10, 20)
  tab.focus("Whole season")
  tab.focus("Last date")
  press_keys(tab, "right 2")
  expect picked_dates(tab) == "10 to 02" and named(tab) == "10 Sep to 20 Sep 2026 only"
  expect tab.is_visible("Press Enter to use it")
  press_keys(tab, "5 enter")
  expect not tab.is_visible("Press Enter to use it")
  expect picked_dates(tab) == "10 to 25" and named(tab) == "10 Sep to 25 Sep 2026 only"
  tab.focus("First date")
  press_keys(tab, "right up")
  expect named(tab) == "11 Sep to 25 Sep 2026 only"
  press_keys(tab, "1 4")
  tab.focus("Whole season")
  expect named(tab) == "14 Sep to 25 Sep 2026 only"

  // A date that's partly rubbed out is put back, and so is 31 September.
  for keys in ["right backspace", "right 3 1"] {
    tab.focus("First date")
    press_keys(tab, keys)
    tab.focus("Whole season")
    expect picked_dates(tab) == "14 to 25"
  }

  tab.press("enter")
  expect picked_dates(tab) == "2026-08-31 to 2026-10-01" and tab.is_focused("Whole season")
}

test "the dates fit a phone's first screen" {
  set_time_limit(120s)
  tab = open_page()
  tab.resize(360, 740)
  pick_dates(tab, 24, 27)
  expect named(tab) == "24 Sep to 27 Sep 2026 only" and not tab.overflows_horizontally(css("html"))
  for control in ["First date", "Last date", "Whole season"] {
    box = tab.bounding_box(control)
    expect box.x >= 0.0 and box.x + box.width <= 360.0 and box.y + box.height <= 740.0
  }
}

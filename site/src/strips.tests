import test_tabs { BrowserTab, css, role, wait }
import ./heat { Shade }
import ./helpers {
  arrival, open_friday, open_long_weekend, open_records, pick_dates, ranked, shares, time_lost,
}

with test_tabs

fn friday_hour(line: Str, at: Int) -> Text { "{line} .day:nth-child(5) .hour:nth-child({at + 1})" }

fn shade_of(tab: BrowserTab, cell: Str) -> Text {
  Shade.all
    .filter(shade => tab.count(css("{cell}.shade-{shade.name}")) == 1)
    .map(shade => Text(shade.name))
    .join("")
}

test "each hour is shaded by the share of it that was lost" {
  tab = open_friday()
  shades = List.filled_by(13, i => shade_of(tab, friday_hour(".week", 11 + i)))
  expect shades.join(" ")
    == "unknown calm heat4 heat4 heat4 heat4 heat4 crowded crowded heat4 calm calm calm"
  expect tab.count(css(".week .shade-unknown")) == 168 - 12
  expect tab.attribute(css(friday_hour(".week", 18)), "data-tip")
    == "Fri 4 Sep, 18:00: 1 min lost, and 59 min with too few seats"
  expect tab.texts(css(".week .total")) == ["5 h 59 min"]
}

test "the top strip lays the weeks over each other" {
  // Seat 7's player keeps the days between the two Fridays from being a break.
  sessions = """
    3, 2026-09-04 14:00, 15:00
    7, 2026-09-04 15:00, 2026-09-11 15:00
    6, 2026-09-11 19:00, 21:00
    """
  tab = open_records("1-5 | 6-7", sessions)
  expect tab.texts(css(".week .total")) == ["1 h", "0 min"]
  expect shade_of(tab, friday_hour(".typical", 14)) == "heat2"
  expect tab.attribute(css(friday_hour(".typical", 14)), "data-tip") == "Fridays, 14:00: 50% lost"
}

test "an hour that no week covers isn't said to have lost nothing" {
  tab = open_records("1-5 | 6", "3, 2026-09-06 22:00, 03:00")
  expect tab.attribute(css(friday_hour(".typical", 14)), "data-tip")
    == "Fridays, 14:00: outside the records"
}

// Presses some keys, and returns the tips that then show.
fn tips_after(tab: BrowserTab, keys: Str) -> List<Text> {
  for key in keys.words() { tab.press(key) }
  wait(1s)
  tab.texts(role(:tooltip))
}

test "the keyboard reads any hour's figures, and zooms in on one" {
  set_time_limit(120s)
  tab = open_records("1-5 | 6", "3, 2026-09-06 22:00, 23:30\n3, 2026-09-07 02:20, 04:00")
  tab.focus("Week of 31 Aug")
  expect tips_after(tab, "shift+tab end") == ["Sundays, 23:00: 50% lost"]
  expect tips_after(tab, "tab tab end right left") == ["Sun 6 Sep, 22:00: 1 h lost"]
  expect tips_after(tab, "pageup") == ["Sat 5 Sep, 22:00: outside the records"]
  expect tips_after(tab, "home left pagedown") == ["Tue 1 Sep, 00:00: outside the records"]
  expect tips_after(tab, "tab tab right") == ["Mon 7 Sep, 01:00: 39 min lost"]
  tab.press("enter")
  expect arrival(tab) == "Mon 7 Sep, 01:21"
}

test "days outside the dates are blank, and no loss on them is visited" {
  set_time_limit(120s)
  tab = open_long_weekend()
  pick_dates(tab, 5, 7)
  expect shares(tab) == ["3 h 1 min 60%", "2 h 1 min 40%", "0 min 0%"]
  expect tab.texts(css(".culprits tbody button")) == ["2"]
  expect tab.texts(css(".week button, .week .total")) == ["31 Aug", "0 min", "7 Sep", "2 h 1 min"]
  expect tab.count(css(".day:nth-child(5) .shade-unknown")) == 3 * 24
  expect tab.texts(css(".typical .total")) == ["40%"]
  for tip in [
    "Fri 4 Sep, 12:00: outside your dates", "Fridays, 12:00: outside your dates",
    "Sat 5 Sep, 11:00: outside the records", "Saturdays, 11:00: outside the records",
  ] {
    expect tab.count(role(:option, tip)) == 1
  }

  tab.click("Fri 4 Sep, 12:00: outside your dates")
  expect arrival(tab) == "Mon 7 Sep, 12:00" and tab.is_disabled("Previous loss")
  tab.click("Week of 31 Aug")
  expect arrival(tab) == "Sat 5 Sep, 12:00" and tab.is_disabled("Previous loss")
  expect tab.texts(css("#timeline header p")) == ["0 min lost to scattering"]
  expect tab.attribute(css(".plot-run .curve"), "d") == "M7920 0H7920V-5H8101V0"
}

// Arrivals from 22:00 on Sunday to 02:00 are judged. Seat 3's player is in the way from 22:21, and
// its repair from 22:51 to 00:29.
test "a loss that runs past Sunday's midnight is split between the weeks, and counted once" {
  set_time_limit(120s)
  sessions = "7, 2026-09-06 22:00, 03:00\n3, 2026-09-06 23:20, 23:50"
  tab = open_records("1-5 | 6-7", sessions, repairs: "3, 2026-09-06 23:50, 00:30")
  expect time_lost(tab) == "2 h 9 min"
  expect shares(tab) == ["1 h 52 min 46%", "2 h 9 min 54%", "0 min 0%"]
  expect tab.texts(css(".week .total")) == ["1 h 39 min", "30 min"]
  expect tab.texts(css(".typical .total")) == ["54%"]
  expect ranked(tab) == ["1", "3", "2 h 9 min", "1 h 39 min"]
  expect tab.texts(css("#timeline header p")) == ["1 h 39 min lost to scattering"]
  tab.click("Later")
  expect tab.texts(css("#timeline header p")) == ["30 min lost to scattering"]
  expect tab.attribute(css(".plot-run .curve"), "d") == "M0 0H0V-2H30V-5H121V0"
  tab.click("Open seat 3")
  expect tab.texts(css(".seat-card dd"))
    == ["2 h 9 min", "Place 1 of 7", "1 h 39 min", "2 h 9 min", "From Sun 6 Sep, 22:21"]
}

import test_tabs { BrowserTab, css }
import ./helpers { open_friday, open_records }

with test_tabs

fn friday_hour(line: Str, at: Int) -> Text { "{line} .day:nth-child(5) .hour:nth-child({at + 1})" }

fn shade_of(tab: BrowserTab, cell: Str) -> Text {
  Shade.all
    .filter(shade => tab.count(css("{cell}.shade-{shade.name}")) == 1)
    .map(shade => Text(shade.name))
    .join("")
}

test "each hour is shaded by the share of it that was lost" {
  tab = open_friday()
  shades = List.filled_by(13, i => shade_of(tab, friday_hour(".week", 11 + i)))
  expect shades.join(" ")
    == "unknown calm heat4 heat4 heat4 heat4 heat4 crowded crowded heat4 calm calm calm"
  expect tab.count(css(".week .shade-unknown")) == 168 - 12
  expect tab.attribute(css(friday_hour(".week", 18)), "data-tip")
    == "Fri 4 Sep, 18:00: 1 min lost, and 59 min with too few seats"
  expect tab.texts(css(".week .total")) == ["5 h 59 min"]
}

test "the top strip lays the weeks over each other" {
  tab = open_records("1-5 | 6", "3, 2026-09-04 14:00, 15:00\n6, 2026-09-11 20:00, 21:00")
  expect tab.texts(css(".week .total")) == ["1 h", "0 min"]
  expect shade_of(tab, friday_hour(".typical", 14)) == "heat2"
  expect tab.attribute(css(friday_hour(".typical", 14)), "data-tip") == "Fridays, 14:00: 50% lost"
}

test "an hour that no week covers isn't said to have lost nothing" {
  tab = open_records("1-5 | 6", "3, 2026-09-06 22:00, 03:00")
  expect tab.attribute(css(friday_hour(".typical", 14)), "data-tip")
    == "Fridays, 14:00: outside the records"
}

// The steps and the questions that the page tests share.
import json
import test_tabs { BrowserTab, becomes_true, css, open_tab, role }
import ./fixtures {
  afternoon_at_3, friday_repairs, friday_rows, friday_sessions, long_weekend, two_banks,
}
import ./records { Records }

pub fn open_page() -> BrowserTab {
  tab = open_tab("/")
  wait_until_loaded(tab)
  tab
}

pub fn wait_until_loaded(tab: BrowserTab) {
  expect becomes_true(5s, () => tab.count(css("h1")) == 1)
}

// The page hears of these records as it would if another tab had saved them.
pub fn save_elsewhere(tab: BrowserTab, records: Records) {
  tab.store_file("records/own", json.encode(records).bytes)
}

// Types over the three lists in the form, and sends it.
pub fn paste_records(tab: BrowserTab, rows: Str, sessions: Str, repairs: Str = "") {
  tab.click(css(".source-bar .primary"))
  tab.type(role(:field, "Rows"), rows)
  tab.type(role(:field, "Sessions"), sessions)
  tab.type(role(:field, "Repairs"), repairs)
  tab.click("Show my lounge")
}

// Opens the page on these records, without going through the form.
pub fn open_records(rows: Str, sessions: Str, repairs: Str = "") -> BrowserTab {
  tab = open_page()
  save_elsewhere(tab, Records { rows, sessions, repairs })
  expect becomes_true(5s, () => tab.is_visible("Your lounge"))
  tab
}

pub fn open_example() -> BrowserTab {
  tab = open_page()
  for control in ["Paste your own records", "Fill in an example", "Show my lounge"] {
    tab.click(control)
  }

  tab
}

pub fn open_friday() -> BrowserTab {
  open_records(friday_rows, friday_sessions, repairs: friday_repairs)
}

// Whose records are showing, their dates, and how many there are.
pub fn source_line(tab: BrowserTab) -> Text { tab.texts(css(".source-bar p")).join("") }

// The figure in the headline.
pub fn time_lost(tab: BrowserTab) -> Text { tab.texts(css("h1 em")).join("") }

// The time together, scattered and short of seats.
pub fn shares(tab: BrowserTab) -> List<Text> { tab.texts(css(".shares dd")) }

// The time lost in each bar of the chart, for groups of 2 to 10.
pub fn lost_by_size(tab: BrowserTab) -> Text { tab.texts(css(".bar")).join(", ") }

// What the floor's story says after its first sentence.
pub fn advice_in(tab: BrowserTab) -> Text {
  tab.texts(css(".story"))[0].cut_text(". ").1 else panic("there's no advice")
}

// Each seat's place, name and total, and the part that's due to repairs.
pub fn ranked(tab: BrowserTab) -> List<Text> {
  tab.texts(css(".culprits tbody td")).filter(text => text != "")
}

pub const scrubber = "Time of arrival"

pub fn arrival(tab: BrowserTab) -> Text {
  tab.attribute(scrubber, "aria-valuetext") else panic("the cursor has no time")
}

pub fn visit_hour(tab: BrowserTab, hour: Int) {
  tab.click(css(".week .day:nth-child(5) .hour:nth-child({hour + 1})"))
}

// An element's inline style, in alphabetical order and without spaces.
pub fn style_of(tab: BrowserTab, selector: Str) -> Text {
  style = (tab.attribute(css(selector), "style") else "").replace(" ", "")
  style.split(';').list().filter(part => part != "").sorted().join(";")
}

// Most tests of plans keep the first of `two_banks`.
pub const first_bank = "Keep all of bank 1 to 5"

pub fn kept_seats(tab: BrowserTab) -> Text { tab.texts(css(".planner .desk.kept")).join(" ") }

// The time won and given up, and the parties that moved and had to stay.
pub fn plan_figures(tab: BrowserTab) -> List<Text> { tab.texts(css(".figures dd")) }

pub fn open_afternoon() -> BrowserTab { open_records(two_banks, afternoon_at_3) }

pub fn open_long_weekend() -> BrowserTab { open_records(two_banks, long_weekend) }

// The date is a day of September 2026.
pub fn set_date(tab: BrowserTab, field: Str, day: Int) {
  tab.type(field, "2026-09-{day.zero_pad(2)}")
  tab.press("enter")
}

pub fn pick_dates(tab: BrowserTab, first: Int, last: Int) {
  set_date(tab, "First date", first)
  set_date(tab, "Last date", last)
}

// Days of September 2026 are given by their numbers alone.
pub fn picked_dates(tab: BrowserTab) -> Text {
  "{tab.value("First date")} to {tab.value("Last date")}".replace("2026-09-", "")
}

// What's drawn in a seat's lane, where the bank and the seat in it are counted from 1.
pub fn lane(tab: BrowserTab, bank: Int, seat: Int, kind: Str) -> Text? {
  tab.attribute(css(".lanes > :nth-child({bank}) > :nth-child({seat}) .is-{kind}"), "d")
}

// All that the page says or draws about the season, outside the plan's own panel.
pub fn season_shown(tab: BrowserTab) -> List<Text> {
  tab.texts(css("main > :not(.planner)"))
    + [lane(tab, 1, 3, "playing"), lane(tab, 2, 1, "playing")].map(path => path else "none")
}

import test_tabs { BrowserTab, becomes_true, css, wait }
import ./helpers {
  first_bank, kept_seats, open_long_weekend, open_page, open_records, pick_dates, plan_figures,
  save_elsewhere, set_date,
}
import ./records { Records }

with test_tabs

pub fn listed(tab: BrowserTab) -> List<Text> {
  tab.texts(css(".comparison tbody td")).filter(it => it != "").chunks(4).map(it => it.join(", "))
}

fn status_of(tab: BrowserTab) -> Text { tab.texts(css(".ask p")).join("") }

pub fn compare(tab: BrowserTab) {
  tab.click("Compare banks")
  expect becomes_true(60s, () => not listed(tab).is_empty())
}

// Each bank of five has a player in its middle, who moves to 1 if that bank is kept.
const rows = "1-2 | 3-7 | 8-12 | 13-17"

const sessions =
  "5, 2026-09-04 12:00, 14:00\n10, 2026-09-04 12:00, 18:00\n15, 2026-09-04 12:00, 18:00"

test "banks that are long enough are listed when asked, with ties in the floor's order" {
  set_time_limit(120s)
  tab = open_records("1-2 | 3-7 | 8-12", "5, 2026-09-04 12:00, 18:00\n10, 2026-09-04 12:00, 18:00")
  wait(5s)
  expect listed(tab) == []
  compare(tab)
  expect listed(tab) == ["3 to 7, 5 h 1 min, 0 min, 1", "8 to 12, 5 h 1 min, 0 min, 1"]
  expect kept_seats(tab) == ""
  tab.click("Group of 6")
  expect tab.is_disabled("Compare banks")
  expect status_of(tab) == "No bank is long enough for a group of 6."
}

test "each bank is tried alone, with the plan's other settings" {
  set_time_limit(120s)
  tab = open_records(rows, sessions)
  tab.click("Keep all of bank 1 to 2")
  tab.type("Start", "14:00")
  compare(tab)
  expect listed(tab)
    == ["8 to 12, 2 h, 0 min, 1", "13 to 17, 2 h, 0 min, 1", "3 to 7, 0 min, 0 min, 0"]
  before = listed(tab)
  tab.click("Keep only 13 to 17")
  expect kept_seats(tab) == "13 14 15 16 17" and plan_figures(tab) == ["2 h", "0 min", "1", "0"]
  expect tab.texts(css(".comparison [aria-current=true]")) == ["13 to 17"]
  tab.click("With the plan")
  expect listed(tab) == before and tab.value("Start") == "14"

  // The banks are compared with the records, whichever season is showing.
  compare(tab)
  expect listed(tab) == before
}

test "a comparison shows its progress, and can be stopped and started again" {
  set_time_limit(120s)
  tab = open_records(rows, sessions)
  tab.click("Compare banks")
  expect status_of(tab) == "Tried 0 of 3 banks…"
  for _ in 0..100 {
    if status_of(tab) != "Tried 0 of 3 banks…" { break }
    wait(5ms)
  }

  expect status_of(tab) == "Tried 1 of 3 banks…" and tab.count(css("progress")) == 1
  tab.click("Stop comparing")
  wait(5s)
  expect listed(tab) == [] and status_of(tab) == "Stopped before every bank was tried."
  compare(tab)
  expect listed(tab).size == 3
}

type Change = size | stay | smallest | start | end | weekday | records

fn make(tab: BrowserTab, change: Change) {
  match change {
    :size => tab.click("Group of 4")
    :stay => tab.type("Staying", "2 h")
    :smallest => tab.type("Smallest party", "2")
    :start => tab.type("Start", "15:00")
    :end => tab.type("End", "11:00")
    :weekday => tab.click("Friday")
    :records => {
      save_elsewhere(tab, Records { rows: "5 10 15 1-4", sessions })
      expect becomes_true(5s, () => tab.has_text(css(".source-bar"), "7 seats"))
    }
  }
}

test "a list goes as soon as anything that it depends on changes" {
  set_time_limit(120s)
  tab = open_records(rows, sessions)
  for change in Change.all {
    compare(tab)
    make(tab, change)
    expect listed(tab) == []
  }

  compare(tab)
  tab.click("Open the sample")
  expect listed(tab) == []
}

test "a change stops a comparison that's under way, and its list never shows" {
  set_time_limit(120s)
  tab = open_records(rows, sessions)
  for change in Change.all[..6] {
    tab.click("Compare banks")
    always(
      () => listed(tab).is_empty(),
      () => {
        make(tab, change)
        wait(1s)
      },
    )
    expect status_of(tab).starts_with("Tries each bank")
  }
}

test "the sample's seven banks are ranked, on a phone too" {
  set_time_limit(120s)
  tab = open_page()
  tab.resize(360, 740)
  compare(tab)
  expect listed(tab).map(line => Text(line.cut(',').0))
    == ["E1 to E10", "C1 to C8", "A7 to A12", "B1 to B6", "B7 to B12", "A1 to A6", "D1 to D8"]
  expect listed(tab)[0] == "E1 to E10, 297 h, 4 h 15 min, 1,112"
  expect listed(tab)[5] == "A1 to A6, 225 h, 4 h 17 min, 679"
  expect not tab.overflows_horizontally(css("html"))
  expect tab.bounding_box(css(".comparison table")).width
    <= tab.bounding_box(css(".comparison")).width
}

test "banks that don't fit on the list's first page are on the next" {
  set_time_limit(120s)
  pairs = List.filled_by(26, i => "{2 * i + 1}-{2 * i + 2}")
  tab = open_records(pairs.join("\n"), "1, 2026-09-04 12:00, 14:00")
  tab.click("Group of 2")
  compare(tab)
  expect listed(tab).size == 25
  tab.click(css(".comparison button", text: "2"))
  expect listed(tab) == ["51 to 52, 0 min, 0 min, 0"]
}

test "banks are compared on the dates, and other dates clear the list" {
  set_time_limit(120s)
  tab = open_long_weekend()
  tab.click(first_bank)
  expect plan_figures(tab) == ["7 h 2 min", "0 min", "2", "0"]
  pick_dates(tab, 5, 7)
  expect plan_figures(tab) == ["2 h 1 min", "0 min", "1", "0"]
  compare(tab)
  expect listed(tab) == ["1 to 5, 2 h 1 min, 0 min, 1"]

  // Setting a date to what it is changes nothing.
  set_date(tab, "Last date", 7)
  expect listed(tab).size == 1
  set_date(tab, "Last date", 5)
  expect listed(tab) == [] and plan_figures(tab) == ["0 min", "0 min", "0", "0"]
}

test "other dates stop a comparison that's under way, and its list never shows" {
  set_time_limit(120s)
  tab = open_records(rows, "{sessions}\n5, 2026-09-05 12:00, 14:00")
  pick_dates(tab, 4, 4)
  tab.click("Compare banks")
  expect status_of(tab) == "Tried 0 of 3 banks…"
  always(
    () => listed(tab).is_empty(),
    () => {
      tab.click("Whole season")
      wait(1s)
    },
  )
  expect status_of(tab).starts_with("Tries each bank")
}

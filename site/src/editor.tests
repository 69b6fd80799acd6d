import random
import test_tabs { BrowserTab, becomes_true, css, role, wait }
import ./fixtures {
  afternoon_at_7, friday_repairs, friday_rows, friday_sessions, long_weekend, two_banks,
}
import ./helpers {
  open_friday, open_long_weekend, open_page, open_records, paste_records, save_elsewhere,
  source_line, time_lost, wait_until_loaded,
}

with test_tabs

const friday_line = "Your lounge · 4 Sep 2026 · 10 seats, 9 sessions, 1 repair"

fn shows_sample(tab: BrowserTab) -> Bool { source_line(tab).starts_with("An invented sample") }

test "pasted records outlast a reload, and a look at the sample" {
  set_time_limit(120s)
  tab = open_page()
  paste_records(tab, friday_rows, friday_sessions, repairs: friday_repairs)
  wait(1s)
  tab.reload()
  wait_until_loaded(tab)
  expect source_line(tab) == friday_line
  tab.click("Open the sample")
  expect shows_sample(tab)
  tab.click("Back to my lounge")
  expect source_line(tab) == friday_line
  tab.click("Edit my records")
  expect tab.value(role(:field, "Sessions")) == friday_sessions
}

test "records are forgotten only once that's confirmed" {
  set_time_limit(120s)
  tab = open_friday()
  tab.click("Edit my records")
  tab.type(role(:field, "Rows"), "1-12")
  tab.click("Close")
  tab.click("Forget my records")
  tab.press("escape")
  expect source_line(tab) == friday_line
  tab.click("Forget my records")
  tab.click("Forget")
  expect shows_sample(tab)
  tab.click("Paste your own records")
  expect tab.value(role(:field, "Sessions")) == "" and tab.value(role(:field, "Rows")) == ""
}

test "a bad line is never left out without the owner's say" {
  set_time_limit(120s)
  tab = open_page()
  paste_records(tab, friday_rows, "{friday_sessions}\n11, 2026-09-04 12:00, 13:00")
  expect tab.texts(css(".problems li")) == ["Line 10: Seat “11” isn't in any row."]
  expect tab.is_visible("Leave out 1 line")

  // The offer was about the old text, so an edit withdraws it.
  tab.type(role(:field, "Rows"), "1-3")
  expect not tab.is_visible("Leave out 1 line")
  tab.click("Show my lounge")
  expect tab.texts(css(".problems li")).last() == "And 3 more."
  tab.click("Leave out 8 lines")
  expect source_line(tab)
    == "Your lounge · 4 Sep 2026 · 3 seats, 2 sessions, 0 repairs · 8 lines left out"
}

test "a repair that ends as it starts is listed, and waits for the owner's say" {
  set_time_limit(120s)
  repair = each("3, 2026-09-04 09:00, 09:00", "3, 2026-09-04 09:00, 2026-09-04 09:00")
  tab = open_page()
  paste_records(tab, "1-5 | 6-7", afternoon_at_7, repairs: repair)
  expect tab.texts(css(".field:last-child .problems li"))
    == ["Line 1: This repair ends as it starts. Give it a later end, with its date."]
  expect shows_sample(tab)
  tab.click("Leave out 1 line")
  expect source_line(tab)
    == "Your lounge · 4 Sep 2026 · 7 seats, 1 session, 0 repairs · 1 line left out"
}

test "a repair that's pasted three columns to the right is listed, and isn't taken for a header" {
  set_time_limit(120s)
  tab = open_page()
  paste_records(tab, "1-5 | 6-7", afternoon_at_7, repairs: ",,,3,2026-09-04,2026-09-05")
  expect tab.texts(css(".field:last-child .problems li"))
    == ["Line 1: This line's first column should have its seat."]
  expect shows_sample(tab) and tab.is_visible("Leave out 1 line")
}

test "a row with a bar before its colon is refused, with the reason" {
  set_time_limit(120s)
  tab = open_page()
  paste_records(tab, "1-3 | Back: 4-6", "4, 2026-09-04 12:00, 18:00")
  expect tab.texts(css(".problems li")) == [
    "Line 1: This row has a bar before its colon, and all before a colon is the row's name. Put the name first, or start a new line.",
  ]
  expect shows_sample(tab) and tab.is_visible("Mend the rows first.")
}

test "a form that's half filled gives advice, and survives being closed" {
  set_time_limit(120s)
  tab = open_page()
  paste_records(tab, friday_rows, "")
  expect tab.is_visible("Add at least one session.")
  expect tab.count(css(".preview .bank")) == 3
  tab.click("Close")
  expect shows_sample(tab)
  tab.click("Paste your own records")
  expect tab.value(role(:field, "Rows")) == friday_rows
}

test "another tab's records arrive without erasing what's being typed" {
  set_time_limit(120s)
  first = open_page()
  first.click("Paste your own records")
  first.type(role(:field, "Rows"), "1-4")
  _ = open_friday()
  wait(1s)
  expect first.value(role(:field, "Rows")) == "1-4"
  first.click("Close")
  expect source_line(first) == friday_line
}

test "sessions can come from a file in EUC-KR, but not from a workbook" {
  set_time_limit(120s)
  tab = open_page()
  tab.click("Paste your own records")
  tab.type(role(:field, "Rows"), "가1-가5")
  chooser = css(".field:nth-child(3) input[type=file]")
  tab.add_file("book.xlsx", "application/zip", [0x50, 0x4b, 3, 4, 0])
  tab.type(chooser, "book.xlsx")
  expect becomes_true(2s, () => tab.has_text(css(".toasts"), "book.xlsx isn't text."))

  tab.add_file("old.csv", "text/csv", concat([[0xb0, 0xa1], "2,2026-09-04 12:00,14:00"]))
  tab.type(chooser, "old.csv")
  expect becomes_true(2s, () => tab.value(role(:field, "Sessions")) == "가2,2026-09-04 12:00,14:00")
  tab.click("Show my lounge")
  expect source_line(tab) == "Your lounge · 4 Sep 2026 · 5 seats, 1 session, 0 repairs"
}

test "saved records that give no lounge say why, and can be mended" {
  set_time_limit(120s)
  tab = open_page()
  save_elsewhere(tab, Records { rows: "1-10 10", sessions: friday_sessions })
  expect becomes_true(5s, () => tab.is_visible("Edit my records"))
  expect shows_sample(tab) and not tab.is_visible("Back to my lounge")
  expect tab.is_visible("Your own records can't be shown. Mend the rows first.")

  tab.click("Edit my records")
  tab.type(role(:field, "Rows"), friday_rows)
  tab.click("Show my lounge")
  expect not shows_sample(tab)
  expect not tab.is_visible("Your own records can't be shown. Mend the rows first.")
}

test "the keyboard alone reaches every control of the form" {
  set_time_limit(120s)
  tab = open_friday()
  tab.click("Edit my records")
  for list in ["Rows", "Sessions", "Repairs"] {
    expect tab.is_focused("{list} from files")
    tab.press("tab")
    expect tab.is_focused(role(:field, list))
    tab.press("escape")
    expect tab.count(css("dialog.editor")) == 1
    tab.press("tab")
  }

  expect tab.is_focused("Close")
  tab.press("tab")
  expect tab.is_focused("Show my lounge")
  tab.press("escape")
  expect tab.count(css("dialog.editor")) == 0
}

test "what was typed outlasts another tab's save while the form is closed" {
  set_time_limit(120s)
  tab = open_page()
  tab.click("Paste your own records")
  tab.type(role(:field, "Rows"), "1-4")
  tab.click("Close")
  _ = open_friday()
  wait(1s)
  tab.click("Edit my records")
  expect tab.value(role(:field, "Rows")) == "1-4"
}

test "a form that was left open doesn't undo another tab's save" {
  set_time_limit(120s)
  tab = open_records(friday_rows, "1, 2026-10-01 12:00, 14:00")
  tab.click("Edit my records")
  _ = open_friday()
  wait(1s)
  tab.type(role(:field, "Rows"), "1-12")
  tab.click("Show my lounge")
  expect source_line(tab) == "Your lounge · 4 Sep 2026 · 12 seats, 9 sessions, 1 repair"
}

test "a reload asks before it loses what was typed" {
  set_time_limit(120s)
  tab = open_friday()
  tab.click("Edit my records")
  tab.type(role(:field, "Repairs"), "3, 2026-09-04")
  tab.reload()
  expect tab.browser_messages() == ["Leave site?"]
}

type Step = type_a_list | save | save_elsewhere | close_and_save_elsewhere | reload

const labels: List<Text> = ["Rows", "Sessions", "Repairs"]

// Sound lists that differ from those of every other version.
fn lists_of(version: Int) -> List<Text> {
  ["v{version}: 1-5", "1, 2026-09-04 12:00, 14:00, v{version}", "2, 2026-09-04, , v{version}"]
}

test "in any order of steps, each list has what was typed, or else what was last saved" {
  set_time_limit(300s)
  var saved = lists_of(0), typed: List<Text?> = [none, none, none], questions = 0
  var rng = random.new(each(1, 2))
  tab = open_records(saved[0], saved[1], repairs: saved[2])
  tab.click("Edit my records")
  for version in 1..=25 {
    step = Step.all[rng.below(Step.all.size)]
    match step {
      :type_a_list => {
        i = rng.below(3)
        typed[i] = lists_of(version)[i]
        tab.type(role(:field, labels[i]), lists_of(version)[i])
      }
      :save => {
        for i in 0..3 {
          if typed[i].take() is some(text) { saved[i] = text }
        }

        tab.click("Show my lounge")
      }
      :save_elsewhere | :close_and_save_elsewhere => {
        if step == :close_and_save_elsewhere { tab.click("Close") }
        saved = lists_of(version)
        theirs = Records { rows: saved[0], sessions: saved[1], repairs: saved[2] }
        save_elsewhere(tab, theirs)
      }
      :reload => {
        if typed.any(text => text is not none) { questions += 1 }
        typed.fill(none)
        tab.reload()
      }
    }

    wait(1s)
    if tab.count(css("dialog.editor")) == 0 { tab.click("Edit my records") }
    for i, label in labels {
      expect tab.value(role(:field, label)) == (typed[i] else saved[i])
    }

    expect tab.browser_messages().size == questions
  }
}

test "a file replaces what's in a list only once that's confirmed" {
  set_time_limit(120s)
  tab = open_friday()
  tab.click("Edit my records")
  tab.add_file("october.csv", "text/csv", "1,2026-10-01,2026-10-02".bytes)
  for (answer, repairs) in [("Cancel", friday_repairs), ("Replace", "1,2026-10-01,2026-10-02")] {
    tab.type(css(".field:last-child input[type=file]"), "october.csv")
    wait(1s)
    expect tab.value(css(".field:last-child textarea")) == friday_repairs
    tab.click(answer)
    wait(1s)
    expect tab.value(role(:field, "Repairs")) == repairs
  }
}

test "a session whose end can't be read waits for the owner's say, and adds no lost time" {
  set_time_limit(120s)
  tab = open_long_weekend()
  paste_records(tab, two_banks, "{long_weekend}\n4, 2026-09-04, 13:00, 2026-09-04, 14.00")
  expect tab.texts(css(".problems li"))
    == ["Line 4: “14.00” follows the end's date, but isn't a time such as 18:30."]
  tab.click("Leave out 1 line")
  expect time_lost(tab) == "7 h 2 min"
  paste_records(tab, two_banks, "{long_weekend}\n4, 2026-09-04, 13:00, 2026-09-04, 14:00")
  expect source_line(tab).ends_with("4 sessions, 0 repairs") and time_lost(tab) == "7 h 2 min"
}

test "a saved repair is read by today's rules" {
  set_time_limit(120s)
  (times, told, lost) = each(
    ("13:00, 2026-09-05, 11.00", "0 repairs · 1 line left out", "7 h 2 min"),
    ("13:00, 2026-09-05, 11:00", "1 repair", "7 h 2 min"),
    ("13:00, 2026-09-05, new GPU", "1 repair", "10 h"),
    ("2026-09-05, RTX 4070", "1 repair", "10 h"),
  )
  tab = open_records(two_banks, long_weekend, repairs: "4, 2026-09-04, {times}")
  expect source_line(tab).ends_with(told) and time_lost(tab) == lost
  tab.click("Edit my records")
  expect tab.value(role(:field, "Repairs")) == "4, 2026-09-04, {times}"
}

test "a saved row with a dash for an aisle is refused, and kept to be mended" {
  set_time_limit(120s)
  (tab, rows) = (open_page(), "1,2,3,4,5,-,6,7,8")
  save_elsewhere(tab, Records { rows, sessions: long_weekend })
  expect becomes_true(5s, () => tab.has_text(css("main"), "Mend the rows first."))
  tab.click("Edit my records")
  expect tab.value(role(:field, "Rows")) == rows
  expect tab.texts(css(".problems li")) == [
    "Line 1: A dash or a tilde can't reach across a comma or a tab. Put a range in one cell, and mark an aisle with | or an empty cell.",
  ]
  tab.type(role(:field, "Rows"), "1 - 5 | 6 - 8")
  tab.click("Show my lounge")
  expect time_lost(tab) == "7 h 2 min"
}

// Types over what's in a list, with the Tab key for each tab.
fn type_with_tab_key(tab: BrowserTab, list: Str, text: Str) {
  for i, cell in text.split('\t').list() {
    if i == 0 {
      tab.type(role(:field, list), cell)
    } else {
      tab.press("tab")
      for key in cell.chars { tab.press("{key}") }
    }
  }
}

test "the Tab key types a tab in each list, so two make an aisle" {
  set_time_limit(120s)
  tab = open_long_weekend()
  tab.click("Edit my records")
  type_with_tab_key(tab, "Rows", "1\t2\t3\t4\t5\t\t6\t7\t8")
  expect tab.count(css(".preview .bank")) == 2
  tab.click("Show my lounge")
  expect time_lost(tab) == "7 h 2 min"

  tab.click("Edit my records")
  type_with_tab_key(tab, "Repairs", "4\t2026-09-04\t2026-09-05")
  tab.click("Show my lounge")
  expect source_line(tab).ends_with("1 repair") and time_lost(tab) == "10 h"

  tab.click("Edit my records")
  type_with_tab_key(tab, "Sessions", "3\t2026-09-04\t12:00\t18:00")
  tab.click("Show my lounge")
  expect source_line(tab).ends_with("1 session, 1 repair") and time_lost(tab) == "5 h 1 min"
}

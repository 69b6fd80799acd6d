import test_tabs { css, role }
import ./fixtures { lounge_of }
import ./helpers { open_records, shares, source_line, wait_until_loaded }
import ./records { Records }

table Ending          | mark: Str {
  line_feed           | "\n"
  windows             | "\r\n"
  old_mac             | "\r"
  vertical_tab        | "\u{b}"
  form_feed           | "\u{c}"
  next_line           | "\u{85}"
  line_separator      | "\u{2028}"
  paragraph_separator | "\u{2029}"
}

// A blank line has a space, so that a return before it and a line feed after it are two endings.
table Line     | text: Str {
  sound        | "2, 2026-09-04 12:00, 13:00"
  with_a_note  | "2, 2026-09-04 12:00, 13:00, cash"
  unknown_seat | "9, 2026-09-04 12:00, 13:00, card"
  header       | "seat, start, end, paid"
  blank        | " "
}

test "whatever ends each line, it's counted or else listed by its number" (
  lines: List<(Line, Ending)>,
  has_tabs: Bool,
  first: Ending,
) {
  var text = "", listed = List<Int>()
  for i, (line, ending) in [(Line.sound, first)].list() + lines {
    text.add(line.text.replace(", ", if has_tabs { "\t" } else { ", " }) + ending.mark)
    if line == :unknown_seat { listed.push(i + 1) }
  }

  counted = 1 + lines.count(((line, _)) => line is :sound | :with_a_note)
  reading = Records { rows: "1-3", sessions: text, repairs: text }.read()
  expect reading.session_problems.map(it => it.line) == listed
  expect reading.repair_problems.map(it => it.line) == listed
  lounge = lounge_of(reading)
  expect lounge.seats[1].sessions.size == counted and lounge.seats[1].repairs.size == counted
}

test "sessions are counted whatever ends their lines" with test_tabs {
  set_time_limit(120s)
  ending = each("\u{2028}", "\r")
  sessions = "1, 2026-09-04 12:00, 18:00, cash{ending}3, 2026-09-04 12:00, 18:00, card"
  tab = open_records("1-6", "{sessions}{ending}9, 2026-09-04 12:00, 18:00")
  expect source_line(tab)
    == "Your lounge · 4 Sep 2026 · 6 seats, 2 sessions, 0 repairs · 1 line left out"
  expect shares(tab) == ["0 min 0%", "0 min 0%", "5 h 1 min 100%"]
  tab.click("Edit my records")
  tab.click("Show my lounge")
  expect tab.texts(css(".problems li")) == ["Line 3: Seat “9” isn't in any row."]
}

// A field numbers its lines by their line feeds, and problems and notes refer to those numbers.
test "each line of a list has its own line in the form, whether it was saved or pasted"
    with test_tabs {
  set_time_limit(120s)
  tab = open_records(
    "1-3\u{2029}4-6",
    "1, 2026-09-04 12:00, 18:00\u{2028}2, 2026-09-04 12:00, 18:00",
  )
  tab.click("Edit my records")
  expect tab.value(role(:field, "Rows")) == "1-3\n4-6"
  expect tab.value(role(:field, "Sessions")).lines().size == 2

  // Nothing was typed, so a reload has nothing to ask about.
  tab.reload()
  wait_until_loaded(tab)
  expect tab.browser_messages() == []
  tab.click("Edit my records")
  tab.type(role(:field, "Repairs"), "1, 2026-09-04\u{2028}2, 2026-09-04\u{c}3, 2026-09-04")
  expect tab.value(role(:field, "Repairs")) == "1, 2026-09-04\n2, 2026-09-04\n3, 2026-09-04"
}

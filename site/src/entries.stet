// Reads pasted sessions or repairs. Each line has a seat, a start and an end.
import csv
import ./calendar { week }
import ./layout { Layout }
import ./problem { Problem, Unreadable }
import ./span { Span }
import ./timestamp { Timestamp }

// A repair with no end lasts until this minute, which is after any date that can be read.
const never_mended = 1_000_000_000

pub type Kind = session | repair
pub data Entry { line: Int, seat: Size, span: Span }

pub fn read_entries(text: Str, kind: Kind, layout: Layout) -> (List<Entry>, List<Problem>) {
  separator = csv.guess_separator(text)
  var entries = List<Entry>(), problems = List<Problem>()
  for index, line in text.lines() {
    entry = read_entry(cells_of(line, separator), index + 1, kind, layout) catch e {
      problems.push(Problem { line: index + 1, reason: e.reason })
      continue
    }

    if entry is some(found) { entries.push(found) }
  }

  (entries, problems)
}

// Each line is split by itself, so that a stray quote spoils only that line.
fn cells_of(line: Str, separator: csv.Separator) -> List<Text> {
  rows = csv.rows(line, separator) catch _ {
    fail Unreadable { reason: "This line has a stray quote or line break." }
  }

  join_dates_to_times(rows.flat_map(row => row.map(cell => Text(cell.trim()))))
}

// Some programs give a date and its time a column each, which would read as a start and an end.
fn join_dates_to_times(take cells: List<Text>) -> List<Text> {
  for i in reverse 2..cells.size {
    if timestamp.is_date_then_time(cells[i - 1], cells[i]) {
      clock = cells.remove(i)
      cells[i - 1].add(" {clock}")
    }
  }

  cells
}

// No column has a seat, a date or a time, and the first three that aren't blank have no digit.
spec fn has_no_record(cells: [Text], layout: Layout) -> Bool {
  every i, cell in cells {
    cell.is_empty()
      or (layout.find(cell) is none
        and not timestamp.is_date_or_time(cell)
        and (cells[..i].count(it => not it.is_empty()) >= 3
          or not cell.bytes.any(byte => byte.is_digit())))
  }
}

// Returns none for a line that takes up no seat: a blank, a header, or a session of no length.
fn read_entry(cells: [Text], line: Int, kind: Kind, layout: Layout) -> Entry? {
  // A repair is counted or refused if there's so much as a digit in its seat, its start or its end.
  claim if kind == :repair and succeeds and result is none {
    every i in 0..min(cells.size, 3) { not cells[i].bytes.any(byte => byte.is_digit()) }
  }

  claim if kind == :repair and succeeds and result is none { has_no_record(cells, layout) }

  if cells.all(cell => cell.is_empty()) { return none }
  [name, start, ..] = cells else fail Unreadable {
    reason: "This needs a seat, a start and an end, with commas or tabs between them.",
  }

  end = cells.get(2) else ""
  seat = layout.find(name) else {
    if is_header(cells, layout) { return none }
    if name.is_empty() {
      fail Unreadable { reason: "This line's first column should have its seat." }
    }

    fail Unreadable { reason: "Seat “{name}” isn't in any row." }
  }

  Entry { line, seat, span: try read_span(start, end, kind) }
}

// Several months may be pasted one after another, so a header can be on any line.
fn is_header(cells: [Text], layout: Layout) -> Bool {
  var titles = 0
  for cell in cells {
    if layout.find(cell) is not none or timestamp.is_date_or_time(cell) { return false }

    // A later title may have a digit, as in "Fee for 1 hour".
    if titles < 3 and cell.bytes.any(byte => byte.is_digit()) { return false }
    if not cell.is_empty() { titles += 1 }
  }

  true
}

fn read_span(start_text: Str, end_text: Str, kind: Kind) -> Span? {
  start = timestamp.read_start(start_text)
  if end_text.is_empty() {
    if kind == :repair { return Span { from: start.rounded_down(), to: never_mended } }
    fail Unreadable { reason: "This session has no end." }
  }

  minutes_taken(start, timestamp.read_end(end_text, start), kind)
}

fn minutes_taken(start: Timestamp, end: Timestamp, kind: Kind) -> Span? {
  // A seat never looks free in a minute when it was used or broken, even for an instant.
  claim every moment: (Int, F64) {
    if succeeds and moment.1 >= 0.0 and start.moment() <= moment < end.moment() {
      result is some(span) and span.from <= moment.0 < span.to
    }
  }

  claim if kind == :repair and start.moment() < end.moment() { succeeds }
  claim if kind == :repair and start.moment() == end.moment() { fails }

  // This could mean no time or a whole day. It's fine in a session, since people do log in and
  // straight out.
  if kind == :repair and start.is_same_moment(end) {
    fail Unreadable { reason: "This repair ends as it starts. Give it a later end, with its date." }
  }

  // An end that's seconds before its start can round to the same minute, and no repair may vanish.
  (from, to) = (start.rounded_down(), end.rounded_up())
  if to < from or (kind == :repair and to == from) {
    fail Unreadable { reason: "This {kind.name} ends before it starts." }
  }

  if kind == :session and to - from > week {
    fail Unreadable { reason: "This session lasts over a week, so a date may be mistyped." }
  }

  Span.between(from, to)
}

// Reads pasted sessions or repairs. Each line has a seat, a start and an end.
import csv
import ./calendar { week }
import ./layout { Layout }
import ./problem { Problem, Unreadable }
import ./span { Span }
import ./timestamp

// A repair with no end lasts until this minute, which is after any date that can be read.
const never_mended = 1_000_000_000

pub type Kind = session | repair
pub data Entry { line: Int, seat: Size, span: Span }

pub fn read_entries(text: Str, kind: Kind, layout: Layout) -> (List<Entry>, List<Problem>) {
  separator = csv.guess_separator(text)
  var entries = List<Entry>(), problems = List<Problem>()
  for index, line in text.lines() {
    entry = read_entry(cells_of(line, separator), index + 1, kind, layout) catch e {
      problems.push(Problem { line: index + 1, reason: e.reason })
      continue
    }

    if entry is some(found) { entries.push(found) }
  }

  (entries, problems)
}

// Each line is split by itself, so that a stray quote spoils only that line.
fn cells_of(line: Str, separator: csv.Separator) -> List<Text> {
  rows = csv.rows(line, separator) catch _ {
    fail Unreadable { reason: "This line has a stray quote or line break." }
  }

  join_dates_to_times(rows.flat_map(row => row.map(cell => Text(cell.trim()))))
}

// Some programs give a date and its time a column each, which would read as a start and an end.
fn join_dates_to_times(take cells: List<Text>) -> List<Text> {
  for i in reverse 2..cells.size {
    if timestamp.is_date_then_time(cells[i - 1], cells[i]) {
      clock = cells.remove(i)
      cells[i - 1].add(" {clock}")
    }
  }

  cells
}

// Returns none for a line that takes up no seat: a blank, a header, or one that ends as it starts.
fn read_entry(cells: [Text], line: Int, kind: Kind, layout: Layout) -> Entry? {
  // A repair is counted or refused if there's so much as a digit in its seat, its start or its end.
  claim if kind == :repair and succeeds and result is none {
    every i in 0..min(cells.size, 3) { not cells[i].bytes.any(byte => byte.is_digit()) }
  }

  if cells.all(cell => cell.is_empty()) { return none }
  [name, start, ..] = cells else fail Unreadable {
    reason: "This needs a seat, a start and an end, with commas or tabs between them.",
  }

  end = cells.get(2) else ""
  seat = layout.find(name) else {
    if is_header([name, start, end]) { return none }
    fail Unreadable { reason: "Seat “{name}” isn't in any row." }
  }

  from = timestamp.read_start(start)
  Entry { line, seat, span: try Span.between(from, read_end(end, from, kind)) }
}

// Several months may be pasted one after another, so a header can be on any line.
fn is_header(cells: [Text]) -> Bool {
  not cells.any(cell => cell.bytes.any(byte => byte.is_digit()))
}

fn read_end(text: Str, start: Int, kind: Kind) -> Int {
  if text.is_empty() {
    if kind == :repair { return never_mended }
    fail Unreadable { reason: "This session has no end." }
  }

  end = timestamp.read_end(text, start)
  if end < start {
    fail Unreadable { reason: "This {kind.name} ends before it starts." }
  }

  if kind == :session and end - start > week {
    fail Unreadable { reason: "This session lasts over a week, so a date may be mistyped." }
  }

  end
}

// Reads pasted sessions or repairs. Each line has a seat, a start and an end. What's here is
// proved, from the point where columns.stet has split a line and timestamp.stet has read its times.
import csv
import unicode
import ./calendar { week }
import ./columns { cells_of, has_a_digit }
import ./layout { Layout }
import ./line_endings { with_plain_endings }
import ./problem { Problem, Unreadable }
import ./span { Span }
import ./timestamp { Timestamp }
import ./written {
  are_as_written, are_sound_cells, are_sound_times, are_timed_cells, cells_cover, has_both_times,
  is_listed, is_skippable, is_sound_line, is_timed_line, lasts_no_time, line_covers,
  may_go_unmentioned, no_line_vanishes, takes_a_seat, touches,
}

// A repair with no end lasts until this minute, which is after any date that can be read.
pub const never_mended = 1_000_000_000

pub type Kind = session | repair
pub data Entry { line: Int, seat: Size, span: Span }

pub spec fn spans_at(entries: [Entry], seat: Int) -> [Span] {
  claim every minute: Int {
    (any span in result { span.from <= minute < span.to })
      == (any entry in entries { entry.takes(seat, minute) })
  }

  entries.filter(entry => entry.seat == seat).map(entry => entry.span)
}

spec fn Entry.takes(self, seat: Int, minute: Int) -> Bool {
  @seat == seat and @span.from <= minute < @span.to
}

pub fn read_entries(text: Str, kind: Kind, layout: Layout) -> (List<Entry>, List<Problem>) {
  claim every i, seat in layout.seats {
    are_as_written(spans_at(result.0, i), seat.name, text, result.1)
  }

  claim no_line_vanishes(text, kind, layout, result.1)

  // Every session that counts comes from a line with a time at both ends.
  claim if kind == :session {
    plain_text = with_plain_endings(text)
    every entry in result.0 {
      plain_text.lines().get(entry.line - 1) is some(line)
        and is_timed_line(line, csv.guess_separator(plain_text))
    }
  }

  // A line that has a known seat and sound times is never refused.
  claim every index, line in with_plain_endings(text).lines() {
    if is_listed(result.1, index + 1) {
      not is_sound_line(line, csv.guess_separator(with_plain_endings(text)), kind, layout)
    }
  }

  plain = with_plain_endings(text)
  separator = csv.guess_separator(plain)
  lines = plain.lines()
  var entries = List<Entry>(), problems = List<Problem>()
  for index, line in lines {
    invariant every problem in problems {
      1 <= problem.line <= index
        and not is_sound_line(lines[problem.line - 1], separator, kind, layout)
    }

    invariant every entry in entries {
      1 <= entry.line <= index
        and not is_listed(problems, entry.line)
        and is_read_as(lines[entry.line - 1], separator, layout, entry)
        and if kind == :session { is_timed_line(lines[entry.line - 1], separator) }
    }

    invariant every done in 0..index {
      is_listed(problems, done + 1)
        or is_read_as(lines[done], separator, layout, none)
        or any entry in entries { entry.line == done + 1 }
    }

    invariant every done in 0..index {
      is_listed(problems, done + 1)
        or takes_a_seat(lines[done], separator, layout)
        or is_skippable(lines[done], separator, kind, layout)
    }

    entry = read_line(line, separator, index + 1, kind, layout) catch e {
      problems.push(Problem { line: index + 1, reason: e.reason })
      continue
    }

    if entry is some(found) { entries.push(found) }
  }

  (entries, problems)
}

// Whether an entry, or the lack of one, takes up just the seat and the minutes that a line covers.
spec fn is_read_as(line: Str, separator: csv.Separator, layout: Layout, found: Entry?) -> Bool {
  opaque
  every i, seat in layout.seats {
    every minute: Int {
      line_covers(line, separator, seat.name, minute)
        == (found is some(entry) and entry.takes(i, minute))
    }
  }
}

fn read_line(
  line: Str,
  separator: csv.Separator,
  number: Int,
  kind: Kind,
  layout: Layout,
) -> Entry? {
  claim if succeeds { is_read_as(line, separator, layout, result) }
  claim if succeeds and result is some(entry) {
    entry.line == number and takes_a_seat(line, separator, layout)
  }

  claim if succeeds and result is not none and kind == :session { is_timed_line(line, separator) }
  claim if succeeds and result is none { is_skippable(line, separator, kind, layout) }
  claim if is_sound_line(line, separator, kind, layout) { succeeds }

  found = read_entry(cells_of(line, separator), number, kind, layout)

  // An entry takes up its first minute at least.
  prove if found is some(entry) {
    line_covers(line, separator, layout.seats[entry.seat].name, entry.span.from)
  }

  found
}

// Returns none for a line that takes up no seat: a blank, a header, or a session of no length.
fn read_entry(cells: [Text], line: Int, kind: Kind, layout: Layout) -> Entry? {
  // A repair is counted or refused if there's so much as a digit in its seat, its start or its end.
  claim if kind == :repair and succeeds and result is none {
    every i in 0..min(cells.size, 3) { not cells[i].chars.any(char => unicode.is_digit(char)) }
  }

  claim if succeeds and result is none { may_go_unmentioned(cells, kind, layout) }
  claim if succeeds and result is not none and kind == :session { are_timed_cells(cells) }
  claim if are_sound_cells(cells, kind, layout) { succeeds }
  claim if succeeds and result is some(entry) {
    entry.line == line and entry.seat < layout.seats.size
  }

  claim every i, seat in layout.seats {
    every minute: Int {
      if succeeds {
        cells_cover(cells, seat.name, minute) == (result is some(entry) and entry.takes(i, minute))
      }
    }
  }

  if cells.all(cell => cell.is_empty()) { return none }
  [name, start, ..] = cells else fail Unreadable {
    reason: "This needs a seat, a start and an end, with commas or tabs between them.",
  }

  end = cells.get(2) else ""
  seat = layout.find(name) else {
    if is_header(cells, layout) { return none }
    if name.is_empty() {
      fail Unreadable { reason: "This line's first column should have its seat." }
    }

    fail Unreadable { reason: "Seat “{name}” isn't in any row." }
  }

  Entry { line, seat, span: try read_span(start, end, kind) }
}

// Several months may be pasted one after another, so a header can be on any line.
fn is_header(cells: [Text], layout: Layout) -> Bool {
  var titles = 0
  for cell in cells {
    if layout.find(cell) is not none or timestamp.is_date_or_time(cell) { return false }

    // A later title may have a digit, as in "Fee for 1 hour".
    if titles < 3 and has_a_digit(cell) { return false }
    if not cell.is_empty() { titles += 1 }
  }

  true
}

fn read_span(start_text: Str, end_text: Str, kind: Kind) -> Span? {
  claim every minute: Int {
    if succeeds {
      touches(start_text, end_text, minute)
        == (result is some(span) and span.from <= minute < span.to)
    }
  }

  claim if succeeds and result is none {
    kind == :session and not end_text.is_empty() and lasts_no_time(start_text, end_text)
  }

  claim if succeeds and kind == :session {
    not end_text.is_empty() and has_both_times(start_text, end_text)
  }

  claim if are_sound_times(start_text, end_text, kind) { succeeds }

  start = timestamp.read_start(start_text)
  if end_text.is_empty() {
    if kind == :repair { return Span { from: start.rounded_down(), to: never_mended } }
    fail Unreadable { reason: "This session has no end." }
  }

  end = timestamp.read_end(end_text, start)
  if kind == :session and (start.is_date_alone or end.is_date_alone) {
    date = if start.is_date_alone { start_text } else { end_text }
    fail Unreadable { reason: "“{date}” is a date alone, and a session needs a time at both ends." }
  }

  minutes_taken(start, end, kind)
}

fn minutes_taken(start: Timestamp, end: Timestamp, kind: Kind) -> Span? {
  // A seat never looks free in a minute when it was used or broken, even for an instant.
  claim every moment: (Int, F64) {
    if succeeds and moment.1 >= 0.0 and start.moment() <= moment < end.moment() {
      result is some(span) and span.from <= moment.0 < span.to
    }
  }

  claim if kind == :repair and start.moment() < end.moment() { succeeds }
  claim if kind == :repair and start.moment() == end.moment() { fails }

  // This could mean no time or a whole day. It's fine in a session, since people do log in and
  // straight out.
  if kind == :repair and start.is_same_moment(end) {
    fail Unreadable { reason: "This repair ends as it starts. Give it a later end, with its date." }
  }

  // An end that's seconds before its start can round to the same minute, and no repair may vanish.
  (from, to) = (start.rounded_down(), end.rounded_up())
  if to < from or (kind == :repair and to == from) {
    fail Unreadable { reason: "This {kind.name} ends before it starts." }
  }

  if kind == :session and to - from > week {
    fail Unreadable { reason: "This session lasts over a week, so a date may be mistyped." }
  }

  Span.between(from, to)
}

// What the pasted sessions and repairs say, line by line. The reader's claims are in these terms.
// They share its line endings, its splitting into columns and its reading of a time, which are only
// tested.
import csv
import unicode
import ./columns { cells_of }
import ./entries { Kind, never_mended }
import ./layout { Layout }
import ./line_endings { with_plain_endings }
import ./names { is_same_name }
import ./problem { Problem }
import ./span { Span }
import ./timestamp { Column }

// Whether a minute is touched by the time from this start to this end. A blank end never comes.
pub spec fn touches(start_text: Str, end_text: Str, minute: Int) -> Bool {
  opaque
  if timestamp.read_start(start_text) returns start and start.moment().0 <= minute {
    if end_text.is_empty() { return minute < never_mended }
    if timestamp.read_end(end_text, start) returns end { return (minute, 0.0) < end.moment() }
  }

  false
}

pub spec fn cells_cover(cells: [Text], name: Str, minute: Int) -> Bool {
  cells.size >= 2
    and is_same_name(cells[0], name)
    and touches(cells[1], cells.get(2) else "", minute)
}

// Whether a line says that the seat with this name was taken in this minute.
pub spec fn line_covers(line: Str, separator: csv.Separator, name: Str, minute: Int) -> Bool {
  opaque
  if cells_of(line, separator) returns cells { return cells_cover(cells, name, minute) }
  false
}

pub spec fn is_listed(problems: [Problem], line: Int) -> Bool {
  any problem in problems { problem.line == line }
}

// Whether some spans have just the minutes that a text's accepted lines give to this seat.
pub spec fn are_as_written(spans: [Span], name: Str, text: Str, problems: [Problem]) -> Bool {
  opaque
  plain = with_plain_endings(text)
  every minute: Int {
    (any span in spans { span.from <= minute < span.to }) == (any index, line in plain.lines() {
      not is_listed(problems, index + 1)
        and line_covers(line, csv.guess_separator(plain), name, minute)
    })
  }
}

// No column has a seat, a date or a time, and the first three that aren't blank have no digit.
spec fn is_blank_or_a_header(cells: [Text], layout: Layout) -> Bool {
  every i, cell in cells {
    cell.is_empty()
      or (layout.find(cell) is none
        and not timestamp.is_date_or_time(cell)
        and (cells[..i].count(it => not it.is_empty()) >= 3
          or not cell.chars.any(char => unicode.is_digit(char))))
  }
}

// Whether both times can be read, and the end is the start, or so little before it that rounding
// brings them together. An end that's further back is a mistake, which has to be listed.
pub spec fn lasts_no_time(start_text: Str, end_text: Str) -> Bool {
  opaque
  if timestamp.read_start(start_text) returns start
      and timestamp.read_end(end_text, start) returns end {
    return (start.moment().0 - 1, 0.0) < end.moment() and end.moment() <= start.moment()
  }

  false
}

pub spec fn may_go_unmentioned(cells: [Text], kind: Kind, layout: Layout) -> Bool {
  is_blank_or_a_header(cells, layout)
    or (kind == :session and cells.size >= 3 and lasts_no_time(cells[1], cells[2]))
}

pub spec fn is_skippable(line: Str, separator: csv.Separator, kind: Kind, layout: Layout) -> Bool {
  opaque
  if cells_of(line, separator) returns cells { return may_go_unmentioned(cells, kind, layout) }
  false
}

pub spec fn takes_a_seat(line: Str, separator: csv.Separator, layout: Layout) -> Bool {
  opaque
  any seat in layout.seats {
    any minute: Int { line_covers(line, separator, seat.name, minute) }
  }
}

// Every line is listed, or takes up a seat, or is a blank, a header or a session of no length.
pub spec fn no_line_vanishes(text: Str, kind: Kind, layout: Layout, problems: [Problem]) -> Bool {
  opaque
  plain = with_plain_endings(text)
  every index, line in plain.lines() {
    is_listed(problems, index + 1)
      or takes_a_seat(line, csv.guess_separator(plain), layout)
      or is_skippable(line, csv.guess_separator(plain), kind, layout)
  }
}

// Whether neither end is a date alone, which could only stand for a midnight that isn't written.
pub spec fn has_both_times(start_text: Str, end_text: Str) -> Bool {
  opaque
  Column.of(start_text) != :date and Column.of(end_text) != :date
}

pub spec fn are_timed_cells(cells: [Text]) -> Bool {
  cells.size >= 3 and not cells[2].is_empty() and has_both_times(cells[1], cells[2])
}

pub spec fn is_timed_line(line: Str, separator: csv.Separator) -> Bool {
  opaque
  if cells_of(line, separator) returns cells { return are_timed_cells(cells) }
  false
}

// Whether these are times that must be accepted: a repair that's open or ends after it starts, or
// a session that does so within a week, and has both its times.
pub spec fn are_sound_times(start_text: Str, end_text: Str, kind: Kind) -> Bool {
  opaque
  if timestamp.read_start(start_text) returns start {
    if end_text.is_empty() { return kind == :repair }
    if timestamp.read_end(end_text, start) returns end {
      return start.moment() < end.moment()
        and (kind == :repair
          or (has_both_times(start_text, end_text)
            and end.moment().0 - start.moment().0 < 7 * 24 * 60))
    }
  }

  false
}

pub spec fn are_sound_cells(cells: [Text], kind: Kind, layout: Layout) -> Bool {
  cells.size >= 2
    and layout.find(cells[0]) is not none
    and are_sound_times(cells[1], cells.get(2) else "", kind)
}

pub spec fn is_sound_line(line: Str, separator: csv.Separator, kind: Kind, layout: Layout) -> Bool {
  opaque
  if cells_of(line, separator) returns cells { return are_sound_cells(cells, kind, layout) }
  false
}

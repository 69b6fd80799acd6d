// What the pasted sessions and repairs say, line by line. The reader's claims are in these terms.
// They share its splitting into columns and its reading of a time, which are only tested.
import csv
import ./entries { cells_of, never_mended }
import ./layout { Layout, is_same_name }
import ./problem { Problem }
import ./span { Span }
import ./timestamp

// Whether a minute is touched by the time from this start to this end. A blank end never comes.
pub spec fn touches(start_text: Str, end_text: Str, minute: Int) -> Bool {
  opaque
  if timestamp.read_start(start_text) returns start and start.moment().0 <= minute {
    if end_text.is_empty() { return minute < never_mended }
    if timestamp.read_end(end_text, start) returns end { return (minute, 0.0) < end.moment() }
  }

  false
}

pub spec fn cells_cover(cells: [Text], name: Str, minute: Int) -> Bool {
  cells.size >= 2
    and is_same_name(cells[0], name)
    and touches(cells[1], cells.get(2) else "", minute)
}

// Whether a line says that the seat with this name was taken in this minute.
pub spec fn line_covers(line: Str, separator: csv.Separator, name: Str, minute: Int) -> Bool {
  opaque
  if cells_of(line, separator) returns cells { return cells_cover(cells, name, minute) }
  false
}

pub spec fn is_listed(problems: [Problem], line: Int) -> Bool {
  any problem in problems { problem.line == line }
}

// Whether some spans have just the minutes that a text's accepted lines give to this seat.
pub spec fn are_as_written(spans: [Span], name: Str, text: Str, problems: [Problem]) -> Bool {
  opaque
  every minute: Int {
    (any span in spans { span.from <= minute < span.to }) == (any index, line in text.lines() {
      not is_listed(problems, index + 1)
        and line_covers(line, csv.guess_separator(text), name, minute)
    })
  }
}

// No column has a seat, a date or a time, and the first three that aren't blank have no digit.
pub spec fn has_no_record(cells: [Text], layout: Layout) -> Bool {
  every i, cell in cells {
    cell.is_empty()
      or (layout.find(cell) is none
        and not timestamp.is_date_or_time(cell)
        and (cells[..i].count(it => not it.is_empty()) >= 3
          or not cell.bytes.any(byte => byte.is_digit())))
  }
}

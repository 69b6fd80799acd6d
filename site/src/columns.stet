// Splits a line of sessions or repairs into its columns. This is only tested: the claims in
// entries.stet take its word for what a line holds.
import csv
import unicode
import ./problem { Unreadable }
import ./timestamp { Column }

// Each line is split by itself, so that a stray quote spoils only that line.
pub fn cells_of(line: Str, separator: csv.Separator) -> List<Text> {
  rows = csv.rows(line, separator) catch _ {
    fail Unreadable { reason: "This line has a stray quote or line break." }
  }

  cells = rows.flat_map(row => row.map(cell => Text(cell.trim())))

  // Most lines have no date by itself, and reading their times twice would be slow.
  if cells.all(cell => cell.has(':') or Column.of(cell) != :date) { return cells }

  columns = cells.map(cell => Column.of(cell))
  refuse_two_readings(columns)
  refuse_a_mistyped_end(cells, columns)
  join_dates_to_times(cells, columns)
}

fn refuse_two_readings(columns: [Column]) {
  // A line that stops early reads as one whose other columns are blank.
  after_seat = List.filled_by(4, i => columns.get(i + 1) else Column.blank)
  if has_two_readings(after_seat[0], after_seat[1], after_seat[2], after_seat[3]) {
    fail Unreadable {
      reason: "These columns could be read in two ways. Put the start's date and time in one, and the end in the next.",
    }
  }
}

// These are the four columns after the seat.
table has_two_readings(first: Column, second: Column, third: Column, fourth: Column) -> Bool {
  // The time may be the start's, or the end.
  :date | :clock | :blank | _      => true
  // The blank may be the start's time, or the end.
  :date | :blank | :date  | _      => true
  :date | :blank | :blank | :clock => true
  // The first time may be the start's, or the end's.
  :date | :date  | :clock | :clock => true
  _     | _      | _      | _      => false
}

// Where the start's time has a column, the end's does too, so a number there isn't a remark.
fn refuse_a_mistyped_end(cells: [Text], columns: [Column]) {
  if columns is [_, :date, :clock, :date, :date | :other, ..] and has_a_digit(cells[4]) {
    fail Unreadable {
      reason: "“{cells[4]}” follows the end's date, but isn't a time such as 18:30.",
    }
  }
}

// Some programs give a date and its time a column each, which would read as a start and an end.
fn join_dates_to_times(take cells: List<Text>, columns: [Column]) -> List<Text> {
  for i in reverse 2..cells.size {
    if columns[i - 1] == :date and columns[i] == :clock {
      clock = cells.remove(i)
      cells[i - 1].add(" {clock}")
    }
  }

  cells
}

pub fn has_a_digit(cell: Str) -> Bool { cell.chars.any(char => unicode.is_digit(char)) }

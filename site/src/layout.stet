// Reads the list of rows, in which a line such as "A: 1-6 | 7-12" is a row with one aisle.
import unicode
import ./banks { adds_a_bank, are_in_bank_order, banks_of }
import ./line_endings { with_plain_endings }
import ./names { is_same_name, known_key, name_key }
import ./problem { Problem, Unreadable }
import ./ranges { max_seats, seat_names, too_many_seats }
import ./seat { Seat }

// Each bank lists its seats by their positions among all the lounge's seats.
pub data Row { name: Text, banks: List<List<Size>> }

pub type Layout {
  pub readonly rows: List<Row> = [],
  pub readonly seats: List<Seat> = [],
  pub readonly problems: List<Problem> = [],
  positions: Map<Text, Size> = Map(),
}
  claim are_in_bank_order(@seats)
  claim every seat in @seats { seat.sessions.is_empty() and seat.repairs.is_empty() }
  claim every i, seat in @seats {
    known_key(seat.name) is some(key) and @positions.get(key) == i
  }
  claim every key, i in @positions { i < @seats.size and known_key(@seats[i].name) == key }

// The seats' names as the owner wrote them, with a new bank at each aisle and on each line.
pub spec fn written_banks(text: Str) -> [List<Text>] {
  banks_in_rows(with_plain_marks(text).lines())
}

spec fn banks_in_rows(lines: [Str]) -> [List<Text>] {
  lines.filter(line => not is_blank(line)).flat_map(line => banks_in_parts(between_bars(line)))
}

// A row may start with its name and a colon, but a name never reaches across a bar.
spec fn between_bars(line: [u8]) -> List<List<u8>> {
  (before, after) = line.cut(':')
  with_aisles(if before.has('|') { line } else { after else before }).parts('|')
}

// The row as it would be with a bar for each empty cell.
spec fn with_aisles(row: [u8]) -> [u8] {
  range_list(0, row.size).map(at => if ends_an_empty_cell(row, at) { u8('|') } else { row[at] })
}

// An empty cell is two tabs, or two commas, with at most spaces between them.
spec fn ends_an_empty_cell(row: [u8], at: Int) -> Bool {
  0 <= at < row.size and row[at] is '\t' | ',' and any start in 0..at {
    row[start] == row[at] and every i in start + 1..at { row[i] == ' ' }
  }
}

spec fn banks_in_parts(parts: [List<u8>]) -> [List<Text>] {
  parts.flat_map(part => bank_if_any(part))
}

spec fn bank_if_any(part: [u8]) -> [List<Text>] {
  is_text = part.size <= Size.max_items() and is_utf8(part)
  if is_text and seat_names(part) returns names and names.size > 0 { return [names] }
  []
}

pub fn Layout.read(text: Str) -> Layout {
  // Unless a row is refused, the seats and their banks are just those that were written, in order.
  claim if result.problems.is_empty() { banks_of(result.seats) == written_banks(text) }

  plain = with_plain_marks(text)
  lines = plain.lines()
  var layout = Layout {}
  for index, line in lines {
    invariant if layout.problems.is_empty() {
      banks_of(layout.seats) == banks_in_rows(lines[..index])
    }

    if is_blank(line) { continue }
    layout.add_row(line) catch e {
      layout.problems.push(Problem { line: index + 1, reason: e.reason })
    }
  }

  layout
}

// A Korean keyboard has other bars. A run would cross any of these that was missed.
fn with_plain_marks(text: Str) -> Text {
  var plain = with_plain_endings(text)
  for bar in ["｜", "│", "ㅣ"] { plain = plain.replace(bar, "|") }
  with_plain_spaces(plain)
}

// A cell that holds only a wide or a no-break space is still empty.
fn with_plain_spaces(text: Str) -> Text {
  var plain = ""
  for char in text.chars {
    plain.push_char(if char.is_space() and char is not '\t' | '\n' { ' ' } else { char })
  }

  plain
}

fn with_bars_for_empty_cells(row: Str) -> Text {
  claim result.bytes == with_aisles(row)

  // `last` is where the latest byte that isn't a space was.
  var marked = List<u8>(), last = -1
  for at, byte in row.bytes {
    invariant marked == with_aisles(row)[..at]
    invariant -1 <= last < at and (last < 0 or row[last] != ' ')
    invariant every i in last + 1..at { row[i] == ' ' }

    is_empty_cell = byte is '\t' | ',' and last >= 0 and row[last] == byte
    marked.push(if is_empty_cell { '|' } else { byte })
    if byte != ' ' { last = at }
  }

  marked.utf8() else panic("one ASCII character replaced another")
}

fn is_blank(line: Str) -> Bool { unicode.trim(line).is_empty() }

// A name finds its own seat, and no two seats answer to the same name.
pub fn Layout.find(self, name: Str) -> Size? {
  claim if result is some(i) { i < @seats.size }
  claim every i, seat in @seats { (result == i) == is_same_name(name, seat.name) }

  @positions.get(name_key(name))
}

fn Layout.add_row(edit self, line: Str) {
  claim @problems == old @problems
  claim if succeeds {
    banks_of(@seats) == banks_of(old @seats) + banks_in_parts(between_bars(line))
  }

  (before, after) = line.cut(':')
  if after is not none and before.has('|') {
    fail Unreadable {
      reason: "This row has a bar before its colon, and all before a colon is the row's name. Put the name first, or start a new line.",
    }
  }

  var row = Row { name: if after is none { "" } else { row_name(before) }, banks: [] }
  barred = with_bars_for_empty_cells(after else before)
  for at, part in barred.split('|').list() {
    invariant banks_of(@seats) == banks_of(old @seats) + banks_in_parts(between_bars(line)[..at])

    names = seat_names(part)
    if not names.is_empty() { row.banks.push(@add_bank(names)) }
  }

  if row.banks.is_empty() { fail Unreadable { reason: "This row has no seats." } }
  if row.name.is_empty() { row.name = "Row {@rows.size + 1}" }
  @rows.push(row)
}

const cell_marks = ascii_set(" \t,")

// The empty cells at a row's start aren't part of its name.
fn row_name(label: Str) -> Str { unicode.trim(label[label.bytes.skip(0, cell_marks)..]) }

fn Layout.add_bank(edit self, names: [Text]) -> List<Size> {
  claim @problems == old @problems
  claim if succeeds and names.size > 0 { banks_of(@seats) == banks_of(old @seats) + [names] }

  spec earlier = @seats
  bank = if @seats.last() is some(previous) { previous.bank + 1 } else { 0 }
  var added = List<Size>()
  for name in names {
    if @find(name) is not none { fail Unreadable { reason: "Seat {name} is listed twice." } }
    if @seats.size == max_seats { fail too_many_seats() }
    @positions[name_key(name)] = @seats.size
    added.push(@seats.size)
    @seats.push(Seat { name, bank })
  }

  proof if names.size > 0 { adds_a_bank(earlier, names.map(name => Seat { name, bank })) }
  added
}

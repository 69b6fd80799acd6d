// Reads the list of rows, in which a line such as "A: 1-6 | 7-12" is a row with one aisle.
import unicode
import ./problem { Problem, Unreadable }
import ./seat { Seat }

// The largest lounges have a few hundred seats, so more than this is a mistyped range.
pub const max_seats = 1000

// Each bank lists its seats by their positions among all the lounge's seats.
pub data Row { name: Text, banks: List<List<Size>> }

// In halves of a desk, which is how wide an aisle is drawn.
pub fn Row.width(self) -> Int { @banks.sum(bank => 2 * bank.size + 1) - 1 }

pub type Layout {
  pub readonly rows: List<Row> = [],
  pub readonly seats: List<Seat> = [],
  pub readonly problems: List<Problem> = [],
  positions: Map<Text, Size> = Map(),
}

pub fn Layout.read(text: Str) -> Layout { read_rows(with_plain_marks(text).lines()) }

// A Korean keyboard has other bars, and an old Mac's file ends its lines with a return. A run would
// cross any of these that was missed.
fn with_plain_marks(text: Str) -> Text {
  var plain = text.replace("\r\n", "\n").replace("\r", "\n")
  for bar in ["｜", "│", "ㅣ"] { plain = plain.replace(bar, "|") }
  plain
}

fn read_rows(lines: [Str]) -> Layout {
  var layout = Layout {}
  for index, line in lines {
    if unicode.trim(line).is_empty() { continue }
    layout.add_row(line) catch e {
      layout.problems.push(Problem { line: index + 1, reason: e.reason })
    }
  }

  layout
}

pub fn Layout.find(self, name: Str) -> Size? { @positions.get(name_key(name)) }

fn Layout.add_row(edit self, line: Str) {
  (before, after) = line.cut(':')
  var row = Row { name: if after is none { "" } else { unicode.trim(before) }, banks: [] }
  for part in (after else before).split('|') {
    names = seat_names(part)
    if not names.is_empty() { row.banks.push(@add_bank(names)) }
  }

  if row.banks.is_empty() { fail Unreadable { reason: "This row has no seats." } }
  if row.name.is_empty() { row.name = "Row {@rows.size + 1}" }
  @rows.push(row)
}

fn Layout.add_bank(edit self, names: [Text]) -> List<Size> {
  bank = if @seats.last() is some(previous) { previous.bank + 1 } else { 0 }
  var added = List<Size>()
  for name in names {
    if @find(name) is not none { fail Unreadable { reason: "Seat {name} is listed twice." } }
    if @seats.size == max_seats { fail too_many_seats() }
    @positions[name_key(name)] = @seats.size
    added.push(@seats.size)
    @seats.push(Seat { name, bank })
  }

  added
}

fn too_many_seats() -> Unreadable {
  Unreadable { reason: "That's more than {max_seats.with_commas()} seats." }
}

fn seat_names(bank: Str) -> List<Text> {
  // Korean writes a range with a tilde, and a word processor turns a hyphen into a dash.
  spaced = bank.replace("~", "-").replace("–", "-").replace(",", " ").words().list().join(" ")
  joined = spaced.replace(" -", "-").replace("- ", "-")
  var names = List<Text>()
  for word in joined.words() { names.append(expand(word)) }
  names
}

// A name may have hyphens of its own, as PC-01 does, so a range is split at one that follows a
// number.
fn expand(word: Str) -> List<Text> {
  for at, byte in word.bytes {
    if byte == '-' and Numbered.read(word[..at]) is some(first) {
      last = Numbered.read(word[at + 1..]) else fail not_a_range(word)
      if not (last.prefix.is_empty() or last.prefix.equals_no_case_ascii(first.prefix)) {
        fail not_a_range(word)
      }

      return first.through(last)
    }
  }

  [word]
}

fn not_a_range(word: Str) -> Unreadable {
  Unreadable { reason: "“{word}” isn't a range such as 1-6 or A1-A6." }
}

// A name that ends in a number, such as PC07.
type Numbered { prefix: Str, number: u32, digits: Size }

fn Numbered.read(name: Str) -> Numbered? {
  start = (name.bytes.find_last_where(byte => not byte.is_digit()) else -1) + 1
  number = try u32.of(try name[start..].parse_digits(10))
  Numbered { prefix: name[..start], number, digits: name.size - start }
}

fn Numbered.through(self, last: Numbered) -> List<Text> {
  distance = Int(last.number) - Int(@number)
  if distance.abs() >= max_seats { fail too_many_seats() }
  step = if distance < 0 { -1 } else { 1 }
  digits = min(@digits, last.digits)
  List.filled_by(distance.abs() + 1, i => "{@prefix}{(Int(@number) + i * step).zero_pad(digits)}")
}

// A desk has room for about three characters, so "PC-014" is labeled by its number.
pub fn short_name(name: Str) -> Text {
  if name.char_count() > 3 and Numbered.read(name) is some(parts) { "{parts.number}" } else { name }
}

// Spreadsheets drop leading zeros, so "pc 07" and "PC7" are the same seat.
fn name_key(name: Str) -> Text {
  lower = unicode.lower(unicode.trim(name)).replace(" ", "")
  if Numbered.read(lower) is some(parts) { "{parts.prefix}{parts.number}" } else { lower }
}

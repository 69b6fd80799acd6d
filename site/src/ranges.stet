// Reads the seats between two aisles, such as "1-6" or "A1, A2, VIP". This is only tested: the
// claims in layout.stet take its word for which seats those are.
import unicode
import ./names { Numbered }
import ./problem { Unreadable }

// The largest lounges have a few hundred seats, so more than this is a mistyped range.
pub const max_seats = 1000

pub fn too_many_seats() -> Unreadable {
  Unreadable { reason: "That's more than {max_seats.with_commas()} seats." }
}

pub fn seat_names(bank: Str) -> List<Text> {
  // Korean writes a range with a tilde, and a word processor turns a hyphen into a dash.
  plain = bank.replace("~", "-").replace("–", "-").replace("\t", ",")
  cells = plain.split(',').list().map(cell => unicode.words(cell).join(" ")).filter(it => it != "")
  for i in 1..cells.size {
    if cells[i - 1].ends_with("-") or cells[i].starts_with("-") {
      fail Unreadable {
        reason: "A dash or a tilde can't reach across a comma or a tab. Put a range in one cell, and mark an aisle with | or an empty cell.",
      }
    }
  }

  var names = List<Text>()
  for cell in cells {
    joined = cell.replace(" -", "-").replace("- ", "-")
    for word in joined.words() { names.append(expand(word)) }
  }

  names
}

// A name may have hyphens of its own, as PC-01 does, so a range is split at one that follows a
// number.
fn expand(word: Str) -> List<Text> {
  for at, byte in word.bytes {
    if byte == '-' and Numbered.read(word[..at]) is some(first) {
      last = Numbered.read(word[at + 1..]) else fail not_a_range(word)
      if not (last.prefix.is_empty() or last.prefix.equals_no_case_ascii(first.prefix)) {
        fail not_a_range(word)
      }

      return names_between(first, last)
    }
  }

  [word]
}

fn not_a_range(word: Str) -> Unreadable {
  Unreadable { reason: "“{word}” isn't a range such as 1-6 or A1-A6." }
}

fn names_between(first: Numbered, last: Numbered) -> List<Text> {
  distance = Int(last.number) - Int(first.number)
  if distance.abs() >= max_seats { fail too_many_seats() }
  step = if distance < 0 { -1 } else { 1 }
  digits = min(first.digits, last.digits)
  List.filled_by(
    distance.abs() + 1,
    i => "{first.prefix}{(Int(first.number) + i * step).zero_pad(digits)}",
  )
}

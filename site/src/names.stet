// Which spellings are the same seat's name.
import unicode

// Whether two names are one seat's, apart from their case, spaces and leading zeros.
pub spec fn is_same_name(a: Str, b: Str) -> Bool { known_key(a) == known_key(b) }

// Spreadsheets drop leading zeros, so "pc 07" and "PC7" are the same seat.
pub fn name_key(name: Str) -> Text {
  lower = unicode.lower(unicode.trim(name)).replace(" ", "")
  if Numbered.read(lower) is some(parts) { "{parts.prefix}{parts.number}" } else { lower }
}

// To a proof this is none if the call doesn't return, which lets a type's claim use it.
pub fn known_key(name: Str) -> Text? { name_key(name) }

// A name that ends in a number, such as PC07.
pub data Numbered { prefix: Str, number: u32, digits: Size }

pub fn Numbered.read(name: Str) -> Numbered? {
  start = (name.bytes.find_last_where(byte => not byte.is_digit()) else -1) + 1
  number = try u32.of(try name[start..].parse_digits(10))
  Numbered { prefix: name[..start], number, digits: name.size - start }
}

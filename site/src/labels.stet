// What a seat is called where the screen has no room for its whole name.
import ./names { Numbered }
import ./seat { Seat }

// A desk has room for about three characters, so "PC-014" is labeled by its number.
pub fn short_name(name: Str) -> Text {
  if name.char_count() > 3 and Numbered.read(name) is some(parts) { "{parts.number}" } else { name }
}

spec fn are_all_different(names: [Text]) -> Bool {
  every later in 0..names.size {
    every earlier in 0..later { names[earlier] != names[later] }
  }
}

// What to call each seat in a list that doesn't show their rows. If two short names would be the
// same, all the seats keep their whole names.
pub fn labels_for(seats: [Seat]) -> List<Text> {
  claim result.size == seats.size
  claim if are_all_different(seats.map(seat => seat.name)) { are_all_different(result) }

  var labels = List<Text>()
  for seat in seats {
    label = short_name(seat.name)
    if labels.has(label) { return seats.map(it => it.name) }
    labels.push(label)
  }

  labels
}

// The seats that a plan keeps for groups.
import ./names { is_same_name, name_key }
import ./seat { Seat }

// Seats are given by their positions among the lounge's. There's a flag for each, up to the last
// that's kept at least, since a replay asks about a seat for every visit that it tries to move.
pub type Kept { flags: List<Bool> }

pub const none_kept = Kept { flags: [] }

pub fn Kept.of(seats: [Size]) -> Kept {
  claim every seat: Size { result.has(seat) == seats.has(seat) }

  Kept { flags: List.filled_by((seats.max() else 0) + 1, seat => seats.has(seat)) }
}

// Keeps each seat that answers to one of these names.
pub fn Kept.named(seats: [Seat], names: [Text]) -> Kept {
  claim every i: Size {
    result.has(i) == (i < seats.size and any name in names { is_same_name(name, seats[i].name) })
  }

  keys = Set.of(names.map(name => name_key(name)))
  Kept { flags: seats.map(seat => keys.has(name_key(seat.name))) }
}

pub fn Kept.has(self, seat: Int) -> Bool { 0 <= seat < @flags.size and @flags[seat] }

pub fn Kept.count(self) -> Size { @flags.count(is_kept => is_kept) }

pub fn Kept.is_empty(self) -> Bool {
  claim result == every seat: Int { not @has(seat) }

  not @flags.has(true)
}

test "a seat is kept just if it was listed, however far along the floor it is" {
  kept = Kept.of([3, 1])
  expect [0, 1, 2, 3, 4, 999].map(seat => kept.has(seat))
    == [false, true, false, true, false, false]
  expect kept.count() == 2 and not kept.is_empty()
  expect Kept.of([]).is_empty() and none_kept.is_empty()
}

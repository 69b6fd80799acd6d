import ./span { Span }

// Reads a picture such as "..x|..", where a dot is a free seat and a bar is an aisle. The other
// seats are in use in minute 0.
pub fn room(picture: Str) -> (List<Seat>, List<Bool>) {
  var seats = List<Seat>(), free = List<Bool>(), bank = 0
  for mark in picture.bytes {
    if mark == '|' {
      bank += 1
    } else {
      sessions: List<Span> = if mark == '.' { [] } else { [Span { from: 0, to: 1 }] }
      seats.push(Seat { name: "{seats.size}", bank, sessions })
      free.push(mark == '.')
    }
  }

  (seats, free)
}

fn longest(picture: Str) -> Run {
  (seats, free) = room(picture)
  longest_run(seats, free)
}

test "the longest run is the first of its size" {
  expect longest(".x...x...") == Run { first: 2, size: 3 }
  expect longest("xxx").size == 0
  expect longest("").size == 0
}

test "a run stops at an aisle" {
  expect longest("x..|...x") == Run { first: 3, size: 3 }
  expect longest(".|.|.").size == 1
}

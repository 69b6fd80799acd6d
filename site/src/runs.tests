// Reads a picture such as "..x|..", where a dot is a free seat and a bar is an aisle.
fn room(picture: Str) -> (List<Seat>, List<Bool>) {
  var seats = List<Seat>(), free = List<Bool>(), bank = 0
  for mark in picture.bytes {
    if mark == '|' {
      bank += 1
    } else {
      seats.push(Seat { name: "{seats.size}", bank })
      free.push(mark == '.')
    }
  }

  (seats, free)
}

fn longest(picture: Str) -> Run {
  (seats, free) = room(picture)
  longest_run(seats, free)
}

fn blamed(picture: Str, size: Size) -> List<Size> {
  (seats, free) = room(picture)
  breakers(seats, free, size, 0, 1)
}

test "the longest run is the first of its size" {
  expect longest(".x...x...") == Run { first: 2, size: 3 }
  expect longest("xxx").size == 0
  expect longest("").size == 0
}

test "a run stops at an aisle" {
  expect longest("x..|...x") == Run { first: 3, size: 3 }
  expect longest(".|.|.").size == 1
}

test "a seat breaks a run from its middle or from its end" {
  expect blamed("..x..", 5) == [2]
  expect blamed("x....x", 5) == [0, 5]
}

test "a seat isn't blamed if freeing it wouldn't be enough" {
  expect blamed("..xx..", 5) == []
  expect blamed("..x|..", 5) == []
}

import ./runs { room }

const desks = [
  Seat { name: "1", bank: 0 },
  Seat { name: "2", bank: 0, repairs: [Span { from: 20, to: 22 }] },
  Seat { name: "3", bank: 0 },
  Seat { name: "4", bank: 0 },
  Seat { name: "5", bank: 0 },
]

// A stay of ten minutes meets the repair if it starts from minute 11 to minute 21.
const losses = [
  Loss { minute: 10, breakers: [1, 4] },
  Loss { minute: 11, breakers: [1, 3, 4] },
  Loss { minute: 21, breakers: [0, 1] },
  Loss { minute: 22, breakers: [0, 1] },
  Loss { minute: 23, breakers: [] },
]

test "tied seats share a place in the floor's order, and a repair explains only its own minutes" {
  ranking = rank(desks, losses, 10)
  expect ranking == [
    Culprit { seat: 1, minutes: 4, for_repair: 2 },
    Culprit { seat: 0, minutes: 2 },
    Culprit { seat: 4, minutes: 2 },
    Culprit { seat: 3, minutes: 1 },
  ]
  expect ranking.map(culprit => place(ranking, culprit)) == [1, 2, 2, 4]
}

expect spells_of(losses, 1) == [Span { from: 10, to: 12 }, Span { from: 21, to: 23 }]

fn blamed(picture: Str, size: Size) -> List<Size> {
  (seats, free) = room(picture)
  breakers(seats, free, size, 0, 1)
}

test "a seat breaks a run from its middle or from its end" {
  expect blamed("..x..", 5) == [2]
  expect blamed("x....x", 5) == [0, 5]
}

test "a seat isn't blamed if freeing it wouldn't be enough" {
  expect blamed("..xx..", 5) == []
  expect blamed("..x|..", 5) == []
}

import ./seat { Stay }
import ./span { Span }

const first_hour = Span { from: 0, to: 60 }
const second_hour = Span { from: 60, to: 120 }

fn desk(bank: Int = 0, sessions: List<Span> = [], repairs: List<Span> = []) -> Seat {
  Seat { name: "", bank, sessions, repairs }
}

fn outcome(seats: [Seat], size: GroupSize, arrival: Int, stay: Stay) -> Verdict {
  var availability = Availability(seats, 0, stay)
  vacancy_at(edit availability, arrival).verdict(size)
}

test "free seats on either side of an aisle are scattered" {
  seats = [desk(), desk(), desk(bank: 1)]
  expect outcome(seats, 2, 0, 60) == :together
  expect outcome(seats, 3, 0, 60) == :scattered
  expect outcome(seats, 4, 0, 60) == :full
}

test "a broken computer splits a run, and isn't a free seat" {
  seats = [desk(), desk(repairs: [first_hour]), desk()]
  expect outcome(seats, 2, 0, 60) == :scattered
  expect outcome(seats, 3, 59, 60) == :full
  expect outcome(seats, 3, 60, 60) == :together
}

test "a pair doesn't fit if it would have to shift along halfway through" {
  seats = [desk(sessions: [second_hour]), desk(), desk(sessions: [first_hour])]
  expect outcome(seats, 2, 0, 60) == :together
  expect outcome(seats, 2, 60, 60) == :together
  expect outcome(seats, 2, 0, 61) == :full
}

// Stretches of time, in whole minutes on the lounge's wall clock.

// A span includes `from` and stops just before `to`, so one session can start as another ends.
pub data Span { from: Int, to: Int } where from < to

// Returns none if there's no time between the two.
pub fn Span.between(from: Int, to: Int) -> Span? {
  if from < to { Span { from, to } } else { none }
}

pub fn Span.minutes(self) -> Int { @to - @from }

pub fn Span.has(self, minute: Int) -> Bool { @from <= minute < @to }

pub fn Span.overlaps(self, other: Span) -> Bool { @from < other.to and other.from < @to }

test "spans that only touch don't overlap" {
  hour = Span { from: 0, to: 60 }
  expect hour.has(0) and hour.has(59) and not hour.has(60)
  expect hour.overlaps(Span { from: 59, to: 90 })
  expect not hour.overlaps(Span { from: 60, to: 90 })
  expect Span.between(60, 60) is none
}

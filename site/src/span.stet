// Stretches of time, in whole minutes on the lounge's wall clock.

// A span includes `from` and stops just before `to`, so one session can start as another ends.
pub data Span { from: Int, to: Int } where from < to

// Returns none if there's no time between the two.
pub fn Span.between(from: Int, to: Int) -> Span? {
  if from < to { Span { from, to } } else { none }
}

pub fn Span.minutes(self) -> Int { @to - @from }

pub fn Span.has(self, minute: Int) -> Bool { @from <= minute < @to }

pub fn Span.overlaps(self, other: Span) -> Bool { @from < other.to and other.from < @to }

pub spec fn covers(spans: [Span], minute: Int) -> Bool {
  any span in spans { span.from <= minute < span.to }
}

// Joins each stretch of consecutive minutes into a span.
pub fn join_minutes(minutes: [Int]) -> List<Span> {
  claim every minute: Int { result.any(span => span.has(minute)) == minutes.has(minute) }

  // Minutes that are in order give spans that are, and no stretch is cut in two.
  claim if (every i in 1..minutes.size { minutes[i - 1] < minutes[i] }) {
    every i in 1..result.size { result[i - 1].to < result[i].from }
  }

  var spans = List<Span>()
  for minute in minutes {
    if spans.last() is some(previous) and previous.to == minute {
      spans[spans.size - 1].to = minute + 1
    } else {
      spans.push(Span { from: minute, to: minute + 1 })
    }
  }

  spans
}

test "spans that only touch don't overlap" {
  hour = Span { from: 0, to: 60 }
  expect hour.has(0) and hour.has(59) and not hour.has(60)
  expect hour.overlaps(Span { from: 59, to: 90 })
  expect not hour.overlaps(Span { from: 60, to: 90 })
  expect Span.between(60, 60) is none
}

test "minutes that follow each other are joined" {
  expect join_minutes([3, 4, 5, 7]) == [Span { from: 3, to: 6 }, Span { from: 7, to: 8 }]
}

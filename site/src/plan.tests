import ./fixtures { friday }

// The hours from Friday's start to Monday's end that are in the plan's, as counted from the first.
fn hours_of(terms: Terms) -> List<Span> {
  var found = List<Int>()
  for i in 0..4 * 24 {
    if terms.applies_during(Span { from: friday + i * hour, to: friday + (i + 1) * hour }) {
      found.push(i)
    }
  }

  span.join_minutes(found)
}

test "a plan starts with every hour of every day" {
  expect hours_of(Terms {}) == [Span { from: 0, to: 96 }]
  expect hours_of(Terms { days: [] }) == []
}

test "an end at or before the start is on the next day" {
  expect hours_of(Terms { days: [4], from: 18, to: 19 }) == [Span { from: 18, to: 19 }]
  expect hours_of(Terms { days: [4], from: 18, to: 18 }) == [Span { from: 18, to: 42 }]
  expect hours_of(Terms { days: [4], from: 18, to: 2 }) == [Span { from: 18, to: 26 }]
  expect hours_of(Terms { days: [4], from: 18, to: each(0, 24) }) == [Span { from: 18, to: 24 }]
  expect hours_of(Terms { days: [4], from: 0, to: 0 }) == [Span { from: 0, to: 24 }]
}

test "Sunday's hours run on into Monday" {
  expect hours_of(Terms { days: [6], from: 22, to: 3 }) == [Span { from: 70, to: 75 }]
}

test "one minute in the hours is enough, even in the middle of a long visit" {
  terms = Terms { days: [4], from: 18, to: 2 }
  (opens, closes) = (friday + 18 * hour, friday + 26 * hour)
  expect terms.applies_during(Span { from: opens - 60, to: opens + 1 })
  expect terms.applies_during(Span { from: closes - 1, to: closes + 60 })
  expect terms.applies_during(Span { from: opens - 3 * day, to: closes + 3 * day })
  expect not terms.applies_during(Span { from: closes, to: opens + 7 * day })
}

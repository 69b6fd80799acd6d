// The timeline's SVG paths. In each, x is the minutes since the start of what's shown.
import ./span { Span }

// A bar, one unit high, for as much of each span as is shown.
pub fn bars(spans: [Span], shown: Span) -> Text {
  var path = ""
  for span in spans {
    if not span.overlaps(shown) { continue }
    left = max(span.from, shown.from) - shown.from
    right = min(span.to, shown.to) - shown.from
    path.add("M{left} 0H{right}V1H{left}Z")
  }

  path
}

// A line that holds each value for a minute. SVG's y runs downward, so the values are negated.
pub fn steps(values: [Int], left: Int) -> Text {
  var path = "M{left} 0", height = 0
  for i, value in values {
    if value != height { path.add("H{left + i}V{-value}") }
    height = value
  }

  path + "H{left + values.size}V0"
}

test "bars are cut off at the edges" {
  spans = [Span { from: 0, to: 10 }, Span { from: 5, to: 12 }, Span { from: 18, to: 30 }]
  expect bars(spans, Span { from: 10, to: 20 }) == "M0 0H2V1H0ZM8 0H10V1H8Z"
}

expect steps([3, 3, 0, 5], 10) == "M10 0H10V-3H12V0H13V-5H14V0"

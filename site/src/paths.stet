// The timeline's SVG paths. In each, x is the minutes since the start of what's shown.
import ./span { Span }

// A bar, one unit high, for as much of each span as is shown.
pub fn bars(spans: [Span], shown: Span) -> Text {
  var path = ""
  for span in spans {
    if not span.overlaps(shown) { continue }
    left = max(span.from, shown.from) - shown.from
    right = min(span.to, shown.to) - shown.from
    path.add("M{left} 0H{right}V1H{left}Z")
  }

  path
}

// A line that holds each value for a minute, and is lifted where there's none. SVG's y runs
// downward, so the values are negated.
pub fn steps(values: [Size?], left: Int) -> Text {
  var path = "", height: Size? = none
  for i in 0..=values.size {
    value = values.get(i) else none
    if value == height { continue }
    if height is none { path.add("M{left + i} 0") }
    path.add("H{left + i}V{-Int(value else 0)}")
    height = value
  }

  path
}

test "bars are cut off at the edges" {
  spans = [Span { from: 0, to: 10 }, Span { from: 5, to: 12 }, Span { from: 18, to: 30 }]
  expect bars(spans, Span { from: 10, to: 20 }) == "M0 0H2V1H0ZM8 0H10V1H8Z"
}

expect steps([3, 3, 0, 5], 10) == "M10 0H10V-3H12V0H13V-5H14V0"
expect steps([none, 3, none, none, 0, 0, none], 10) == "M11 0H11V-3H12V0M14 0H14V0H16V0"
expect steps([none, none], 10) == ""

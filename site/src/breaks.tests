const season = Span { from: 0, to: 1000 }

fn breaks_among(sessions: [Span], repairs: List<Span> = []) -> List<Span> {
  find_breaks(sessions.map(it => Seat { name: "", bank: 0, sessions: [it], repairs }), season)
}

const first = Span { from: 0, to: 100 }

test "a break is five hours or more" {
  expect breaks_among([first, Span { from: 399, to: 1000 }]) == []
  expect breaks_among([first, Span { from: 400, to: 1000 }]) == [Span { from: 100, to: 400 }]
}

test "a minute's session parts two breaks, and a repair doesn't" {
  sessions = [Span { from: 900, to: 1000 }, Span { from: 500, to: 501 }, first]
  expect breaks_among(sessions, repairs: [Span { from: 200, to: 700 }])
    == [Span { from: 100, to: 500 }, Span { from: 501, to: 900 }]
}

test "there's no break while a long session outlasts the short ones" {
  expect breaks_among([season, first, Span { from: 900, to: 910 }]) == []
}

test "a break stops at the season's ends" {
  expect breaks_among([Span { from: 300, to: 700 }])
    == [Span { from: 0, to: 300 }, Span { from: 700, to: 1000 }]
}

fn three_desks(middle: List<Span>, last: List<Span> = []) -> Frozen<List<Seat>> {
  Frozen.of([
    Seat { name: "1", bank: 0 },
    Seat { name: "2", bank: 0, sessions: middle },
    Seat { name: "3", bank: 0, sessions: last },
  ])
}

test "a pair is scattered by the middle seat, until too few are free" {
  seats = three_desks([Span { from: 120, to: 160 }], last: [Span { from: 150, to: 170 }])
  survey = Survey(seats, Span { from: 100, to: 200 }, 10)
  expect Verdict.all.map(wanted => survey.minutes_of(wanted, 2)) == [42, 30, 19]
  expect survey.losses(2) == List.filled_by(30, i => Loss { minute: 111 + i, breakers: [1] })
}

test "a stay that would outlast the records isn't judged" {
  survey = Survey(three_desks([]), Span { from: 100, to: 200 }, 60)
  expect survey.at(99) is none and survey.at(141) is none
  expect survey.at(140) == Vacancy { free: 3, longest: 3 }
  expect survey.during(Span { from: 130, to: 500 }).size == 11
  expect Survey(three_desks([]), Span { from: 100, to: 200 }, 240).vacancies.is_empty()
}

test "a stay may end as a break starts, or start as one ends" {
  seats = three_desks([Span { from: 0, to: 100 }, Span { from: 400, to: 500 }])
  survey = Survey(seats, Span { from: 0, to: 500 }, 60)
  expect [40, 41, 399, 400].map(minute => survey.at(minute) is none) == [false, true, true, false]
  expect survey.minutes_judged() == 82 and survey.losses(2).size == 82
}

test "a session is seen from across the end of a cached week" {
  season = Span { from: 0, to: 10_200 }
  open_all_week = Seat { name: "4", bank: 1, sessions: [season] }
  seats = Frozen.of(three_desks([Span { from: 10_081, to: 10_082 }]).list() + [open_all_week])
  survey = Survey(seats, season, 3)
  expect survey.losses(2).map(loss => loss.minute) == [10_079, 10_080, 10_081]
}

test "a group counts by when it arrives, though its stay runs past the dates" {
  whole = Survey(three_desks([Span { from: 120, to: 160 }]), Span { from: 100, to: 200 }, 10)
  survey = whole.on(Span { from: 105, to: 115 })
  expect Verdict.all.map(wanted => survey.minutes_of(wanted, 2)) == [6, 4, 0]
  expect survey.losses(2).map(loss => loss.minute) == [111, 112, 113, 114]
  expect whole.on(Span { from: 0, to: 500 }).arrivals() == Span { from: 100, to: 191 }
  expect whole.on(Span { from: 191, to: 500 }).arrivals() is none
}

test "a break is still one when the dates have only a little of it" {
  seats = three_desks([Span { from: 0, to: 100 }, Span { from: 400, to: 500 }])
  whole = Survey(seats, Span { from: 0, to: 500 }, 60)
  expect whole.on(Span { from: 390, to: 410 }).minutes_judged() == 10
}

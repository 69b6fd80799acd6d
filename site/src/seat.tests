const desk = Seat {
  name: "A1",
  bank: 0,
  sessions: [Span { from: 10, to: 12 }, Span { from: 2, to: 4 }],
  repairs: [Span { from: 7, to: 8 }],
}

fn drawn(stay: Stay) -> Text {
  openings = desk.openings(Span { from: 0, to: 13 }, stay)
  openings.map(is_open => if is_open { "." } else { "x" }).join("")
}

test "a seat is free between its sessions and repairs" { expect drawn(1) == "..xx...x..xx." }

test "a longer stay needs a longer gap" {
  expect drawn(2) == ".xxx..xx.xxx."
  expect drawn(3) == "xxxx.xxxxxxx."
  expect desk.stays_free(4, 3) and not desk.stays_free(4, 4)
}

test "a repair that starts partway through a stay counts" {
  expect desk.is_broken_during(4, 4) and not desk.is_broken_during(4, 3)
}

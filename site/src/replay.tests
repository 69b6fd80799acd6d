import ./calendar { day, time_label }
import ./fixtures { friday, lounge_of, on_friday }
import ./plan_model {
  Guest, Hour, Modeled, crowded_hours, first_minute, is_during, minutes_modeled,
}
import ./records { Records }

// Where each visit that moved now is, and then how many parties moved and had to stay.
fn moves(rows: Str, sessions: [Str], repairs: Str = "", terms: Terms = Terms {}) -> List<Text> {
  pasted = Records { rows, sessions: on_friday(sessions), repairs: on_friday([repairs]) }
  seats = lounge_of(pasted.read()).seats
  replay = Replay(seats, Kept.of([0, 1, 2, 3, 4]), terms)
  var found = List<Text>()
  for seat, spans in replay.newcomers() {
    for span in spans {
      found.push("{seats[seat].name}: {time_label(span.from)}, {time_label(span.to)}")
    }
  }

  found + ["{replay.moved.size} moved, {replay.stayed.size} stayed"]
}

test "a visit moves whole, to the first seat that's neither taken nor broken for a minute of it" {
  (rows, repair) = ("1-5 | 6-8", "7: 12:00, 12:01")
  others = ["3: 12:00, 14:00", "6: 17:59, 18:00"]
  expect moves(rows, others + ["3: 14:00, 18:00"], repairs: repair)
    == ["8: 12:00, 18:00", "1 moved, 0 stayed"]
  expect moves(rows, others + ["3: 14:00, 18:00", "8: 15:00, 15:01"], repairs: repair)
    == ["0 moved, 1 stayed"]
  expect moves(rows, others + ["3: 14:01, 18:00", "8: 15:00, 15:01"], repairs: repair)
    == ["6: 12:00, 14:00", "7: 14:01, 18:00", "2 moved, 0 stayed"]
}

test "a party moves side by side in one bank, unless it's large enough to stay" {
  (rows, pair) = ("1-5 | 6 | 7-9", ["2: 12:00, 18:00", "3: 12:05, 17:00"])
  expect moves(rows, pair) == ["7: 12:00, 18:00", "8: 12:05, 17:00", "1 moved, 0 stayed"]
  expect moves(rows, pair, terms: Terms { smallest: 2 }) == ["0 moved, 0 stayed"]
  expect moves(rows, ["2: 12:00, 18:00", "3: 12:06, 17:00"])
    == ["6: 12:00, 18:00", "7: 12:06, 17:00", "2 moved, 0 stayed"]
}

test "a party's own visits aren't in its way" {
  expect moves("1-7", ["5: 12:00, 18:00", "6: 12:00, 18:00"])
    == ["6: 12:00, 18:00", "7: 12:00, 18:00", "1 moved, 0 stayed"]
}

test "a seat that an earlier party left can be given to a later one" {
  sessions = ["5: 12:00, 18:00", "6: 12:00, 18:00", "1: 13:00, 14:00"]
  expect moves("1-6 | 7-8", sessions)
    == ["6: 13:00, 14:00", "7: 12:00, 18:00", "8: 12:00, 18:00", "2 moved, 0 stayed"]
}

test "of two parties that start together, the first on the floor gets the last seat" {
  expect moves("1-5 | 6", ["4: 12:00, 13:00", "2: 12:00, 14:00"])
    == ["6: 12:00, 14:00", "1 moved, 1 stayed"]
}

fn spans_at(guests: [Guest], seat: Int) -> List<Span> {
  guests
    .filter(it => it.seat == seat)
    .map(it => Span { from: first_minute + it.from, to: first_minute + it.to })
    .sorted_by(it => it.from)
}

// Many parties have visits on both sides of midnight, and count on the day of their first.
fn expect_same_days(replay: Replay, modeled: Modeled) {
  for (midnight, is_friday) in [(friday, true), (friday + day, false)] {
    dates = Span { from: midnight, to: midnight + day }
    asked = modeled.asked.filter(it => (it.start < 30) == is_friday)
    movers = asked.filter(it => it.has_moved).map(it => it.party)
    expect replay.moved_on(dates) == movers.size
    expect replay.stayed_on(dates) == asked.size - movers.size
    for seat in 0..replay.seats.size {
      expect replay.visits_moved_to(seat, dates)
        == modeled.guests.count(it => it.seat == seat and movers.has(it.party))
    }
  }
}

// Returns how many parties moved, and had to stay.
fn expect_as_modeled(hour: Hour) -> (Int, Int) {
  (replay, modeled) = (Replay(hour.seats, Kept.of(hour.kept), hour.terms), hour.replayed())
  expect (replay.moved.size, replay.stayed.size) == (modeled.moved, modeled.stayed)
  expect_same_days(replay, modeled)
  var newcomers = List<Guest>()
  for i, guest in modeled.guests {
    if guest.seat != modeled.was_at[i] { newcomers.push(guest) }
  }

  for i, spans in replay.newcomers() {
    expect replay.seats[i] == Seat { ..hour.seats[i], sessions: spans_at(modeled.guests, i) }
    expect spans.sorted_by(it => it.from) == spans_at(newcomers, i)
  }

  for minute in 0..minutes_modeled {
    expect replay.seats.count(it => is_during(it.sessions, minute))
      == hour.seats.count(it => is_during(it.sessions, minute))
  }

  (replay.moved.size, replay.stayed.size)
}

test "a crowded hour is replayed as the model says, under any plan" {
  set_time_limit(120s)
  counts = crowded_hours().map(hour => expect_as_modeled(hour))
  expect counts.count(((moved, stayed)) => moved > 1 and stayed > 0) > 50
}

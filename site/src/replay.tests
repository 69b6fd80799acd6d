import random
import ./calendar { day, time_label }
import ./candidate { Candidate }
import ./effect { Effect }
import ./fixtures { friday, lounge_of, on_friday }
import ./records { Records }
import ./scene { scene_at }
import ./sign { survey_with_sign }
import ./survey { Survey }
import ./verdict { GroupSize, Vacancy }

// Where each visit that moved now is, and then how many parties moved and had to stay.
fn moves(rows: Str, sessions: [Str], repairs: Str = "", terms: Terms = Terms {}) -> List<Text> {
  pasted = Records { rows, sessions: on_friday(sessions), repairs: on_friday([repairs]) }
  seats = lounge_of(pasted.read()).seats
  replay = Replay(seats, List.filled_by(seats.size, i => i < 5), terms)
  var found = List<Text>()
  for seat, spans in replay.newcomers() {
    for span in spans {
      found.push("{seats[seat].name}: {time_label(span.from)}, {time_label(span.to)}")
    }
  }

  found + ["{replay.moved.size} moved, {replay.stayed.size} stayed"]
}

test "a visit moves whole, to the first seat that's neither taken nor broken for a minute of it" {
  (rows, repair) = ("1-5 | 6-8", "7: 12:00, 12:01")
  others = ["3: 12:00, 14:00", "6: 17:59, 18:00"]
  expect moves(rows, others + ["3: 14:00, 18:00"], repairs: repair)
    == ["8: 12:00, 18:00", "1 moved, 0 stayed"]
  expect moves(rows, others + ["3: 14:00, 18:00", "8: 15:00, 15:01"], repairs: repair)
    == ["0 moved, 1 stayed"]
  expect moves(rows, others + ["3: 14:01, 18:00", "8: 15:00, 15:01"], repairs: repair)
    == ["6: 12:00, 14:00", "7: 14:01, 18:00", "2 moved, 0 stayed"]
}

test "a party moves side by side in one bank, unless it's large enough to stay" {
  (rows, pair) = ("1-5 | 6 | 7-9", ["2: 12:00, 18:00", "3: 12:05, 17:00"])
  expect moves(rows, pair) == ["7: 12:00, 18:00", "8: 12:05, 17:00", "1 moved, 0 stayed"]
  expect moves(rows, pair, terms: Terms { smallest: 2 }) == ["0 moved, 0 stayed"]
  expect moves(rows, ["2: 12:00, 18:00", "3: 12:06, 17:00"])
    == ["6: 12:00, 18:00", "7: 12:06, 17:00", "2 moved, 0 stayed"]
}

test "a party's own visits aren't in its way" {
  expect moves("1-7", ["5: 12:00, 18:00", "6: 12:00, 18:00"])
    == ["6: 12:00, 18:00", "7: 12:00, 18:00", "1 moved, 0 stayed"]
}

test "a seat that an earlier party left can be given to a later one" {
  sessions = ["5: 12:00, 18:00", "6: 12:00, 18:00", "1: 13:00, 14:00"]
  expect moves("1-6 | 7-8", sessions)
    == ["6: 13:00, 14:00", "7: 12:00, 18:00", "8: 12:00, 18:00", "2 moved, 0 stayed"]
}

test "of two parties that start together, the first on the floor gets the last seat" {
  expect moves("1-5 | 6", ["4: 12:00, 13:00", "2: 12:00, 14:00"])
    == ["6: 12:00, 14:00", "1 moved, 1 stayed"]
}

// The model follows the ticket's words minute by minute, and shares no code with the page. Its
// minutes are the last half hour of a Friday and the first of a Saturday.
const first_minute = friday + day - 30
const minutes_modeled = 60

data Guest { seat: Int, from: Int, to: Int, party: Int }
data Asked { party: Int, start: Int, has_moved: Bool }

data Modeled {
  guests: List<Guest>,
  was_at: List<Int>,
  moved: Int = 0,
  stayed: Int = 0,
  asked: List<Asked> = [],
}

fn is_during(spans: [Span], minute: Int) -> Bool {
  spans.any(it => it.from <= first_minute + minute < it.to)
}

fn guests_of(seats: [Seat]) -> List<Guest> {
  var guests = List<Guest>()
  for seat, it in seats {
    for minute in 0..minutes_modeled {
      if not is_during(it.sessions, minute) { continue }
      if is_during(it.sessions, minute - 1) {
        guests[guests.size - 1].to += 1
      } else {
        guests.push(Guest { seat, from: minute, to: minute + 1, party: guests.size })
      }
    }
  }

  for a in 0..guests.size {
    for b in 0..guests.size {
      (one, other) = (copy guests[a], copy guests[b])
      if other.seat != one.seat + 1 or seats[one.seat].bank != seats[other.seat].bank { continue }
      if (one.from - other.from).abs() > 5 { continue }
      for edit guest in guests {
        if guest.party == other.party { guest.party = one.party }
      }
    }
  }

  guests
}

fn is_in_hours(terms: Terms, minute: Int) -> Bool {
  var (weekday, clock) = if minute < 30 { (4, 23) } else { (5, 0) }
  if terms.to <= terms.from and clock < terms.to { return terms.days.has(weekday - 1) }
  terms.days.has(weekday) and terms.from <= clock and (terms.to <= terms.from or clock < terms.to)
}

fn model(seats: [Seat], kept: [Bool], terms: Terms) -> Modeled {
  recorded = guests_of(seats)
  var modeled = Modeled { guests: recorded, was_at: recorded.map(it => it.seat) }
  var turns = List<(Int, Int, Int)>()
  for party in Set.of(recorded.map(it => it.party)) {
    members = recorded.filter(it => it.party == party)
    turns.push((members.map(it => it.from).sorted()[0], members[0].seat, party))
  }

  for (start, first, party) in turns.sorted() {
    members = recorded.filter(it => it.party == party)
    size = Set.of(members.map(it => it.seat)).size
    minutes = members.flat_map(it => List.filled_by(it.to - it.from, i => (it.seat, it.from + i)))
    if size >= terms.smallest { continue }
    if not minutes.any(((seat, minute)) => kept[seat] and is_in_hours(terms, minute)) { continue }
    others = modeled.guests.filter(it => it.party != party)
    shifts = List.filled_by(seats.size - size + 1, place => place - first)
    found = shifts.first_where(shift => minutes.all(((was_at, minute)) => {
      seat = was_at + shift
      seats[seat].bank == seats[first + shift].bank
        and not kept[seat]
        and not is_during(seats[seat].repairs, minute)
        and not others.any(it => it.seat == seat and it.from <= minute < it.to)
    }))

    if found is none { modeled.stayed += 1 } else { modeled.moved += 1 }
    modeled.asked.push(Asked { party, start, has_moved: found is not none })
    for edit guest in modeled.guests {
      if guest.party == party { guest.seat += found else 0 }
    }
  }

  modeled
}

fn draw_spans(edit rng: random.Rng, most: Int, longest: Int) -> List<Span> {
  var spans = List<Span>()
  for _ in 0..rng.below(most + 1) {
    from = rng.below(minutes_modeled)
    to = min(from + 1 + rng.below(longest), minutes_modeled)
    spans.push(Span { from: first_minute + from, to: first_minute + to })
  }

  spans
}

fn spans_at(guests: [Guest], seat: Int) -> List<Span> {
  guests
    .filter(it => it.seat == seat)
    .map(it => Span { from: first_minute + it.from, to: first_minute + it.to })
    .sorted_by(it => it.from)
}

// Many parties have visits on both sides of midnight, and count on the day of their first.
fn expect_same_days(replay: Replay, modeled: Modeled) {
  for (midnight, is_friday) in [(friday, true), (friday + day, false)] {
    dates = Span { from: midnight, to: midnight + day }
    asked = modeled.asked.filter(it => (it.start < 30) == is_friday)
    movers = asked.filter(it => it.has_moved).map(it => it.party)
    expect replay.moved_on(dates) == movers.size
    expect replay.stayed_on(dates) == asked.size - movers.size
    for seat in 0..replay.seats.size {
      expect replay.visits_moved_to(seat, dates)
        == modeled.guests.count(it => it.seat == seat and movers.has(it.party))
    }
  }
}

// What a group finds with these guests seated, and these seats closed to it.
data Finding { vacancy: Vacancy, breakers: List<Size> }

fn longest_of(seats: [Seat], free: [Bool]) -> Size {
  var longest = 0, run = 0
  for i, is_free in free {
    if i > 0 and seats[i].bank != seats[i - 1].bank { run = 0 }
    run = if is_free { run + 1 } else { 0 }
    longest = max(longest, run)
  }

  longest
}

fn look(seats: [Seat], guests: [Guest], closed: [Bool], size: Int, minutes: [Int]) -> Finding {
  free = List.filled_by(
    seats.size,
    seat => not closed[seat] and minutes.all(minute => {
      not is_during(seats[seat].repairs, minute)
        and not guests.any(it => it.seat == seat and it.from <= minute < it.to)
    }),
  )

  vacancy = Vacancy { free: free.count(it => it), longest: longest_of(seats, free) }
  var breakers = List<Size>()
  for seat in 0..seats.size {
    if closed[seat] or not (vacancy.longest < size <= vacancy.free) { continue }
    freed = List.filled_by(seats.size, other => free[other] or other == seat)
    if longest_of(seats, freed) >= size { breakers.push(seat) }
  }

  Finding { vacancy, breakers }
}

fn expect_same_arrivals(seats: [Seat], kept: [Bool], terms: Terms, size: GroupSize, stay: Int) {
  season = Span { from: first_minute, to: first_minute + minutes_modeled }
  planned = survey_with_sign(Replay(seats, kept, terms).seats, kept, terms, size, season, stay)
  (recorded, seated) = (guests_of(seats), model(seats, kept, terms).guests)
  var effect = Effect { won: 0, given_up: 0 }, lost = List<(Int, List<Size>)>()
  for arrival in 0..=minutes_modeled - stay {
    minutes = List.filled_by(stay, i => arrival + i)
    is_barred = size < terms.smallest and minutes.any(minute => is_in_hours(terms, minute))
    was = look(seats, recorded, kept.map(_ => false), size, minutes).vacancy
    now = look(seats, seated, kept.map(is_kept => is_kept and is_barred), size, minutes)
    if was.longest < size <= now.vacancy.longest { effect.won += 1 }
    if now.vacancy.longest < size <= was.longest { effect.given_up += 1 }
    if now.vacancy.longest < size <= now.vacancy.free { lost.push((arrival, now.breakers)) }

    expect planned.at(first_minute + arrival) == now.vacancy
    scene = scene_at(planned, size, first_minute + arrival) else panic("there's no break")
    expect Vacancy { free: scene.free, longest: scene.longest.size } == now.vacancy
    expect scene.near_misses.map(miss => miss.seat) == now.breakers
  }

  expect planned.losses(size).map(loss => (loss.minute - first_minute, loss.breakers)) == lost
  bank = List.filled_by(seats.size, seat => Size(seat)).filter(seat => kept[seat])
  expect Candidate(Survey(Frozen.of(seats.list()), season, stay), bank, size, terms).effect
    == effect
}

// Returns how many parties moved, and had to stay.
fn expect_as_modeled(seed: Int) -> (Int, Int) {
  var rng = random.new(seed), seats = List<Seat>(), kept = List<Bool>(), bank = 0
  (most, longest) = (1 + rng.below(6), [3, 10, 30][rng.below(3)])
  for i in 0..1 + rng.below(12) {
    sessions = draw_spans(edit rng, most, longest)
    seats.push(Seat { name: "{i}", bank, sessions, repairs: draw_spans(edit rng, 1, longest) })
    kept.push(rng.below(3) == 0)
    if rng.below(5) == 0 { bank += 1 }
  }

  var terms = Terms {
    smallest: 2 + rng.below(5),
    from: [0, 1, 23][rng.below(3)],
    to: [0, 1, 23, 24][rng.below(4)],
  }

  left_out = 3 + rng.below(4)
  terms.days.retain(weekday => weekday != left_out)

  (replay, modeled) = (Replay(seats, kept, terms), model(seats, kept, terms))
  expect (replay.moved.size, replay.stayed.size) == (modeled.moved, modeled.stayed)
  expect_same_days(replay, modeled)
  expect_same_arrivals(seats, kept, terms, 2 + rng.below(4), 1 + rng.below(8))
  var newcomers = List<Guest>()
  for i, guest in modeled.guests {
    if guest.seat != modeled.was_at[i] { newcomers.push(guest) }
  }

  for i, spans in replay.newcomers() {
    expect replay.seats[i] == Seat { ..seats[i], sessions: spans_at(modeled.guests, i) }
    expect spans.sorted_by(it => it.from) == spans_at(newcomers, i)
  }

  for minute in 0..minutes_modeled {
    expect replay.seats.count(it => is_during(it.sessions, minute))
      == seats.count(it => is_during(it.sessions, minute))
  }

  (replay.moved.size, replay.stayed.size)
}

test "a crowded hour agrees with the model, under any plan" {
  set_time_limit(120s)
  counts = List.filled_by(2000, seed => expect_as_modeled(seed))
  expect counts.count(((moved, stayed)) => moved > 1 and stayed > 0) > 50
}

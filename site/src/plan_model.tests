// A slow model of a plan, which replay.tests, sign.tests and candidate.tests hold the page to. It
// follows README.md's rules minute by minute, and shares no code with the page.
import random
import ./fixtures { friday }
import ./plan { Terms }
import ./seat { Seat, Stay }
import ./span { Span }
import ./verdict { GroupSize, Vacancy }

// Its minutes are the last half hour of a Friday and the first of a Saturday.
pub const first_minute = friday + 24 * 60 - 30
pub const minutes_modeled = 60
pub const modeled_season = Span { from: first_minute, to: first_minute + minutes_modeled }

// The seats in that hour, a plan for them, and a group that walks in.
pub data Hour { seats: List<Seat>, kept: List<Size>, terms: Terms, size: GroupSize, stay: Stay }

pub fn crowded_hours() -> List<Hour> { List.filled_by(2000, seed => draw_hour(seed)) }

fn draw_hour(seed: Int) -> Hour {
  var rng = random.new(seed), seats = List<Seat>(), kept = List<Size>(), bank = 0
  (most, longest) = (1 + rng.below(6), [3, 10, 30][rng.below(3)])
  for i in 0..1 + rng.below(12) {
    sessions = draw_spans(edit rng, most, longest)
    seats.push(Seat { name: "{i}", bank, sessions, repairs: draw_spans(edit rng, 1, longest) })
    if rng.below(3) == 0 { kept.push(i) }
    if rng.below(5) == 0 { bank += 1 }
  }

  var terms = Terms {
    smallest: 2 + rng.below(5),
    from: [0, 1, 23][rng.below(3)],
    to: [0, 1, 23, 24][rng.below(4)],
  }

  left_out = 3 + rng.below(4)
  terms.days.retain(weekday => weekday != left_out)
  Hour { seats, kept, terms, size: 2 + rng.below(4), stay: 1 + rng.below(8) }
}

fn draw_spans(edit rng: random.Rng, most: Int, longest: Int) -> List<Span> {
  var spans = List<Span>()
  for _ in 0..rng.below(most + 1) {
    from = rng.below(minutes_modeled)
    to = min(from + 1 + rng.below(longest), minutes_modeled)
    spans.push(Span { from: first_minute + from, to: first_minute + to })
  }

  spans
}

pub data Guest { seat: Int, from: Int, to: Int, party: Int }
pub data Asked { party: Int, start: Int, has_moved: Bool }

pub data Modeled {
  guests: List<Guest>,
  was_at: List<Int>,
  moved: Int = 0,
  stayed: Int = 0,
  asked: List<Asked> = [],
}

pub fn is_during(spans: [Span], minute: Int) -> Bool {
  spans.any(it => it.from <= first_minute + minute < it.to)
}

fn guests_of(seats: [Seat]) -> List<Guest> {
  var guests = List<Guest>()
  for seat, it in seats {
    for minute in 0..minutes_modeled {
      if not is_during(it.sessions, minute) { continue }
      if is_during(it.sessions, minute - 1) {
        guests[guests.size - 1].to += 1
      } else {
        guests.push(Guest { seat, from: minute, to: minute + 1, party: guests.size })
      }
    }
  }

  for a in 0..guests.size {
    for b in 0..guests.size {
      (one, other) = (copy guests[a], copy guests[b])
      if other.seat != one.seat + 1 or seats[one.seat].bank != seats[other.seat].bank { continue }
      if (one.from - other.from).abs() > 5 { continue }
      for edit guest in guests {
        if guest.party == other.party { guest.party = one.party }
      }
    }
  }

  guests
}

fn is_in_hours(terms: Terms, minute: Int) -> Bool {
  var (weekday, clock) = if minute < 30 { (4, 23) } else { (5, 0) }
  if terms.to <= terms.from and clock < terms.to { return terms.days.has(weekday - 1) }
  terms.days.has(weekday) and terms.from <= clock and (terms.to <= terms.from or clock < terms.to)
}

pub fn Hour.replayed(self) -> Modeled {
  Hour { seats, kept, terms, .. } = self
  recorded = guests_of(seats)
  var modeled = Modeled { guests: recorded, was_at: recorded.map(it => it.seat) }
  var turns = List<(Int, Int, Int)>()
  for party in Set.of(recorded.map(it => it.party)) {
    members = recorded.filter(it => it.party == party)
    turns.push((members.map(it => it.from).sorted()[0], members[0].seat, party))
  }

  for (start, first, party) in turns.sorted() {
    members = recorded.filter(it => it.party == party)
    size = Set.of(members.map(it => it.seat)).size
    minutes = members.flat_map(it => List.filled_by(it.to - it.from, i => (it.seat, it.from + i)))
    if size >= terms.smallest { continue }
    if not minutes.any(((seat, minute)) => kept.has(seat) and is_in_hours(terms, minute)) {
      continue
    }

    others = modeled.guests.filter(it => it.party != party)
    shifts = List.filled_by(seats.size - size + 1, place => place - first)
    found = shifts.first_where(shift => minutes.all(((was_at, minute)) => {
      seat = was_at + shift
      seats[seat].bank == seats[first + shift].bank
        and not kept.has(seat)
        and not is_during(seats[seat].repairs, minute)
        and not others.any(it => it.seat == seat and it.from <= minute < it.to)
    }))

    if found is none { modeled.stayed += 1 } else { modeled.moved += 1 }
    modeled.asked.push(Asked { party, start, has_moved: found is not none })
    for edit guest in modeled.guests {
      if guest.party == party { guest.seat += found else 0 }
    }
  }

  modeled
}

// What a group finds with these guests seated, and these seats closed to it.
pub data Finding { vacancy: Vacancy, breakers: List<Size> }

fn longest_of(seats: [Seat], free: [Bool]) -> Size {
  var longest = 0, run = 0
  for i, is_free in free {
    if i > 0 and seats[i].bank != seats[i - 1].bank { run = 0 }
    run = if is_free { run + 1 } else { 0 }
    longest = max(longest, run)
  }

  longest
}

fn look(seats: [Seat], guests: [Guest], closed: [Size], size: Int, minutes: [Int]) -> Finding {
  free = List.filled_by(
    seats.size,
    seat => not closed.has(seat) and minutes.all(minute => {
      not is_during(seats[seat].repairs, minute)
        and not guests.any(it => it.seat == seat and it.from <= minute < it.to)
    }),
  )

  vacancy = Vacancy { free: free.count(it => it), longest: longest_of(seats, free) }
  var breakers = List<Size>()
  for seat in 0..seats.size {
    if closed.has(seat) or not (vacancy.longest < size <= vacancy.free) { continue }
    freed = List.filled_by(seats.size, other => free[other] or other == seat)
    if longest_of(seats, freed) >= size { breakers.push(seat) }
  }

  Finding { vacancy, breakers }
}

// What the group finds at each arrival, from the first minute on.
pub fn Hour.found_as_recorded(self) -> List<Finding> {
  guests = guests_of(@seats)
  @stays().map(minutes => look(@seats, guests, [], @size, minutes))
}

pub fn Hour.found_with_the_plan(self) -> List<Finding> {
  guests = @replayed().guests
  @stays().map(minutes => {
    is_barred = @size < @terms.smallest and minutes.any(minute => is_in_hours(@terms, minute))
    look(@seats, guests, if is_barred { @kept[..] } else { [] }, @size, minutes)
  })
}

// The minutes of each stay that's inside the hour.
fn Hour.stays(self) -> List<List<Int>> {
  List.filled_by(minutes_modeled - @stay + 1, arrival => List.filled_by(@stay, i => arrival + i))
}

// A season as it would have been with some seats kept for groups.
import ./banks { is_same_floor }
import ./breaks { breaks_ignore_seating, is_in_a_break }
import ./kept { Kept }
import ./party { Party, are_separate, is_in_any, parties_of }
import ./plan { Terms }
import ./seat { Seat, seats_in_use }
import ./seating { Seating, are_in_order }
import ./span { Span }
import ./visit { Visit, visits_to }

part replay_lemmas

pub data Replay {
  // Each of their sessions is a whole visit.
  seats: Frozen<List<Seat>>,
  // The same parties in the same order, as they sat and as they would have.
  recorded: List<Party>,
  seated: List<Party>,
  // The first start of each party that moved, and of each that was asked and had nowhere to go.
  moved: List<Int>,
  stayed: List<Int>,
}

pub fn Replay.moved_on(self, dates: Span) -> Size { @moved.count(start => dates.has(start)) }

pub fn Replay.stayed_on(self, dates: Span) -> Size { @stayed.count(start => dates.has(start)) }

spec fn must_be_asked(party: Party, kept: Kept, terms: Terms) -> Bool {
  party.size < terms.smallest and any it in party.visits {
    kept.has(it.seat) and any minute in it.span.from..it.span.to { terms.applies_at(minute) }
  }
}

// Whether the party could be put at `place`, if nobody else were there: side by side in one bank,
// with no kept seat, and no computer that's broken during the visit that it gets.
spec fn is_allowed(seats: [Seat], kept: Kept, party: Party, place: Int) -> Bool {
  0 <= place < seats.size and place + party.size <= seats.size and every it in party.visits {
    seat = place + it.seat - party.first
    0 <= seat < seats.size
      and seats[seat].bank == seats[place].bank
      and not kept.has(seat)
      and not seats[seat].is_ever_broken(it.span.from, it.span.to - it.span.from)
  }
}

// Nobody is parted from their party. It only moves if it's asked, and to a place that's allowed.
spec fn is_fair(seats: [Seat], kept: Kept, terms: Terms, was: Party, now: Party) -> Bool {
  now.is_same_as(was)
    and if now.first != was.first {
      must_be_asked(was, kept, terms) and is_allowed(seats, kept, was, now.first)
    }
}

pub fn Replay.new(seats: [Seat], kept: Kept, terms: Terms) -> Replay {
  // A plan only changes where people sit.
  claim is_same_floor(result.seats, seats)
  claim every i, seat in result.seats { seat.repairs == seats[i].repairs }
  claim every minute: Int {
    seats_in_use(result.seats, minute) == seats_in_use(seats, minute)
  }

  // So both seasons leave out the same breaks.
  claim every season: Span {
    every minute: Int {
      is_in_a_break(result.seats, season, minute) == is_in_a_break(seats, season, minute)
    }
  } by {
    breaks_ignore_seating(result.seats, seats, season)
  }

  claim result.recorded == parties_of(seats) and result.seated.size == result.recorded.size
  claim every i, was in result.recorded { is_fair(seats, kept, terms, was, result.seated[i]) }

  // The seats have just those parties' visits, and nobody is on a seat that someone else has.
  claim every visit: Visit {
    is_in_any(result.seated, visit)
      == (visit.seat < seats.size and result.seats[visit.seat].sessions.has(visit.span))
  }

  claim are_separate(result.seated) and every seat in result.seats { are_in_order(seat.sessions) }

  // On any dates, the parties that are counted are those whose first start is on them.
  claim every dates: Span {
    result.moved_on(dates) == range_list(0, result.recorded.size).count(i => {
      dates.from <= result.recorded[i].start < dates.to
        and result.seated[i].first != result.recorded[i].first
    })
  }

  claim every dates: Span {
    result.moved_on(dates) + result.stayed_on(dates) == result.recorded.count(
      party => dates.from <= party.start < dates.to and must_be_asked(party, kept, terms)
    )
  }

  recorded = parties_of(seats)
  var seating = Seating(seats.map(seat => visits_to(seat)))
  var seated = recorded, moved = List<Int>(), stayed = List<Int>()
  spec at_first = seating
  prove every minute: Int { seating.in_use_at(minute) == seats_in_use(seats, minute) }
  for i, party in recorded {
    invariant every minute: Int { seating.in_use_at(minute) == at_first.in_use_at(minute) }
    invariant are_separate(seated) and every it: Visit { seating.has(it) == is_in_any(seated, it) }
    invariant every later in i..recorded.size { seated[later] == recorded[later] }

    invariant every dates: Span {
      moved.count(start => dates.has(start)) == range_list(0, i)
        .count(it => dates.has(recorded[it].start) and seated[it].first != recorded[it].first)
    }

    invariant every dates: Span {
      moved.count(start => dates.has(start)) + stayed.count(start => dates.has(start))
        == recorded[..i].count(it => dates.has(it.start) and must_be_asked(it, kept, terms))
    }

    if not is_asked(party, kept, terms) { continue }
    spec (parties_before, seating_before) = (seated, seating)
    seated[i] = reseat(seats, kept, edit seating, party)
    proof others_sit_still(parties_before, seating_before, seated, seating, i)
    if seated[i].first == party.first { stayed.push(party.start) } else { moved.push(party.start) }
  }

  reseated = List.filled_by(seats.size, i => Seat { ..seats[i], sessions: seating.taken[i] })
  Replay { seats: Frozen.of(reseated), recorded, seated, moved, stayed }
}

fn is_asked(party: Party, kept: Kept, terms: Terms) -> Bool {
  claim result == must_be_asked(party, kept, terms)

  party.size < terms.smallest
    and party.visits.any(visit => kept.has(visit.seat) and terms.applies_during(visit.span))
}

// Whether the place is allowed, and no visit is in the way but the party's own.
spec fn would_do(seats: [Seat], kept: Kept, seating: Seating, party: Party, place: Int) -> Bool {
  is_allowed(seats, kept, party, place) and every it in party.visits {
    every other: Visit {
      if seating.has(other) and other.seat == place + it.seat - party.first {
        party.visits.has(other) or not other.span.overlaps(it.span)
      }
    }
  }
}

// Whether the seatings differ just in where this party sits, and it has taken over nobody's visit.
spec fn is_reseated(before: Seating, was: Party, after: Seating, now: Party) -> Bool {
  (every it in now.visits { was.visits.has(it) or not before.has(it) }) and every it: Visit {
    after.has(it) == (now.visits.has(it) or (before.has(it) and not was.visits.has(it)))
  }
}

// Returns the party as it then sits.
fn reseat(seats: [Seat], kept: Kept, edit seating: Seating, party: Party) -> Party {
  proved require seating.taken.size == seats.size
  proved require party.is_sound(seats) and every it in party.visits { seating.has(it) }

  // It goes to the first place that will do, and stays if there's none.
  claim result.is_same_as(party)
  claim if would_do(seats, kept, old seating, party, result.first) {
    every place in 0..result.first { not would_do(seats, kept, old seating, party, place) }
  } else {
    result.first == party.first
      and every place in 0..seats.size { not would_do(seats, kept, old seating, party, place) }
  }

  claim seating.taken.size == seats.size
  claim every minute: Int { seating.in_use_at(minute) == (old seating).in_use_at(minute) }
  claim is_reseated(old seating, party, seating, result)

  spec before = seating
  seating.stand_up(party.visits)
  prove every place in 0..seats.size {
    would_do(seats, kept, before, party, place) == is_open_to(seats, kept, seating, party, place)
  } by {
    own_visits_make_way(seats, kept, before, seating, party, place)
  }

  proof room_is_left(before, seating, party.visits)
  now = party.moved_to(first_place(seats, kept, seating, party) else party.first)
  seating.sit_down(now.visits)
  now
}

// The party has stood up, so its own visits aren't in its way.
fn first_place(seats: [Seat], kept: Kept, seating: Seating, party: Party) -> Size? {
  proved require party.is_sound(seats)
  claim if result is some(place) { is_open_to(seats, kept, seating, party, place) }
  claim every place in 0..(result else seats.size) {
    not is_open_to(seats, kept, seating, party, place)
  }

  for place in 0..=seats.size - party.size {
    if will_do(seats, kept, seating, party, place) { return place }
  }

  none
}

spec fn is_open_to(seats: [Seat], kept: Kept, seating: Seating, party: Party, place: Int) -> Bool {
  is_allowed(seats, kept, party, place)
    and every it in party.visits { seating.has_room(place + it.seat - party.first, it.span) }
}

fn will_do(seats: [Seat], kept: Kept, seating: Seating, party: Party, place: Size) -> Bool {
  proved require place + party.size <= seats.size
  proved require party.is_sound(seats)
  claim result == is_open_to(seats, kept, seating, party, place)

  for visit in party.visits {
    seat = place + visit.seat - party.first
    if kept.has(seat) or seats[seat].bank != seats[place].bank { return false }
    if not seating.is_vacant(seat, visit.span) { return false }
    if seats[seat].is_broken_during(visit.span.from, visit.span.minutes()) { return false }
  }

  true
}

// For each seat, the visits that were moved to it.
pub fn Replay.newcomers(self) -> List<List<Span>> {
  claim result.size == @seats.size
  claim every visit: Visit {
    (visit.seat < result.size and result[visit.seat].has(visit.span)) == any i in 0..@seated.size {
      i < @recorded.size and @seated[i].first != @recorded[i].first and @seated[i].visits.has(visit)
    }
  }

  var found = List.filled(@seats.size, List<Span>())
  for i, party in @seated {
    if party.first == @recorded[i].first { continue }
    for visit in party.visits { found[visit.seat].push(visit.span) }
  }

  found
}

// How many visits were moved to a seat, by the parties whose first start is on these dates.
pub fn Replay.visits_moved_to(self, seat: Size, dates: Span) -> Int {
  require @seated.size == @recorded.size
  claim result == range_list(0, @seated.size).sum(i => {
    is_counted =
      @seated[i].first != @recorded[i].first and dates.from <= @seated[i].start < dates.to
    if is_counted { @seated[i].visits.count(visit => visit.seat == seat) } else { 0 }
  })

  var count = 0
  for i, party in @seated {
    if party.first == @recorded[i].first or not dates.has(party.start) { continue }
    count += party.visits.count(visit => visit.seat == seat)
  }

  count
}

// A season as it would have been with some seats kept for groups.
import ./party { Party, parties_of }
import ./plan { Terms }
import ./seat { Seat }
import ./seating { Seating }
import ./span { Span }
import ./visit { visits_to }

pub data Replay {
  // Each of their sessions is a whole visit.
  seats: Frozen<List<Seat>>,
  // These are as recorded.
  parties: List<Party>,
  // Each party's first seat, whether or not it moved.
  places: List<Size>,
  moved: Int,
  // The parties that were asked to move, and had nowhere to go.
  stayed: Int,
}

// `kept` has an answer for each seat.
pub fn Replay.new(seats: [Seat], kept: [Bool], terms: Terms) -> Replay {
  require kept.size == seats.size

  parties = parties_of(seats)
  var seating = Seating(seats.map(seat => visits_to(seat)))
  var places = List<Size>(), moved = 0, stayed = 0
  for party in parties {
    if not is_asked(party, kept, terms) {
      places.push(party.first)
      continue
    }

    stand_up(edit seating, party)
    place = first_place(seats, kept, seating, party) else party.first
    sit_down(edit seating, party, place)
    places.push(place)
    if place == party.first { stayed += 1 } else { moved += 1 }
  }

  reseated = List.filled_by(seats.size, i => Seat { ..seats[i], sessions: seating.taken[i] })
  Replay { seats: Frozen.of(reseated), parties, places, moved, stayed }
}

fn is_asked(party: Party, kept: [Bool], terms: Terms) -> Bool {
  party.size < terms.smallest
    and party.visits.any(visit => kept[visit.seat] and terms.applies_during(visit.span))
}

fn stand_up(edit seating: Seating, party: Party) {
  for visit in party.visits { seating.remove(visit.seat, visit.span) }
}

fn sit_down(edit seating: Seating, party: Party, place: Size) {
  for visit in party.visits { seating.add(place + visit.seat - party.first, visit.span) }
}

// The party has stood up, so its own visits aren't in its way.
fn first_place(seats: [Seat], kept: [Bool], seating: Seating, party: Party) -> Size? {
  for place in 0..=seats.size - party.size {
    if will_do(seats, kept, seating, party, place) { return place }
  }

  none
}

fn will_do(seats: [Seat], kept: [Bool], seating: Seating, party: Party, place: Size) -> Bool {
  for visit in party.visits {
    seat = place + visit.seat - party.first
    if kept[seat] or seats[seat].bank != seats[place].bank { return false }
    if not seating.is_vacant(seat, visit.span) { return false }
    if seats[seat].is_broken_during(visit.span.from, visit.span.minutes()) { return false }
  }

  true
}

// For each seat, the visits that were moved to it.
pub fn Replay.newcomers(self) -> List<List<Span>> {
  var found = List.filled(@seats.size, List<Span>())
  for i, party in @parties {
    place = @places[i]
    if place == party.first { continue }
    for visit in party.visits { found[place + visit.seat - party.first].push(visit.span) }
  }

  found
}

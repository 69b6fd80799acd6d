// Records don't say who came together, so those who sat down side by side are taken to have.
import ./seat { Seat }
import ./span { Span }
import ./visit { Visit, visits_to }

// In minutes, between the starts of two neighbors' visits.
const longest_wait = 5

// A party has `size` seats from `first` on. It may have several visits at one of them.
pub data Party { first: Size, size: Size, start: Int, visits: List<Visit> }

// The parties in order of their first starts, and then of their first seats.
pub fn parties_of(seats: [Seat]) -> List<Party> {
  var left = seats.map(seat => visits_to(seat))
  var parties = List<Party>()
  for seat in 0..seats.size {
    while left[seat].pop() is some(span) {
      parties.push(gather(seats, edit left, Visit { seat, span }))
    }
  }

  parties.sorted_by(party => (party.start, party.first))
}

// Takes the rest of a visit's party from those that are left. No earlier seat has any left.
fn gather(seats: [Seat], edit left: List<List<Span>>, leader: Visit) -> Party {
  var party = Party { first: leader.seat, size: 1, start: leader.span.from, visits: [leader] }
  var done = 0
  while done < party.visits.size {
    member = copy party.visits[done]
    for seat in max(member.seat - 1, party.first)..min(member.seat + 2, seats.size) {
      if seat == member.seat or seats[seat].bank != seats[member.seat].bank { continue }
      while take_one_near(edit left[seat], member.span.from) is some(span) {
        party.visits.push(Visit { seat, span })
        party.size = max(party.size, seat + 1 - party.first)
        party.start = min(party.start, span.from)
      }
    }

    done += 1
  }

  party
}

fn take_one_near(edit spans: List<Span>, start: Int) -> Span? {
  at = spans.partition_point(span => span.from < start - longest_wait)
  if at == spans.size or spans[at].from > start + longest_wait { return none }
  spans.remove(at)
}

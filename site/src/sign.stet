// The season that a group finds when it walks in and reads the plan's sign.
import ./kept { Kept }
import ./plan { Terms }
import ./seat { Seat, Stay }
import ./span { Span }
import ./survey { Survey }
import ./verdict { GroupSize }

// Whether the kept seats are closed to a group: it's below the smallest party, and some minute of
// its stay is in the plan's hours.
spec fn is_shut_out(terms: Terms, size: Int, arrival: Int, stay: Int) -> Bool {
  size < terms.smallest and any minute in arrival..arrival + stay { terms.applies_at(minute) }
}

// `seats` are the replay's. The survey serves every size that's on the same side of the smallest
// party as this one.
pub fn survey_with_sign(
  seats: Frozen<List<Seat>>,
  kept: Kept,
  terms: Terms,
  size: GroupSize,
  season: Span,
  stay: Stay,
) -> Survey {
  require every seat in seats { seat.closed_by is none }
  claim result.season == season and result.stay == stay and result.seats.size == seats.size

  // The sign makes nobody's seat used or broken.
  claim every i, seat in result.seats {
    seat.bank == seats[i].bank
      and seat.sessions == seats[i].sessions
      and seat.repairs == seats[i].repairs
  }

  // A seat is free just if it would be with no sign, and isn't closed.
  claim every i, seat in result.seats {
    every arrival: Int {
      seat.is_free_for(arrival, stay)
        == (seats[i].is_free_for(arrival, stay)
          and not (kept.has(i) and is_shut_out(terms, size, arrival, stay)))
    }
  }

  // No group sits together on a seat that's closed to it.
  claim every arrival: Int {
    if result.had(arrival, :together, size) and is_shut_out(terms, size, arrival, stay) {
      any first in 0..=seats.size - size {
        every i in first..first + size {
          not kept.has(i)
            and seats[i].bank == seats[first].bank
            and seats[i].is_free_for(arrival, stay)
        }
      }
    }
  }

  // Nor is such a seat ever blamed.
  claim every loss in result.losses(size) {
    if is_shut_out(terms, size, loss.minute, stay) {
      every seat in loss.breakers { seat < seats.size and not kept.has(seat) }
    }
  }

  if terms.lets_in(size) { return Survey(seats, season, stay) }
  signed = List.filled_by(seats.size, i => if kept.has(i) {
    Seat { ..seats[i], closed_by: terms }
  } else {
    seats[i]
  })

  Survey(Frozen.of(signed), season, stay)
}

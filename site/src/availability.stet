// Which seats a group could keep for its stay, asked for months of minutes in turn.
import ./seat { Seat, Stay }
import ./span { Span }

// A week of answers is kept at a time, so a long season takes no more memory than a short one.
const cached_minutes = 7 * 24 * 60

pub spec fn free_seats(seats: [Seat], arrival: Int, stay: Int) -> [Bool] {
  seats.map(seat => seat.is_free_for(arrival, stay))
}

// Gives the same answers as `free_seats`, without reading every record for each minute.
pub type Availability {
  pub readonly seats: [Seat],
  pub readonly stay: Stay,
  cached: Span,
  openings: List<List<Bool>>,
}
  claim @openings.size == @seats.size and @cached.to == @cached.from + cached_minutes
  claim every seat in 0..@seats.size {
    @openings[seat].size == cached_minutes and every i in 0..cached_minutes {
      @openings[seat][i] == @seats[seat].is_free_for(@cached.from + i, @stay)
    }
  }

pub fn Availability.new(seats: [Seat], from: Int, stay: Stay) -> Availability {
  claim identical(result.seats, seats) and result.stay == stay and result.cached.has(from)

  cached = Span { from, to: from + cached_minutes }
  Availability { seats, stay, cached, openings: seats.map(seat => seat.openings(cached, stay)) }
}

pub fn Availability.at(edit self, arrival: Int) -> List<Bool> {
  claim identical(@seats, old @seats) and @stay == old @stay
  claim result == free_seats(@seats, arrival, @stay)

  if not @cached.has(arrival) { self = Availability(@seats, arrival, @stay) }
  offset = arrival - @cached.from
  @openings.map(is_open => is_open[offset])
}

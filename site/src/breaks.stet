// Records can't say when the lounge was closed, so a long stretch with no session is taken for that.
import ./seat { Seat }
import ./span { Span }

// Repairs make no difference, since a computer stays broken overnight.
spec fn is_quiet(seats: [Seat], minute: Int) -> Bool {
  every seat in seats {
    every session in seat.sessions { not (session.from <= minute < session.to) }
  }
}

// Five hours or more, inside the season, in which no seat has a session.
spec fn is_break(seats: [Seat], season: Span, from: Int, to: Int) -> Bool {
  season.from <= from
    and from + 5 * 60 <= to <= season.to
    and every minute in from..to { is_quiet(seats, minute) }
}

pub spec fn is_in_a_break(seats: [Seat], season: Span, minute: Int) -> Bool {
  any from in season.from..=minute {
    any to in minute + 1..=season.to { is_break(seats, season, from, to) }
  }
}

// Whether a whole stay is inside the season, and has no minute in a break.
pub spec fn is_judged(seats: [Seat], season: Span, arrival: Int, stay: Int) -> Bool {
  season.from <= arrival
    and arrival + stay <= season.to
    and every minute in arrival..arrival + stay { not is_in_a_break(seats, season, minute) }
}

// Records can't say when the lounge was open, so a long time with no session is left out as a
// break.
import ./calendar { hour }
import ./seat { Seat, Stay, rule_out, seats_in_use }
import ./span { Span }

pub const shortest_break = 5 * hour

// Repairs make no difference, since a computer stays broken overnight.
spec fn is_quiet(seats: [Seat], minute: Int) -> Bool {
  every seat in seats {
    every session in seat.sessions { not (session.from <= minute < session.to) }
  }
}

// Five hours or more, inside the season, in which no seat has a session.
spec fn is_break(seats: [Seat], season: Span, from: Int, to: Int) -> Bool {
  season.from <= from
    and from + 5 * 60 <= to <= season.to
    and every minute in from..to { is_quiet(seats, minute) }
}

pub spec fn is_in_a_break(seats: [Seat], season: Span, minute: Int) -> Bool {
  any from in season.from..=minute {
    any to in minute + 1..=season.to { is_break(seats, season, from, to) }
  }
}

// Whether a whole stay is inside the season, and has no minute in a break.
pub spec fn is_judged(seats: [Seat], season: Span, arrival: Int, stay: Int) -> Bool {
  season.from <= arrival
    and arrival + stay <= season.to
    and every minute in arrival..arrival + stay { not is_in_a_break(seats, season, minute) }
}

// Whether these have just the minutes that are in breaks, in order, and no break is cut in two.
pub spec fn are_the_breaks(spans: [Span], seats: [Seat], season: Span) -> Bool {
  (every i in 1..spans.size { spans[i - 1].to < spans[i].from }) and every minute: Int {
    (any span in spans { span.from <= minute < span.to }) == is_in_a_break(seats, season, minute)
  }
}

pub fn find_breaks(seats: [Seat], season: Span) -> List<Span> {
  claim are_the_breaks(result, seats, season)

  // No minute in which someone played is ever left out as a break.
  claim every found in result {
    every seat in seats {
      every session in seat.sessions { not session.overlaps(found) }
    }
  }

  var quiet = List.filled(season.minutes(), true)
  for seat in seats { rule_out(edit quiet, season.from, seat.sessions, 1) }
  prove every i in 0..quiet.size { quiet[i] == is_quiet(seats, season.from + i) }

  var found = List<Span>(), from = season.from
  for to in season.from..=season.to {
    // `from` is where the quiet stretch that has reached this minute begins.
    invariant season.from <= from <= to and every minute in from..to { is_quiet(seats, minute) }
    invariant every it in found { is_break(seats, season, it.from, it.to) and it.to < from }
    invariant every i in 1..found.size { found[i - 1].to < found[i].from }
    invariant every start in season.from..from {
      every end in start..=season.to {
        if is_break(seats, season, start, end) {
          any it in found { it.from <= start and end <= it.to }
        }
      }
    }

    if to < season.to and quiet[to - season.from] { continue }
    if to - from >= shortest_break { found.push(Span { from, to }) }
    from = to + 1
  }

  prove every it in found {
    every seat in seats {
      every session in seat.sessions {
        if session.overlaps(it) { is_quiet(seats, max(session.from, it.from)) }
      }
    }
  }

  found
}

// Answers `is_judged` for each arrival whose stay is inside the season.
pub fn judged_arrivals(seats: [Seat], season: Span, breaks: [Span], stay: Stay) -> List<Bool> {
  proved require are_the_breaks(breaks, seats, season)
  claim result.size == max(season.to - season.from - stay + 1, 0)
  claim every i in 0..result.size { result[i] == is_judged(seats, season, season.from + i, stay) }

  var judged = List.filled(max(season.minutes() - stay + 1, 0), true)
  rule_out(edit judged, season.from, breaks, stay)

  // A stay that meets a break is in it at the first minute that the two share.
  prove every it in breaks {
    every arrival in it.from - stay + 1..it.to {
      is_in_a_break(seats, season, max(arrival, it.from))
    }
  }

  judged
}

// Breaks depend on when someone played, and not on where.
pub proof fn breaks_ignore_seating(a: [Seat], b: [Seat], season: Span) {
  require every minute: Int { seats_in_use(a, minute) == seats_in_use(b, minute) }
  claim every minute: Int {
    is_in_a_break(a, season, minute) == is_in_a_break(b, season, minute)
  }

  prove every minute: Int { is_quiet(a, minute) == (seats_in_use(a, minute) == 0) }
  prove every minute: Int { is_quiet(b, minute) == (seats_in_use(b, minute) == 0) }
}

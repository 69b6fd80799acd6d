// One computer, and when it was free.
import ./plan { Terms }
import ./span { Span, covers }

// How many minutes a group means to stay.
pub type Stay = Int where it >= 1

pub data Seat {
  name: Text,
  // A bank is a line of desks with no aisle in it. No two rows share a bank.
  bank: Int,
  // These may be in any order, and may overlap.
  sessions: List<Span> = [],
  repairs: List<Span> = [],
  // To a group that's too small for it, a kept seat is closed in the hours of these terms.
  closed_by: Terms? = none,
}

// Whether the records never mention the seat.
pub fn Seat.is_unused(self) -> Bool { @sessions.is_empty() and @repairs.is_empty() }

// This is what "free" means in every claim: nobody is playing, the computer works, and the seat
// isn't closed.
pub spec fn Seat.is_free_at(self, minute: Int) -> Bool {
  (every session in @sessions { not (session.from <= minute < session.to) })
    and (every repair in @repairs { not (repair.from <= minute < repair.to) })
    and not @is_closed_at(minute)
}

pub spec fn Seat.is_free_for(self, arrival: Int, stay: Int) -> Bool {
  every minute in arrival..arrival + stay { @is_free_at(minute) }
}

pub spec fn Seat.is_broken_at(self, minute: Int) -> Bool {
  any repair in @repairs { repair.from <= minute < repair.to }
}

pub spec fn Seat.is_ever_broken(self, arrival: Int, stay: Int) -> Bool {
  any minute in arrival..arrival + stay { @is_broken_at(minute) }
}

pub spec fn Seat.is_closed_at(self, minute: Int) -> Bool {
  @closed_by is some(terms) and terms.applies_at(minute)
}

pub spec fn Seat.is_ever_closed(self, arrival: Int, stay: Int) -> Bool {
  any minute in arrival..arrival + stay { @is_closed_at(minute) }
}

pub spec fn seats_in_use(seats: [Seat], minute: Int) -> Int {
  seats.count(seat => covers(seat.sessions, minute))
}

spec fn is_clear_of(spans: [Span], arrival: Int, stay: Int) -> Bool {
  every busy in spans { arrival + stay <= busy.from or busy.to <= arrival }
}

// The code compares whole spans, which comes to the same as looking at every minute.
proof fn spans_decide(seat: Seat, arrival: Int, stay: Int) {
  require stay >= 1
  claim seat.is_free_for(arrival, stay)
    == (is_clear_of(seat.sessions, arrival, stay)
      and is_clear_of(seat.repairs, arrival, stay)
      and not seat.is_ever_closed(arrival, stay))

  // Whatever interrupts a stay takes the seat at the first minute that the two share.
  prove every busy in seat.sessions {
    if arrival < busy.to { not seat.is_free_at(max(arrival, busy.from)) }
  }

  prove every busy in seat.repairs {
    if arrival < busy.to { not seat.is_free_at(max(arrival, busy.from)) }
  }
}

fn interrupts(spans: [Span], arrival: Int, stay: Stay) -> Bool {
  spans.any(busy => busy.from - stay < arrival < busy.to)
}

pub fn Seat.is_broken_during(self, arrival: Int, stay: Stay) -> Bool {
  claim result == @is_ever_broken(arrival, stay)

  prove every repair in @repairs {
    if arrival < repair.to { @is_broken_at(max(arrival, repair.from)) }
  }

  interrupts(@repairs, arrival, stay)
}

pub fn Seat.is_closed_during(self, arrival: Int, stay: Stay) -> Bool {
  claim result == @is_ever_closed(arrival, stay)

  @closed_by is some(terms) and terms.applies_during(Span { from: arrival, to: arrival + stay })
}

// The hours in which the seat is closed, for as much of them as a span needs.
pub fn Seat.closures(self, span: Span) -> List<Span> {
  claim every stay: Stay {
    every arrival in span.from..=span.to - stay {
      is_clear_of(result, arrival, stay) == not @is_ever_closed(arrival, stay)
    }
  }

  @closed_by?.hours_over(span) else []
}

// Whether someone who arrives then could keep this seat for their whole stay.
pub fn Seat.stays_free(self, arrival: Int, stay: Stay) -> Bool {
  claim result == @is_free_for(arrival, stay)

  proof spans_decide(self, arrival, stay)
  not interrupts(@repairs, arrival, stay)
    and not interrupts(@sessions, arrival, stay)
    and not @is_closed_during(arrival, stay)
}

// Answers `stays_free` for each minute of a period, with one pass over the records.
pub fn Seat.openings(self, period: Span, stay: Stay) -> List<Bool> {
  claim result.size == period.to - period.from
  claim every i in 0..result.size { result[i] == @is_free_for(period.from + i, stay) }

  var is_open = List.filled(period.minutes(), true)
  rule_out(edit is_open, period.from, @sessions, stay)
  rule_out(edit is_open, period.from, @repairs, stay)
  rule_out(edit is_open, period.from, @closures(Span { ..period, to: period.to + stay }), stay)
  prove every i in 0..is_open.size { is_open[i] == @is_free_for(period.from + i, stay) } by {
    spans_decide(self, period.from + i, stay)
  }

  is_open
}

// Marks each arrival, counting from `start`, whose stay would meet one of the spans.
pub fn rule_out(edit is_open: List<Bool>, start: Int, spans: [Span], stay: Stay) {
  claim is_open.size == (old is_open).size
  claim every i in 0..is_open.size {
    is_open[i] == ((old is_open)[i] and is_clear_of(spans, start + i, stay))
  }

  for busy in spans {
    first = max(busy.from - stay + 1 - start, 0)
    end = min(busy.to - start, is_open.size)
    if first < end { is_open[first..end].fill(false) }
  }
}

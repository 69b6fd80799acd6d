// One computer, and when it was free.
import ./span { Span }

// How many minutes a group means to stay.
pub type Stay = Int where it >= 1

pub data Seat {
  name: Text,
  // A bank is a line of desks with no aisle in it. No two rows share a bank.
  bank: Int,
  // These may be in any order, and may overlap.
  sessions: List<Span> = [],
  repairs: List<Span> = [],
}

// This is what "free" means in every claim: nobody is playing, and the computer works.
pub spec fn Seat.is_free_at(self, minute: Int) -> Bool {
  (every session in @sessions { not (session.from <= minute < session.to) })
    and (every repair in @repairs { not (repair.from <= minute < repair.to) })
}

fn interrupts(busy: Span, arrival: Int, stay: Stay) -> Bool { busy.from - stay < arrival < busy.to }

pub fn Seat.is_broken_during(self, arrival: Int, stay: Stay) -> Bool {
  @repairs.any(repair => interrupts(repair, arrival, stay))
}

// Whether someone who arrives then could keep this seat for their whole stay.
pub fn Seat.stays_free(self, arrival: Int, stay: Stay) -> Bool {
  claim result == every minute in arrival..arrival + stay { @is_free_at(minute) }

  // Whatever interrupts a stay takes the seat at the first minute that the two share.
  prove every busy in @sessions {
    if interrupts(busy, arrival, stay) { not @is_free_at(max(arrival, busy.from)) }
  }

  prove every busy in @repairs {
    if interrupts(busy, arrival, stay) { not @is_free_at(max(arrival, busy.from)) }
  }

  not @is_broken_during(arrival, stay)
    and not @sessions.any(session => interrupts(session, arrival, stay))
}

// Answers `stays_free` for each minute of a period, with one pass over the records.
pub fn Seat.openings(self, period: Span, stay: Stay) -> List<Bool> {
  claim result.size == period.minutes()
  claim every i in 0..result.size { result[i] == @stays_free(period.from + i, stay) }

  var is_open = List.filled(period.minutes(), true)
  rule_out(edit is_open, period, @sessions, stay)
  rule_out(edit is_open, period, @repairs, stay)
  is_open
}

fn rule_out(edit is_open: List<Bool>, period: Span, spans: [Span], stay: Stay) {
  require is_open.size == period.minutes()
  claim is_open.size == (old is_open).size
  claim every i in 0..is_open.size {
    is_open[i]
      == ((old is_open)[i] and not spans.any(busy => interrupts(busy, period.from + i, stay)))
  }

  for busy in spans {
    first = max(busy.from - stay + 1 - period.from, 0)
    end = min(busy.to - period.from, is_open.size)
    if first < end { is_open[first..end].fill(false) }
  }
}

// A visit is one seat's unbroken stretch of sessions, touching or overlapping.
import ./seat { Seat }
import ./span { Span, covers }

pub data Visit { seat: Size, span: Span }

// Whether no two of these have the same seat at the same time.
pub spec fn are_all_apart(visits: [Visit]) -> Bool {
  every later in 0..visits.size {
    every earlier in 0..later {
      visits[earlier].seat != visits[later].seat
        or not visits[earlier].span.overlaps(visits[later].span)
    }
  }
}

// Whether each ends before the next starts, with time between them.
pub spec fn are_spaced_out(spans: [Span]) -> Bool {
  every later in 0..spans.size {
    every earlier in 0..later { spans[earlier].to < spans[later].from }
  }
}

// The times of a seat's visits, in order.
pub fn visits_to(seat: Seat) -> List<Span> {
  claim are_spaced_out(result)
  claim every minute: Int { covers(result, minute) == covers(seat.sessions, minute) }

  var joined = List<Span>()
  sessions = seat.sessions.sorted_by(it => it.from)
  for at, session in sessions {
    invariant every it in joined { at > 0 and it.from <= sessions[at - 1].from }
    invariant every minute: Int { covers(joined, minute) == covers(sessions[..at], minute) }

    if joined.last() is some(last) and session.from <= last.to {
      joined[joined.size - 1] = Span { from: last.from, to: max(last.to, session.to) }
    } else {
      joined.push(session)
    }
  }

  joined
}

test "sessions that touch or overlap are one visit, in any order" {
  sessions =
    [(30, 40), (0, 10), (10, 20), (12, 15), (21, 31)].map(((from, to)) => Span { from, to })
  expect visits_to(Seat { name: "1", bank: 0, sessions })
    == [Span { from: 0, to: 20 }, Span { from: 21, to: 40 }]
}

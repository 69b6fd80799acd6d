import ./entries { Entry }
import ./layout { Row }
import ./seat { Seat }
import ./span { Span }

// A lounge's floor, and what happened at each seat over a season.
pub type Lounge {
  pub readonly rows: List<Row>,
  pub readonly seats: Frozen<List<Seat>>,
  pub readonly season: Span,
  // The line of each repair that has no minute in the season.
  pub readonly repairs_outside: List<Int>,
}
  claim is_season_of(@season, @seats)

// A season runs from the first session's start to the last one's end.
spec fn is_season_of(season: Span, seats: [Seat]) -> Bool {
  (every seat in seats {
    every it in seat.sessions { season.from <= it.from and it.to <= season.to }
  })
    and (any seat in seats {
      any it in seat.sessions { it.from == season.from }
    })
    and (any seat in seats {
      any it in seat.sessions { it.to == season.to }
    })
}

fn season_of(seats: [Seat]) -> Span? {
  claim match result {
    some(season) => is_season_of(season, seats)
    none => every seat in seats { seat.sessions.is_empty() }
  }

  sessions = seats.flat_map(seat => seat.sessions)
  Span {
    from: (try sessions.min_by(it => it.from)).from,
    to: (try sessions.max_by(it => it.to)).to,
  }
}

// Returns none if no seat has a session. If the seats' repairs were pasted, `repairs` has their
// lines.
pub fn Lounge.new(rows: [Row], take seats: List<Seat>, repairs: [Entry] = []) -> Lounge? {
  claim match result {
    some(lounge) => identical(lounge.seats[..], (old seats)[..])
    none => every seat in old seats { seat.sessions.is_empty() }
  }

  season = try season_of(seats)
  repairs_outside = repairs.filter(it => not it.span.overlaps(season)).map(it => it.line)
  Lounge { rows, seats: Frozen.of(seats), season, repairs_outside }
}

pub fn Lounge.longest_bank(self) -> Int {
  @rows.flat_map(row => row.banks.map(bank => bank.size)).max() else 0
}

pub fn Lounge.banks(self) -> List<List<Size>> { @rows.flat_map(row => row.banks) }

pub fn Lounge.bank_label(self, bank: [Size]) -> Text {
  (first, last) = (@seats[bank[0]].name, @seats[bank[bank.size - 1]].name)
  if bank.size == 1 { first } else { "{first} to {last}" }
}

pub fn Lounge.contents(self) -> Text {
  sessions = @seats.sum(seat => seat.sessions.size).with_noun("session", "sessions")
  repairs = @seats.sum(seat => seat.repairs.size).with_noun("repair", "repairs")
  "{@seats.size.with_noun("seat", "seats")}, {sessions}, {repairs}"
}

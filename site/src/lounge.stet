import ./layout { Row }
import ./seat { Seat }
import ./span { Span }

// A lounge's floor, and what happened at each seat over a season.
pub data Lounge {
  rows: List<Row>,
  seats: Frozen<List<Seat>>,
  season: Span,
  // The line of each repair that has no minute in the season.
  repairs_outside: List<Int> = [],
}

pub fn Lounge.longest_bank(self) -> Int {
  @rows.flat_map(row => row.banks.map(bank => bank.size)).max() else 0
}

pub fn Lounge.banks(self) -> List<List<Size>> { @rows.flat_map(row => row.banks) }

pub fn Lounge.bank_label(self, bank: [Size]) -> Text {
  (first, last) = (@seats[bank[0]].name, @seats[bank[bank.size - 1]].name)
  if bank.size == 1 { first } else { "{first} to {last}" }
}

pub fn Lounge.contents(self) -> Text {
  sessions = @seats.sum(seat => seat.sessions.size).with_noun("session", "sessions")
  repairs = @seats.sum(seat => seat.repairs.size).with_noun("repair", "repairs")
  "{@seats.size.with_noun("seat", "seats")}, {sessions}, {repairs}"
}

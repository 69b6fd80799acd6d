// What the seats' bank numbers say about the floor. Only claims use these.
import ./seat { Seat }

// Banks are numbered upward from 0, so a bank's seats are next to each other in the list.
pub spec fn are_in_bank_order(seats: [Seat]) -> Bool {
  every later in 0..seats.size {
    every earlier in 0..=later { 0 <= seats[earlier].bank <= seats[later].bank }
  }
}

spec fn bank_count(seats: [Seat]) -> Int { (seats.last()?.bank else -1) + 1 }

spec fn names_in_bank(seats: [Seat], bank: Int) -> List<Text> {
  seats.filter(seat => seat.bank == bank).map(seat => seat.name)
}

// The seats' names, bank by bank.
pub spec fn banks_of(seats: [Seat]) -> [List<Text>] {
  opaque
  range_list(0, bank_count(seats)).map(bank => names_in_bank(seats, bank))
}

pub proof fn adds_a_bank(seats: [Seat], added: [Seat]) {
  require are_in_bank_order(seats)
  require added.size > 0 and every seat in added { seat.bank == bank_count(seats) }
  claim banks_of(seats + added) == banks_of(seats) + [added.map(seat => seat.name)]
}

// Whether the seats differ only in their sessions and repairs.
pub spec fn is_same_floor(a: [Seat], b: [Seat]) -> Bool {
  a.size == b.size and every i in 0..a.size { a[i].name == b[i].name and a[i].bank == b[i].bank }
}

pub proof fn keeps_banks(a: [Seat], b: [Seat]) {
  require is_same_floor(a, b)
  claim banks_of(a) == banks_of(b)

  prove every bank in 0..bank_count(a) { names_in_bank(a, bank) == names_in_bank(b, bank) } by {
    prove every n in 0..=a.size { names_in_bank(a[..n], bank) == names_in_bank(b[..n], bank) }
  }
}

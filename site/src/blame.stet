// Which seats are blamed for a lost minute, and for how long in all.
import ./availability { free_seats }
import ./runs { breaks_a_run, run_broken_by }
import ./seat { Seat, Stay }
import ./span { Span, join_minutes }

// A seat that's closed to the group is never blamed, since freeing it wouldn't let them sit there.
spec fn is_to_blame(
  seats: [Seat],
  free: [Bool],
  seat: Int,
  size: Int,
  arrival: Int,
  stay: Int,
) -> Bool {
  breaks_a_run(seats, free, seat, size) and not seats[seat].is_ever_closed(arrival, stay)
}

pub spec fn are_the_breakers(
  listed: [Size],
  seats: [Seat],
  size: Int,
  arrival: Int,
  stay: Int,
) -> Bool {
  free = free_seats(seats, arrival, stay)
  (every i in 1..listed.size { listed[i - 1] < listed[i] }) and every seat: Size {
    listed.has(seat) == is_to_blame(seats, free, seat, size, arrival, stay)
  }
}

// The seats that each, by themselves, keep a group of this size from sitting together.
pub fn breakers(seats: [Seat], free: [Bool], size: Size, arrival: Int, stay: Stay) -> List<Size> {
  require size >= 1
  proved require free == free_seats(seats, arrival, stay)
  claim are_the_breakers(result, seats, size, arrival, stay)

  var found = List<Size>()
  for seat in 0..seats.size {
    invariant every other: Size {
      found.has(other) == (other < seat and is_to_blame(seats, free, other, size, arrival, stay))
    }

    if run_broken_by(seats, free, seat, size) is none { continue }
    if not seats[seat].is_closed_during(arrival, stay) { found.push(seat) }
  }

  found
}

// A minute that was lost to scattering, and the seats that broke a run then. There are none if
// every run had two or more seats in the way.
pub data Loss { minute: Int, breakers: List<Size> }

pub spec fn Loss.blames_rightly(self, seats: [Seat], size: Int, stay: Int) -> Bool {
  opaque

  claim if result {
    every seat in @breakers {
      seat < seats.size and not seats[seat].is_ever_closed(@minute, stay)
    }
  }

  are_the_breakers(@breakers, seats, size, @minute, stay)
}

// `for_repair` is the part of `minutes` in which a repair was in the way.
pub data Culprit { seat: Size, minutes: Int = 0, for_repair: Int = 0 }

spec fn times_blamed(losses: [Loss], seat: Int) -> Int {
  losses.sum(loss => loss.breakers.count(breaker => breaker == seat))
}

spec fn times_blamed_for_repair(seats: [Seat], losses: [Loss], seat: Int, stay: Int) -> Int {
  require 0 <= seat < seats.size

  losses.sum(loss => if seats[seat].is_ever_broken(loss.minute, stay) {
    loss.breakers.count(breaker => breaker == seat)
  } else {
    0
  })
}

// The seats that ever broke a run, with the worst first. Ties are in the order of the floor.
pub fn rank(seats: [Seat], losses: [Loss], stay: Stay) -> List<Culprit> {
  claim every culprit in result {
    culprit.minutes == times_blamed(losses, culprit.seat) and culprit.minutes > 0
  }

  claim every seat in 0..seats.size {
    if times_blamed(losses, seat) > 0 {
      any culprit in result { culprit.seat == seat }
    }
  }

  claim every i in 1..result.size { result[i - 1].minutes >= result[i].minutes }

  // A seat is listed once, and seats that are tied are in the order of the floor.
  claim every later in 0..result.size {
    every earlier in 0..later {
      result[earlier].seat != result[later].seat
        and (result[earlier].minutes > result[later].minutes
          or result[earlier].seat < result[later].seat)
    }
  }

  // A minute is due to repairs if the computer is broken at any time in that stay.
  claim every culprit in result {
    culprit.seat < seats.size
      and culprit.for_repair == times_blamed_for_repair(seats, losses, culprit.seat, stay)
  }

  // An owner is never sent to mend a computer that didn't break, or promised more than it cost.
  claim every culprit in result {
    0 <= culprit.for_repair <= culprit.minutes
      and if seats[culprit.seat].repairs.is_empty() { culprit.for_repair == 0 }
  }

  by_seat(seats, losses, stay)
    .filter(culprit => culprit.minutes > 0)
    .sorted_by(culprit => -culprit.minutes)
}

fn by_seat(seats: [Seat], losses: [Loss], stay: Stay) -> List<Culprit> {
  claim result.size == seats.size
  claim every seat in 0..seats.size {
    result[seat].seat == seat and result[seat].minutes == times_blamed(losses, seat)
  }

  claim every seat in 0..seats.size {
    result[seat].for_repair == times_blamed_for_repair(seats, losses, seat, stay)
  }

  var totals = List.filled_by(seats.size, seat => Culprit { seat })
  for loss in losses {
    for seat in loss.breakers {
      totals[seat].minutes += 1
      if seats[seat].is_broken_during(loss.minute, stay) { totals[seat].for_repair += 1 }
    }
  }

  totals
}

// Seats that are tied share a place.
pub fn place(ranking: [Culprit], culprit: Culprit) -> Int {
  // In a ranking that's worst first, it's the position of the first seat with the same total.
  claim every first, tied in ranking {
    if tied.minutes == culprit.minutes
        and (every other in ranking[..first] { other.minutes > tied.minutes })
        and (every other in ranking[first..] { other.minutes <= tied.minutes }) {
      result == first + 1
    }
  }

  1 + ranking.count(other => other.minutes > culprit.minutes)
}

// The stretches of time in which a seat broke a run.
pub fn spells_of(losses: [Loss], seat: Size) -> List<Span> {
  claim every minute: Int {
    result.any(spell => spell.has(minute))
      == (any loss in losses { loss.minute == minute and loss.breakers.has(seat) })
  }

  join_minutes(losses.filter_map(loss => if loss.breakers.has(seat) {
    some(loss.minute)
  } else {
    none
  }))
}

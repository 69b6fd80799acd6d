// Adds up which seats broke runs.
import ./seat { Seat, Stay }
import ./span { Span, join_minutes }
import ./survey { Loss }

// `for_repair` is the part of `minutes` in which a repair was in the way.
pub data Culprit { seat: Size, minutes: Int = 0, for_repair: Int = 0 }

spec fn times_blamed(losses: [Loss], seat: Int) -> Int {
  losses.sum(loss => loss.breakers.count(breaker => breaker == seat))
}

// The seats that ever broke a run, with the worst first. Ties are in the order of the floor.
pub fn rank(seats: [Seat], losses: [Loss], stay: Stay) -> List<Culprit> {
  claim every culprit in result {
    culprit.minutes == times_blamed(losses, culprit.seat) and culprit.minutes > 0
  }

  claim every seat in 0..seats.size {
    if times_blamed(losses, seat) > 0 {
      any culprit in result { culprit.seat == seat }
    }
  }

  claim every i in 1..result.size { result[i - 1].minutes >= result[i].minutes }

  by_seat(seats, losses, stay)
    .filter(culprit => culprit.minutes > 0)
    .sorted_by(culprit => -culprit.minutes)
}

fn by_seat(seats: [Seat], losses: [Loss], stay: Stay) -> List<Culprit> {
  claim result.size == seats.size
  claim every seat in 0..seats.size {
    result[seat].seat == seat and result[seat].minutes == times_blamed(losses, seat)
  }

  var totals = List.filled_by(seats.size, seat => Culprit { seat })
  for loss in losses {
    for seat in loss.breakers {
      totals[seat].minutes += 1
      if seats[seat].is_broken_during(loss.minute, stay) { totals[seat].for_repair += 1 }
    }
  }

  totals
}

// Seats that are tied share a place.
pub fn place(ranking: [Culprit], culprit: Culprit) -> Int {
  1 + ranking.count(other => other.minutes > culprit.minutes)
}

// The stretches of time in which a seat broke a run.
pub fn spells_of(losses: [Loss], seat: Size) -> List<Span> {
  join_minutes(losses.filter_map(loss => if loss.breakers.has(seat) {
    some(loss.minute)
  } else {
    none
  }))
}

// The floor as a group finds it at one minute.
import ./availability { free_seats }
import ./blame { are_the_breakers, breakers }
import ./kept { Kept, none_kept }
import ./runs { Run }
import ./seat { Seat, Stay }
import ./span { covers }
import ./survey { Survey }
import ./verdict { GroupSize, Vacancy, Verdict, longest_run_decides, verdict_at }

pub table SeatState | label: Str {
  free              | "Free"
  soon              | "Not free for long"
  playing           | "In use"
  broken            | "Broken"
  closed            | "Closed to this group"
}

// A player moves to a spare seat, or has none that isn't kept, or else the computer is broken.
pub type Remedy = move_to(Size) | all_kept | mend

// One seat is all that keeps the group from a run.
pub data NearMiss { seat: Size, run: Run, remedy: Remedy }

// Whether a player could have this seat, and leave the group those from `first` up to `end`.
spec fn is_spare(free: [Bool], kept: Kept, seat: Int, first: Int, end: Int) -> Bool {
  0 <= seat < free.size and free[seat] and not (first <= seat < end) and not kept.has(seat)
}

spec fn has_spare(free: [Bool], kept: Kept, first: Int, end: Int) -> Bool {
  any seat in 0..free.size { is_spare(free, kept, seat, first, end) }
}

// Whether the advice would work: the seat is all that's in the run's way, and a player is only sent
// from a working computer, to a seat outside the run that's free for the group's whole stay and
// isn't kept. They're only left where they are if no run that they break leaves them such a seat.
spec fn NearMiss.is_sound(
  self,
  seats: [Seat],
  kept: Kept,
  size: Int,
  arrival: Int,
  stay: Int,
) -> Bool {
  free = free_seats(seats, arrival, stay)
  @run.size == size
    and runs.is_only_obstacle(seats, free, @seat, @run.first, @run.first + size)
    and (@remedy is :mend) == seats[@seat].is_ever_broken(arrival, stay)
    and match @remedy {
      :move_to(spare) => is_spare(free, kept, spare, @run.first, @run.first + size)
      :all_kept => every first in 0..seats.size {
        if runs.is_only_obstacle(seats, free, @seat, first, first + size) {
          not has_spare(free, kept, first, first + size)
        }
      }
      :mend => true
    }
}

pub data Scene {
  free: Size,
  longest: Run,
  verdict: Verdict,
  // There are only near misses when the seats are scattered.
  near_misses: List<NearMiss>,
}

// Returns none for an arrival that isn't counted, so the floor has no verdict, blame or advice for
// it. The advice sends nobody to the seats in `kept`.
pub fn scene_at(survey: Survey, size: GroupSize, arrival: Int, kept: Kept = none_kept) -> Scene? {
  claim (result is not none) == survey.counts(arrival)
  claim if result is some(found) {
    found == Scene(survey.seats, kept, size, arrival, survey.stay)
  }

  if survey.at(arrival) is none {
    none
  } else {
    Scene(survey.seats, kept, size, arrival, survey.stay)
  }
}

fn Scene.new(seats: [Seat], kept: Kept, size: GroupSize, arrival: Int, stay: Stay) -> Scene {
  claim every i in result.longest.first..result.longest.first + result.longest.size {
    seats[i].bank == seats[result.longest.first].bank and seats[i].is_free_for(arrival, stay)
  }

  // The floor is held to the same rules as the season.
  claim result.verdict == verdict_at(seats, size, arrival, stay)
  claim Vacancy { free: result.free, longest: result.longest.size }.is_true_of(seats, arrival, stay)
  claim if result.verdict == :scattered {
    are_the_breakers(result.near_misses.map(miss => miss.seat), seats, size, arrival, stay)
  } else {
    result.near_misses.is_empty()
  }

  claim every miss in result.near_misses { miss.is_sound(seats, kept, size, arrival, stay) }

  // The advice never goes against the sign, and with no sign every player has somewhere to go.
  claim every miss in result.near_misses {
    (if miss.remedy is :move_to(seat) { not kept.has(seat) })
      and if kept.is_empty() { miss.remedy != :all_kept }
  }

  is_free = seats.map(seat => seat.stays_free(arrival, stay))
  free = is_free.count(it => it)
  longest = runs.longest_run(seats, is_free)
  proof longest_run_decides(seats, is_free, longest, arrival, stay)
  outcome = Vacancy { free, longest: longest.size }.verdict(size)
  Scene {
    free,
    longest,
    verdict: outcome,
    near_misses: if outcome == :scattered {
      breakers(seats, is_free, size, arrival, stay)
        .map(seat => near_miss(seats, kept, is_free, seat, size, arrival, stay))
    } else {
      []
    },
  }
}

spec fn state_at(seat: Seat, arrival: Int, stay: Int) -> SeatState {
  if seat.is_free_for(arrival, stay) { return :free }
  if seat.is_broken_at(arrival) { return :broken }
  if covers(seat.sessions, arrival) { return :playing }
  if seat.is_ever_closed(arrival, stay) { :closed } else { :soon }
}

pub fn state_of(seat: Seat, arrival: Int, stay: Stay) -> SeatState {
  claim result == state_at(seat, arrival, stay)

  if seat.is_broken_during(arrival, 1) { return :broken }
  if seat.sessions.any(session => session.has(arrival)) { return :playing }
  if seat.is_closed_during(arrival, stay) { return :closed }
  if seat.stays_free(arrival, stay) { :free } else { :soon }
}

// The run that a blamed seat breaks, and what would free it.
fn near_miss(
  seats: [Seat],
  kept: Kept,
  is_free: [Bool],
  seat: Size,
  size: GroupSize,
  arrival: Int,
  stay: Stay,
) -> NearMiss {
  proved require is_free == free_seats(seats, arrival, stay)
  proved require is_free.count(it => it) >= size and runs.breaks_a_run(seats, is_free, seat, size)
  claim result.seat == seat and result.is_sound(seats, kept, size, arrival, stay)
  claim if kept.is_empty() { result.remedy != :all_kept }

  run = runs.run_broken_by(seats, is_free, seat, size) else panic("a blamed seat breaks a run")
  if seats[seat].is_broken_during(arrival, stay) { return NearMiss { seat, run, remedy: :mend } }
  proof a_seat_is_spare(is_free, seat, run.first, run.first + size)
  find_move(seats, kept, is_free, seat, size) else NearMiss { seat, run, remedy: :all_kept }
}

proof fn a_seat_is_spare(is_free: [Bool], taken: Int, first: Int, end: Int) {
  require 0 <= first <= taken < end <= is_free.size and not is_free[taken]
  require is_free.count(it => it) >= end - first
  claim has_spare(is_free, none_kept, first, end)

  // The run holds too few of the free seats, so one is before it or after it.
  prove is_free[first..end].count(it => it) < end - first
}

// Each run that the player breaks is tried, since the only seat that they may have could be in the
// first of them.
fn find_move(seats: [Seat], kept: Kept, is_free: [Bool], seat: Size, size: GroupSize) -> NearMiss? {
  proved require is_free.size == seats.size and seat < seats.size
  claim match result {
    some(miss) => miss.seat == seat
      and miss.run.size == size
      and runs.is_only_obstacle(seats, is_free, seat, miss.run.first, miss.run.first + size)
      and miss.remedy is :move_to(spare)
      and is_spare(is_free, kept, spare, miss.run.first, miss.run.first + size)
    none => every first in 0..seats.size {
      if runs.is_only_obstacle(seats, is_free, seat, first, first + size) {
        not has_spare(is_free, kept, first, first + size)
      }
    }
  }

  for first in max(seat + 1 - size, 0)..=min(seat, seats.size - size) {
    run = Run { first, size }
    if runs.is_broken_only_by(seats, is_free, run, seat)
        and spare_seat(is_free, kept, run) is some(spare) {
      return NearMiss { seat, run, remedy: :move_to(spare) }
    }
  }

  none
}

fn spare_seat(is_free: [Bool], kept: Kept, run: Run) -> Size? {
  claim match result {
    some(seat) => is_spare(is_free, kept, seat, run.first, run.first + run.size)
    none => not has_spare(is_free, kept, run.first, run.first + run.size)
  }

  for seat in 0..is_free.size {
    if is_free[seat] and not run.has(seat) and not kept.has(seat) { return seat }
  }

  none
}

// Moving a player is easier than mending a computer, so that's suggested first.
pub fn Scene.easiest_fix(self) -> NearMiss? {
  claim match result {
    some(fix) => @near_misses.has(fix)
      and (fix.remedy is :mend) == @near_misses.all(miss => miss.remedy is :mend)
      and (fix.remedy is :move_to(_)) == @near_misses.any(miss => miss.remedy is :move_to(_))
    none => @near_misses.is_empty()
  }

  @near_misses.min_by(miss => (miss.remedy is :mend, miss.remedy is :all_kept))
}

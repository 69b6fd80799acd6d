// The floor as a group finds it at one minute.
import ./availability { free_seats }
import ./breaks { is_judged }
import ./runs { Run }
import ./seat { Seat, Stay }
import ./survey { Survey }
import ./verdict { GroupSize, Vacancy, Verdict, longest_run_decides, verdict_at }

pub table SeatState | label: Str {
  free              | "Free"
  soon              | "Not free for long"
  playing           | "In use"
  broken            | "Broken"
}

// One seat is all that keeps the group from a run. If a player has it, `spare` is a seat outside
// the run that they could have had. It's none if the computer is broken.
pub data NearMiss { seat: Size, run: Run, spare: Size? }

// Whether the advice would work: the seat is all that's in the run's way, and a player is only sent
// from a working computer, to a seat outside the run that's free for the group's whole stay.
spec fn NearMiss.is_sound(self, seats: [Seat], size: Int, arrival: Int, stay: Int) -> Bool {
  free = free_seats(seats, arrival, stay)
  @run.size == size
    and runs.is_only_obstacle(seats, free, @seat, @run.first, @run.first + size)
    and (@spare is none) == seats[@seat].is_ever_broken(arrival, stay)
    and if @spare is some(spare) {
      spare < seats.size and free[spare] and not (@run.first <= spare < @run.first + size)
    }
}

pub data Scene {
  free: Size,
  longest: Run,
  verdict: Verdict,
  // There are only near misses when the seats are scattered.
  near_misses: List<NearMiss>,
}

// Returns none for an arrival that isn't judged, so the floor has no verdict, blame or advice for
// it.
pub fn scene_at(survey: Survey, size: GroupSize, arrival: Int) -> Scene? {
  claim (result is not none) == is_judged(survey.seats, survey.season, arrival, survey.stay)
  claim if result is some(found) { found == Scene(survey.seats, size, arrival, survey.stay) }

  if survey.at(arrival) is none { none } else { Scene(survey.seats, size, arrival, survey.stay) }
}

fn Scene.new(seats: [Seat], size: GroupSize, arrival: Int, stay: Stay) -> Scene {
  claim every i in result.longest.first..result.longest.first + result.longest.size {
    seats[i].bank == seats[result.longest.first].bank and seats[i].is_free_for(arrival, stay)
  }

  // The floor is held to the same rules as the season.
  claim result.verdict == verdict_at(seats, size, arrival, stay)
  claim Vacancy { free: result.free, longest: result.longest.size }.is_true_of(seats, arrival, stay)
  claim if result.verdict == :scattered {
    runs.are_the_breakers(
      result.near_misses.map(miss => miss.seat),
      seats,
      free_seats(seats, arrival, stay),
      size,
    )
  } else {
    result.near_misses.is_empty()
  }

  claim every miss in result.near_misses { miss.is_sound(seats, size, arrival, stay) }

  is_free = seats.map(seat => seat.stays_free(arrival, stay))
  free = is_free.count(it => it)
  longest = runs.longest_run(seats, is_free)
  proof longest_run_decides(seats, is_free, longest, arrival, stay)
  outcome = Vacancy { free, longest: longest.size }.verdict(size)
  Scene {
    free,
    longest,
    verdict: outcome,
    near_misses: if outcome == :scattered {
      near_misses(seats, is_free, size, arrival, stay)
    } else {
      []
    },
  }
}

spec fn state_at(seat: Seat, arrival: Int, stay: Int) -> SeatState {
  if seat.is_free_for(arrival, stay) { return :free }
  if seat.is_free_at(arrival) { return :soon }
  if seat.is_broken_at(arrival) { :broken } else { :playing }
}

pub fn state_of(seat: Seat, arrival: Int, stay: Stay) -> SeatState {
  claim result == state_at(seat, arrival, stay)

  if seat.is_broken_during(arrival, 1) { return :broken }
  if not seat.stays_free(arrival, 1) { return :playing }
  if seat.stays_free(arrival, stay) { :free } else { :soon }
}

fn near_misses(
  seats: [Seat],
  is_free: [Bool],
  size: GroupSize,
  arrival: Int,
  stay: Stay,
) -> List<NearMiss> {
  proved require is_free == free_seats(seats, arrival, stay)
  proved require is_free.count(it => it) >= size
  claim runs.are_the_breakers(result.map(miss => miss.seat), seats, is_free, size)
  claim every miss in result { miss.is_sound(seats, size, arrival, stay) }

  var found = List<NearMiss>()
  for seat in 0..seats.size {
    invariant every other: Size {
      found.map(miss => miss.seat).has(other)
        == (other < seat and runs.breaks_a_run(seats, is_free, other, size))
    }

    run = runs.run_broken_by(seats, is_free, seat, size) else continue
    spare = if seats[seat].is_broken_during(arrival, stay) {
      none
    } else {
      proof a_seat_is_spare(is_free, seat, run.first, run.first + size)
      some(spare_seat(is_free, run))
    }

    found.push(NearMiss { seat, run, spare })
  }

  found
}

spec fn has_spare(is_free: [Bool], first: Int, end: Int) -> Bool {
  any seat in 0..is_free.size { is_free[seat] and not (first <= seat < end) }
}

proof fn a_seat_is_spare(is_free: [Bool], taken: Int, first: Int, end: Int) {
  require 0 <= first <= taken < end <= is_free.size and not is_free[taken]
  require is_free.count(it => it) >= end - first
  claim has_spare(is_free, first, end)

  // The run holds too few of the free seats, so one is before it or after it.
  prove is_free[first..end].count(it => it) < end - first
}

fn spare_seat(is_free: [Bool], run: Run) -> Size {
  proved require has_spare(is_free, run.first, run.first + run.size)
  claim result < is_free.size
    and is_free[result]
    and not (run.first <= result < run.first + run.size)

  for seat in 0..is_free.size {
    if is_free[seat] and not run.has(seat) { return seat }
  }

  panic("there are free seats for the whole group, and the run holds one fewer")
}

// Moving a player is easier than mending a computer, so that's suggested first.
pub fn Scene.easiest_fix(self) -> NearMiss? {
  claim match result {
    some(fix) =>
      @near_misses.has(fix) and (fix.spare is none) == @near_misses.all(miss => miss.spare is none)
    none => @near_misses.is_empty()
  }

  @near_misses.min_by(miss => miss.spare is none)
}

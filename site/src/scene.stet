// The floor as a group finds it at one minute.
import ./runs { Run }
import ./seat { Seat, Stay }
import ./verdict { GroupSize, Vacancy, Verdict }

pub table SeatState | label: Str {
  free              | "Free"
  soon              | "Not free for long"
  playing           | "In use"
  broken            | "Broken"
}

// One seat is all that keeps the group from a run. If a player has it, `spare` is a seat outside
// the run that they could have had. It's none if the computer is broken.
pub data NearMiss { seat: Size, run: Run, spare: Size? }

pub data Scene {
  states: List<SeatState>,
  free: Size,
  longest: Run,
  verdict: Verdict,
  // There are only near misses when the seats are scattered.
  near_misses: List<NearMiss>,
}

pub fn Scene.new(seats: [Seat], size: GroupSize, arrival: Int, stay: Stay) -> Scene {
  claim every i in result.longest.first..result.longest.first + result.longest.size {
    seats[i].bank == seats[result.longest.first].bank and seats[i].is_free_for(arrival, stay)
  }

  is_free = seats.map(seat => seat.stays_free(arrival, stay))
  free = is_free.count(it => it)
  longest = runs.longest_run(seats, is_free)
  outcome = Vacancy { free, longest: longest.size }.verdict(size)
  Scene {
    states: seats.map(seat => state_of(seat, arrival, stay)),
    free,
    longest,
    verdict: outcome,
    near_misses: if outcome == :scattered {
      near_misses(seats, is_free, size, arrival, stay)
    } else {
      []
    },
  }
}

fn state_of(seat: Seat, arrival: Int, stay: Stay) -> SeatState {
  if seat.is_broken_during(arrival, 1) { return :broken }
  if not seat.stays_free(arrival, 1) { return :playing }
  if seat.stays_free(arrival, stay) { :free } else { :soon }
}

fn near_misses(
  seats: [Seat],
  is_free: [Bool],
  size: GroupSize,
  arrival: Int,
  stay: Stay,
) -> List<NearMiss> {
  var found = List<NearMiss>()
  for seat in 0..seats.size {
    run = runs.run_broken_by(seats, is_free, seat, size) else continue
    spare = if seats[seat].is_broken_during(arrival, stay) {
      none
    } else {
      some(spare_seat(is_free, run))
    }

    found.push(NearMiss { seat, run, spare })
  }

  found
}

fn spare_seat(is_free: [Bool], run: Run) -> Size {
  for seat in 0..is_free.size {
    if is_free[seat] and not run.has(seat) { return seat }
  }

  panic("there are free seats for the whole group, and the run holds one fewer")
}

// Moving a player is easier than mending a computer, so that's suggested first.
pub fn Scene.easiest_fix(self) -> NearMiss? { @near_misses.min_by(miss => miss.spare is none) }

// What a group finds when it walks in. The brief's three rules are stated here.
import ./availability { Availability, free_seats }
import ./runs { Run, is_run, longest_run }
import ./seat { Seat }

pub type GroupSize = Size where it >= 1

// A group sits together, or finds enough seats that are scattered, or finds too few.
pub type Verdict = together | scattered | full

// Whether a group can have `size` seats from `first` on: there's no aisle among them, and at no
// minute of the stay is any of them taken, broken or closed to the group.
spec fn can_sit(seats: [Seat], first: Int, size: Int, arrival: Int, stay: Int) -> Bool {
  0 <= first and first + size <= seats.size and every i in first..first + size {
    seats[i].bank == seats[first].bank and seats[i].is_free_for(arrival, stay)
  }
}

spec fn fits(seats: [Seat], size: Int, arrival: Int, stay: Int) -> Bool {
  any first in 0..seats.size { can_sit(seats, first, size, arrival, stay) }
}

// The right answer, straight from the records. The code is proved to agree with this.
pub spec fn verdict_at(seats: [Seat], size: Int, arrival: Int, stay: Int) -> Verdict {
  if fits(seats, size, arrival, stay) { return :together }
  if seats.count(seat => seat.is_free_for(arrival, stay)) >= size { :scattered } else { :full }
}

// This is the brief's third rule: an owner is never told to rearrange a lounge that was simply too
// busy. Nothing has to call it. It's proved of `verdict_at`, so it holds of the totals, the strips
// and the floor, which are all proved to give that verdict.
pub proof fn scattered_means_enough_seats(
  seats: [Seat],
  size: Int,
  arrival: Int,
  stay: Int,
  minute: Int,
) {
  require verdict_at(seats, size, arrival, stay) == :scattered
  require arrival <= minute < arrival + stay
  claim seats.count(seat => seat.is_free_at(minute)) >= size
}

// How many seats stay free for a whole stay, and the most of them that are side by side.
pub data Vacancy { free: Size, longest: Size }

pub fn Vacancy.verdict(self, size: GroupSize) -> Verdict {
  if @longest >= size { :together } else if @free >= size { :scattered } else { :full }
}

pub spec fn Vacancy.is_true_of(self, seats: [Seat], arrival: Int, stay: Int) -> Bool {
  @free == seats.count(seat => seat.is_free_for(arrival, stay))
    and every size: GroupSize { @verdict(size) == verdict_at(seats, size, arrival, stay) }
}

pub fn vacancy_at(edit availability: Availability, arrival: Int) -> Vacancy {
  spec seats = old availability.seats
  spec stay = old availability.stay
  claim identical(availability.seats, seats) and availability.stay == stay
  claim result.is_true_of(seats, arrival, stay)

  free = availability.at(arrival)
  run = longest_run(availability.seats, free)
  proof longest_run_decides(seats, free, run, arrival, stay)
  Vacancy { free: free.count(is_free => is_free), longest: run.size }
}

pub proof fn longest_run_decides(seats: [Seat], free: [Bool], run: Run, arrival: Int, stay: Int) {
  require free == free_seats(seats, arrival, stay)
  require is_run(seats, free, run.first, run.first + run.size)
  require every first in 0..seats.size {
    every end in first..=seats.size {
      if is_run(seats, free, first, end) { end - first <= run.size }
    }
  }

  claim every size: GroupSize { fits(seats, size, arrival, stay) == (size <= run.size) }

  // Any group up to the run's size can sit at its start, and no larger one can sit anywhere.
  prove every size in 1..=run.size { can_sit(seats, run.first, size, arrival, stay) }
  prove every size: GroupSize {
    every first in 0..seats.size {
      if can_sit(seats, first, size, arrival, stay) {
        is_run(seats, free, first, first + size) and size <= run.size
      }
    }
  }
}

// The floor and the season work out a minute separately, and each is proved to be true of it. This
// says that only one vacancy can be, so the floor's free seats and longest run are those in the
// plots. Nothing has to call it either.
pub proof fn true_vacancies_agree(a: Vacancy, b: Vacancy, seats: [Seat], arrival: Int, stay: Int) {
  require a.is_true_of(seats, arrival, stay) and b.is_true_of(seats, arrival, stay)
  claim a == b
}

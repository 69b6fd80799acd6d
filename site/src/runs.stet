// Runs of free seats at one moment. Seats are listed row by row, from left to right, and `free` has
// an answer for each of them.
import ./seat { Seat }

pub data Run { first: Size, size: Size }

pub fn Run.has(self, seat: Int) -> Bool { @first <= seat < @first + @size }

// Whether the seats from `first` up to `end` are all free, with no aisle among them.
pub spec fn is_run(seats: [Seat], free: [Bool], first: Int, end: Int) -> Bool {
  0 <= first <= end <= seats.size
    and free.size == seats.size
    and every i in first..end { free[i] and seats[i].bank == seats[first].bank }
}

// The first of the longest runs. Its size is 0 if no seat is free.
pub fn longest_run(seats: [Seat], free: [Bool]) -> Run {
  require free.size == seats.size
  claim is_run(seats, free, result.first, result.first + result.size)
  claim every first in 0..seats.size {
    every end in first..=seats.size {
      if is_run(seats, free, first, end) { end - first <= result.size }
    }
  }

  var best_first = 0, best_size = 0, start = 0
  for i in 0..seats.size {
    // `start` is where the run that has reached this seat begins.
    invariant is_run(seats, free, start, i)
    invariant every first in 0..start { not is_run(seats, free, first, i) }

    if not free[i] {
      start = i + 1
      continue
    }

    if seats[i].bank != seats[start].bank { start = i }
    if i + 1 - start > best_size {
      best_first = start
      best_size = i + 1 - start
    }
  }

  Run { first: best_first, size: best_size }
}

// Whether those seats would be a run, but for this one among them.
pub spec fn is_only_obstacle(seats: [Seat], free: [Bool], seat: Int, first: Int, end: Int) -> Bool {
  0 <= first <= seat < end <= seats.size
    and free.size == seats.size
    and every i in first..end { free[i] == (i != seat) and seats[i].bank == seats[seat].bank }
}

// Whether freeing this seat alone would make a run of this size.
pub spec fn breaks_a_run(seats: [Seat], free: [Bool], seat: Int, size: Int) -> Bool {
  any first in 0..seats.size { is_only_obstacle(seats, free, seat, first, first + size) }
}

pub fn is_broken_only_by(seats: [Seat], free: [Bool], run: Run, seat: Size) -> Bool {
  require free.size == seats.size and run.has(seat) and run.first + run.size <= seats.size
  claim result == is_only_obstacle(seats, free, seat, run.first, run.first + run.size)

  for i in run.first..run.first + run.size {
    if free[i] == (i == seat) or seats[i].bank != seats[seat].bank { return false }
  }

  true
}

// The run of `size` seats that this seat alone breaks, if there is one.
pub fn run_broken_by(seats: [Seat], free: [Bool], seat: Size, size: Size) -> Run? {
  require free.size == seats.size and seat < seats.size and size >= 1
  claim match result {
    some(run) =>
      run.size == size and is_only_obstacle(seats, free, seat, run.first, run.first + size)
    none => not breaks_a_run(seats, free, seat, size)
  }

  if free[seat] { return none }
  bank = seats[seat].bank
  var first: Int = seat, end = seat + 1
  while end - first < size and first > 0 and free[first - 1] and seats[first - 1].bank == bank {
    first -= 1
  }

  while end - first < size and end < seats.size and free[end] and seats[end].bank == bank {
    end += 1
  }

  if end - first == size { Run { first, size } } else { none }
}

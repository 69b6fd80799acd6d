// An invented autumn at a lounge of sixty seats. It's simulated from a fixed seed, so it's the same
// on every visit and needs no download.
import random
import time
import ./calendar { day, hour, week }
import ./layout { Layout }
import ./lounge { Lounge }
import ./seat { Seat }
import ./span { Span }

const rows = """
  Window: A1-A6 | A7-A12
  Front: B1-B6 | B7-B12
  Middle: C1-C8 | C9-C12
  Back: D1-D8 | D9-D12
  Arena: E1-E10 | E11-E12
  """

const opening = calendar.midnight(time.Date { year: 2026, month: 8, day: 31 })
const closing = opening + 13 * week

// Each repair is a seat, the day of the season on which it broke, and how many days it was out.
const repairs = [
  ("A3", 9, 4), ("E6", 20, 19), ("B9", 44, 2), ("D4", 58, 12), ("C11", 66, 8), ("B4", 79, 9),
]

// Parties that arrive in each hour of the day.
const school_day = [3, 2, 2, 1, 1, 1, 1, 1, 1, 2, 2, 2, 3, 3, 3, 4, 6, 5, 4, 7, 8, 7, 4, 3]
const day_off = [5, 4, 2, 2, 1, 1, 1, 1, 2, 2, 3, 4, 7, 14, 22, 24, 18, 9, 7, 16, 22, 15, 7, 5]

// How busy each week is. Midterms empty the lounge, and it fills up after the college entrance
// exam.
const weekly_demand = [0.9, 0.92, 0.96, 1.08, 0.92, 0.72, 0.64, 1.04, 0.98, 0.94, 0.9, 1.12, 1.24]
const holidays = [24, 25, 35, 39]

// How common parties of one to five are.
const party_weights = [66.0, 18.0, 6.0, 3.0, 7.0]

type Simulation { seats: List<Seat>, taken_until: List<Int>, rng: random.Rng }

pub fn sample_season() -> Lounge {
  layout = Layout.read(rows)
  var simulation = Simulation {
    seats: seats_with_repairs(layout),
    taken_until: List.filled(layout.seats.size, opening),
    rng: random.new(2026),
  }

  regulars_seat = layout.find("C5") else panic("the sample has this seat")
  for minute in opening..closing {
    // A regular comes after school every day, and always wants the same seat.
    if minute % day == 14 * hour and simulation.can_take(regulars_seat, minute, 8 * hour) {
      simulation.occupy(regulars_seat, minute, simulation.rng.between(6 * hour, 8 * hour))
    }

    if simulation.rng.chance(parties_per_hour(minute) / F64(hour)) {
      simulation.admit_party(minute)
    }
  }

  Lounge(layout.rows, simulation.seats) else panic("the sample has sessions")
}

fn seats_with_repairs(layout: Layout) -> List<Seat> {
  var seats = layout.seats
  for (name, first_day, days) in repairs {
    position = layout.find(name) else panic("the sample has this seat")
    from = opening + first_day * day + 11 * hour
    seats[position].repairs.push(Span { from, to: from + days * day })
  }

  seats
}

fn parties_per_hour(minute: Int) -> F64 {
  elapsed = minute - opening
  is_off = elapsed % week >= 4 * day + 17 * hour or holidays.has(elapsed / day)
  hour_of_day = elapsed % day / hour
  F64(if is_off { day_off[hour_of_day] } else { school_day[hour_of_day] })
    * weekly_demand[elapsed / week]
}

// A party that can't sit together leaves, and so is missing from the records, as in a real lounge.
fn Simulation.admit_party(edit self, minute: Int) {
  size = 1 + (@rng.weighted(party_weights) else panic("the weights aren't all zero"))
  stay = @rng.between(30, 110) + @rng.between(0, 130)
  first = @choose_place(size, minute, stay) else return
  for seat in first..first + size { @occupy(seat, minute, stay) }
}

// People avoid sitting next to a stranger, which is what scatters the free seats.
fn Simulation.choose_place(edit self, size: Int, minute: Int, stay: Int) -> Int? {
  var appeal = List.filled(@seats.size, 0.0), run = 0
  for last, seat in @seats {
    if last > 0 and @seats[last - 1].bank != seat.bank { run = 0 }
    run = if @can_take(last, minute, stay) { run + 1 } else { 0 }
    if run < size { continue }
    first = last + 1 - size
    is_crowded =
      @has_player(first - 1, seat.bank, minute) or @has_player(last + 1, seat.bank, minute)
    appeal[first] = if is_crowded { 1.0 } else { 3.0 }
  }

  @rng.weighted(appeal)
}

fn Simulation.has_player(self, seat: Int, bank: Int, minute: Int) -> Bool {
  @seats.get(seat)?.bank == bank and @taken_until[seat] > minute
}

fn Simulation.can_take(self, seat: Int, minute: Int, stay: Int) -> Bool {
  @taken_until[seat] <= minute and not @seats[seat].is_broken_during(minute, stay)
}

fn Simulation.occupy(edit self, seat: Int, minute: Int, stay: Int) {
  @taken_until[seat] = minute + stay
  @seats[seat].sessions.push(Span { from: minute, to: min(minute + stay, closing) })
}

test "no seat in the sample is used twice at once, or while it's broken" {
  lounge = sample_season()
  expect lounge.seats.size == 60
  for seat in lounge.seats {
    busy = (seat.sessions + seat.repairs).sorted_by(span => span.from)
    expect busy.size > 100
    for i in 1..busy.size { expect busy[i - 1].to <= busy[i].from }
  }
}

test "the sample's season starts with its first session, at 00:37" {
  lounge = sample_season()
  expect calendar.moment_label(lounge.season.from) == "Mon 31 Aug, 00:37"
  expect lounge.season.to == closing
  expect lounge.contents() == "60 seats, 14,482 sessions, 6 repairs"
}

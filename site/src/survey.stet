// A whole season, judged as if a group had walked in at every minute of it.
import ./availability { Availability, free_seats }
import ./breaks { is_judged }
import ./runs
import ./seat { Seat, Stay }
import ./span { Span }
import ./verdict { GroupSize, Vacancy, Verdict, vacancy_at, verdict_at }

pub type Survey {
  pub readonly seats: Frozen<List<Seat>>,
  pub readonly stay: Stay,
  pub readonly start: Int,
  // There's one for each minute from `start` on.
  pub readonly vacancies: List<Vacancy>,
}
  claim every i in 0..@vacancies.size { @vacancies[i].is_true_of(@seats, @start + i, @stay) }

// A stay that would outlast the season isn't judged, since the records can't say how it ends.
pub fn Survey.new(seats: Frozen<List<Seat>>, season: Span, stay: Stay) -> Survey {
  claim identical(result.seats, seats) and result.stay == stay and result.start == season.from
  claim result.vacancies.size == max(season.to - season.from - stay + 1, 0)
  claim every arrival: Int {
    (result.at(arrival) is not none) == is_judged(seats, season, arrival, stay)
  }

  var availability = Availability(seats, season.from, stay)
  var vacancies = List<Vacancy>()
  for i in 0..season.minutes() - stay + 1 {
    vacancies.push(vacancy_at(edit availability, season.from + i))
  }

  Survey { seats, stay, start: season.from, vacancies }
}

pub fn Survey.judged(self) -> Span? { Span.between(@start, @start + @vacancies.size) }

// Returns none for a minute that wasn't judged.
pub fn Survey.at(self, minute: Int) -> Vacancy? {
  claim (result is not none) == (@start <= minute < @start + @vacancies.size)
  claim if result is some(vacancy) { vacancy.is_true_of(@seats, minute, @stay) }

  @vacancies.get(minute - @start)
}

// The vacancies of the minutes in a span that were judged.
pub fn Survey.during(self, span: Span) -> [Vacancy] {
  spec first = max(span.from, @start)
  claim result.size == max(min(span.to, @start + @vacancies.size) - first, 0)
  claim every i, vacancy in result { vacancy.is_true_of(@seats, first + i, @stay) }

  count = @vacancies.size
  @vacancies[(span.from - @start).clamp(0, count)..(span.to - @start).clamp(0, count)]
}

// How many of the judged minutes from `from` until `to` truly had this verdict.
pub spec fn Survey.minutes_between(self, from: Int, to: Int, wanted: Verdict, size: Int) -> Int {
  opaque
  range_list(0, @vacancies.size)
    .count(i => from <= @start + i < to and verdict_at(@seats, size, @start + i, @stay) == wanted)
}

pub spec fn Survey.season_total(self, wanted: Verdict, size: Int) -> Int {
  range_list(0, @vacancies.size).count(i => verdict_at(@seats, size, @start + i, @stay) == wanted)
}

pub fn Survey.minutes_of(self, wanted: Verdict, size: GroupSize) -> Size {
  claim result == @season_total(wanted, size)

  @vacancies.count(vacancy => vacancy.verdict(size) == wanted)
}

// A minute that was lost to scattering, and the seats that broke a run then. There are none if
// every run had two or more seats in the way.
pub data Loss { minute: Int, breakers: List<Size> }

pub fn Survey.losses(self, size: GroupSize) -> List<Loss> {
  // The headline's figure is the season's.
  claim result.size == @season_total(:scattered, size)

  // These are just the scattered minutes, each listed once.
  claim every i in 1..result.size { result[i - 1].minute < result[i].minute }
  claim every loss in result {
    @start <= loss.minute < @start + @vacancies.size
      and verdict_at(@seats, size, loss.minute, @stay) == :scattered
  }

  claim every i in 0..@vacancies.size {
    if verdict_at(@seats, size, @start + i, @stay) == :scattered {
      any loss in result { loss.minute == @start + i }
    }
  }

  claim every loss in result {
    runs.are_the_breakers(loss.breakers, @seats, free_seats(@seats, loss.minute, @stay), size)
  }

  // At every minute of a stay that's called lost, there were seats for the whole group.
  claim every loss in result {
    every minute in loss.minute..loss.minute + @stay {
      @seats.count(seat => seat.is_free_at(minute)) >= size
    }
  }

  var availability = Availability(@seats, @start, @stay)
  var losses = List<Loss>()
  for i, vacancy in @vacancies {
    // The prover can find this by itself, but only by a long search.
    invariant every loss in losses {
      runs.are_the_breakers(loss.breakers, @seats, free_seats(@seats, loss.minute, @stay), size)
    }

    if vacancy.verdict(size) != :scattered { continue }
    minute = @start + i
    losses.push(Loss { minute, breakers: runs.breakers(@seats, availability.at(minute), size) })
  }

  losses
}

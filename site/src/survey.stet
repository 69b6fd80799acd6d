// A season, judged as if a group had walked in at every minute of it, or of some of its dates.
import ./availability { Availability }
import ./blame { Loss }
import ./breaks { are_the_breaks, find_breaks, is_in_a_break, is_judged, judged_arrivals }
import ./seat { Seat, Stay }
import ./span { Span }
import ./verdict { GroupSize, Vacancy, Verdict, vacancy_at, verdict_at }

pub type Survey {
  pub readonly seats: Frozen<List<Seat>>,
  pub readonly season: Span,
  // Only the groups that arrive in this span are counted, though their stays may run past its end.
  pub readonly dates: Span,
  pub readonly stay: Stay,
  pub readonly breaks: List<Span>,
  // There's one for each arrival whose stay is inside the season. It's none if that meets a break,
  // or the arrival is outside the dates.
  pub readonly vacancies: List<Vacancy?>,
}
  claim are_the_breaks(@breaks, @seats, @season)
  claim @vacancies.size == max(@season.to - @season.from - @stay + 1, 0)
  claim every i in 0..@vacancies.size {
    is_right(@vacancies[i], @seats, @season, @dates, @season.from + i, @stay)
  }

spec fn is_right(
  found: Vacancy?,
  seats: [Seat],
  season: Span,
  dates: Span,
  arrival: Int,
  stay: Int,
) -> Bool {
  (found is not none)
      == (dates.from <= arrival < dates.to and is_judged(seats, season, arrival, stay))
    and if found is some(vacancy) { vacancy.is_true_of(seats, arrival, stay) }
}

// A stay that would outlast the season isn't judged, since the records can't say how it ends. Nor
// is one that meets a break, when the lounge may not have been open.
pub fn Survey.new(seats: Frozen<List<Seat>>, season: Span, stay: Stay) -> Survey {
  claim identical(result.seats, seats) and result.stay == stay and result.season == season
  claim result.dates == season

  found = find_breaks(seats, season)
  var availability = Availability(seats, season.from, stay)
  var vacancies = List<Vacancy?>()
  for i, is_wanted in judged_arrivals(seats, season, found, stay) {
    vacancies.push(
      if is_wanted { some(vacancy_at(edit availability, season.from + i)) } else { none }
    )
  }

  Survey { seats, season, dates: season, stay, breaks: found, vacancies }
}

// Narrows a whole season's survey to the groups that arrive on some dates. Its breaks and its end
// are still the season's, so each of those groups finds just what it did before.
pub fn Survey.on(self, dates: Span) -> Survey {
  require @dates == @season
  claim identical(result.seats, @seats) and result.stay == @stay and result.season == @season
  claim result.dates == dates and result.breaks == @breaks

  // Each total has the season's groups that arrive on those dates, and no others.
  claim every wanted: Verdict {
    every size: GroupSize {
      result.season_total(wanted, size) == @minutes_between(dates.from, dates.to, wanted, size)
    }
  }

  // With the whole season picked, nothing changes.
  claim if dates.from <= @season.from and @season.to <= dates.to { result.vacancies == @vacancies }

  vacancies = List.filled_by(@vacancies.size, i => if dates.has(@season.from + i) {
    @vacancies[i]
  } else {
    none
  })

  Survey { seats: @seats, season: @season, dates, stay: @stay, breaks: @breaks, vacancies }
}

// The arrivals on the dates whose stays are inside the season, whether or not they're judged.
pub fn Survey.arrivals(self) -> Span? {
  claim every minute: Int {
    (result is some(found) and found.from <= minute < found.to)
      == (@dates.from <= minute < @dates.to and @season.from <= minute <= @season.to - @stay)
  }

  Span.between(max(@season.from, @dates.from), min(@season.from + @vacancies.size, @dates.to))
}

// Whether an arrival is on the dates, and is judged.
pub spec fn Survey.counts(self, arrival: Int) -> Bool {
  @dates.from <= arrival < @dates.to and is_judged(@seats, @season, arrival, @stay)
}

// Returns none for a minute that isn't counted.
pub fn Survey.at(self, minute: Int) -> Vacancy? {
  claim (result is not none) == @counts(minute)
  claim if result is some(vacancy) { vacancy.is_true_of(@seats, minute, @stay) }

  try @vacancies.get(minute - @season.from)
}

// The vacancies of the minutes in a span whose stays are inside the season.
pub fn Survey.during(self, span: Span) -> [Vacancy?] {
  spec first = max(span.from, @season.from)
  claim result.size == max(min(span.to, @season.from + @vacancies.size) - first, 0)
  claim every i, found in result { is_right(found, @seats, @season, @dates, first + i, @stay) }

  count = @vacancies.size
  @vacancies[(span.from - @season.from).clamp(0, count)..(span.to - @season.from).clamp(0, count)]
}

pub fn Survey.first_judged(self, span: Span) -> Int? {
  max(span.from, @season.from) + try @during(span).find_where(vacancy => vacancy is not none)
}

// Whether an arrival is counted, and truly had this verdict.
pub spec fn Survey.had(self, arrival: Int, wanted: Verdict, size: Int) -> Bool {
  @counts(arrival) and verdict_at(@seats, size, arrival, @stay) == wanted
}

// How many of the judged minutes from `from` until `to` truly had this verdict.
pub spec fn Survey.minutes_between(self, from: Int, to: Int, wanted: Verdict, size: Int) -> Int {
  opaque
  range_list(0, @vacancies.size)
    .count(i => from <= @season.from + i < to and @had(@season.from + i, wanted, size))
}

pub spec fn Survey.season_total(self, wanted: Verdict, size: Int) -> Int {
  range_list(0, @vacancies.size).count(i => @had(@season.from + i, wanted, size))
}

pub fn Survey.minutes_of(self, wanted: Verdict, size: GroupSize) -> Size {
  claim result == @season_total(wanted, size)

  @vacancies.count(vacancy => vacancy?.verdict(size) == wanted)
}

pub fn Survey.minutes_judged(self) -> Size {
  // Each arrival that's counted is in just one of the three totals.
  claim every size: GroupSize {
    result
      == @season_total(:together, size)
        + @season_total(:scattered, size)
        + @season_total(:full, size)
  }

  claim result == range_list(0, @vacancies.size).count(i => @counts(@season.from + i))

  @vacancies.count(vacancy => vacancy is not none)
}

pub fn Survey.losses(self, size: GroupSize) -> List<Loss> {
  // The headline's figure is the season's.
  claim result.size == @season_total(:scattered, size)

  // These are just the scattered minutes, each listed once.
  claim every i in 1..result.size { result[i - 1].minute < result[i].minute }
  claim every loss in result { @had(loss.minute, :scattered, size) }
  claim every i in 0..@vacancies.size {
    if @had(@season.from + i, :scattered, size) {
      any loss in result { loss.minute == @season.from + i }
    }
  }

  claim every loss in result { loss.blames_rightly(@seats, size, @stay) }

  // At every minute of a stay that's called lost, there were seats for the whole group.
  claim every loss in result {
    every minute in loss.minute..loss.minute + @stay {
      @seats.count(seat => seat.is_free_at(minute)) >= size
    }
  }

  // No seat is blamed for a group that arrives outside the dates.
  claim every loss in result { @dates.from <= loss.minute < @dates.to }

  // No seat is blamed for a stay that meets a break.
  claim every loss in result {
    every minute in loss.minute..loss.minute + @stay { not is_in_a_break(@seats, @season, minute) }
  }

  var availability = Availability(@seats, @season.from, @stay)
  var losses = List<Loss>()
  for i, vacancy in @vacancies {
    // The prover can find these by itself, but only by a long search.
    invariant identical(availability.seats, @seats) and availability.stay == @stay
    invariant every loss in losses { @had(loss.minute, :scattered, size) }
    invariant every loss in losses { loss.blames_rightly(@seats, size, @stay) }

    if vacancy?.verdict(size) != :scattered { continue }
    minute = @season.from + i
    breakers = blame.breakers(@seats, availability.at(minute), size, minute, @stay)
    losses.push(Loss { minute, breakers })
  }

  losses
}

// Adds up a survey by the hour, for the heat strips.
import ./calendar { hour, periods_over, week }
import ./span { Span }
import ./survey { Survey }
import ./verdict { GroupSize, Vacancy, Verdict }

part heat_lemmas

pub const hours_in_week = week / hour

// How many minutes had each verdict.
pub data Tally { together: Int = 0, scattered: Int = 0, full: Int = 0 }

pub fn Tally.judged(self) -> Int { @together + @scattered + @full }

spec fn Tally.of(self, wanted: Verdict) -> Int {
  match wanted {
    :together => @together
    :scattered => @scattered
    :full => @full
  }
}

spec fn Tally.is_true_of(self, survey: Survey, from: Int, to: Int, size: Int) -> Bool {
  every wanted: Verdict {
    @of(wanted) == survey.minutes_between(from, to, wanted, size)
  }
}

pub fn tally(survey: Survey, span: Span, size: GroupSize) -> Tally {
  claim result.is_true_of(survey, span.from, span.to, size)

  vacancies = survey.during(span)
  prove every wanted: Verdict {
    vacancies.count(vacancy => vacancy?.verdict(size) == wanted)
      == survey.minutes_between(span.from, span.to, wanted, size)
  } by {
    counts_its_minutes(survey, vacancies, span.from, span.to, wanted, size)
  }

  Tally {
    together: vacancies.count(vacancy => vacancy?.verdict(size) == :together),
    scattered: vacancies.count(vacancy => vacancy?.verdict(size) == :scattered),
    full: vacancies.count(vacancy => vacancy?.verdict(size) == :full),
  }
}

spec fn sum_of(tallies: [Tally], wanted: Verdict) -> Int { tallies.sum(it => it.of(wanted)) }

pub fn total(tallies: [Tally]) -> Tally {
  claim every wanted: Verdict { result.of(wanted) == sum_of(tallies, wanted) }

  Tally {
    together: tallies.sum(it => it.together),
    scattered: tallies.sum(it => it.scattered),
    full: tallies.sum(it => it.full),
  }
}

pub data Week { span: Span, hours: List<Tally> }

// Each hour has its own minutes, and together they have the week's.
spec fn Week.is_true_of(self, survey: Survey, size: Int) -> Bool {
  @hours.size == hours_in_week
    and (every i, one in @hours {
      one.is_true_of(survey, @span.from + i * hour, @span.from + (i + 1) * hour, size)
    })
    and every wanted: Verdict {
      sum_of(@hours, wanted) == survey.minutes_between(@span.from, @span.to, wanted, size)
    }
}

pub fn weeks(survey: Survey, size: GroupSize) -> List<Week> {
  claim every one in result {
    one.span.from.floor_mod(week) == 0
      and one.span.to == one.span.from + week
      and one.is_true_of(survey, size)
  }

  claim every i in 1..result.size { result[i].span.from == result[i - 1].span.to }

  // No week is shown that has none of the dates.
  claim every one in result { one.span.overlaps(survey.dates) }

  // The strips add up to the totals.
  claim every wanted: Verdict {
    result.sum(one => sum_of(one.hours, wanted)) == survey.season_total(wanted, size)
  }

  arrivals = survey.arrivals() else return []
  all = periods_over(arrivals, week).map(span => one_week(survey, span, size))
  prove every wanted: Verdict {
    all.sum(one => sum_of(one.hours, wanted)) == survey.season_total(wanted, size)
  } by {
    periods_add_up(
      survey,
      all.map(one => sum_of(one.hours, wanted)),
      all[0].span.from,
      week,
      wanted,
      size,
    )
    has_every_arrival(survey, all[0].span.from, all[0].span.from + all.size * week, wanted, size)
  }

  all
}

fn one_week(survey: Survey, span: Span, size: GroupSize) -> Week {
  proved require span.from.floor_mod(week) == 0 and span.to == span.from + week
  claim result.span == span and result.is_true_of(survey, size)

  hours = periods_over(span, hour).map(one => tally(survey, one, size))
  prove every wanted: Verdict {
    sum_of(hours, wanted) == survey.minutes_between(span.from, span.to, wanted, size)
  } by {
    periods_add_up(survey, hours.map(it => it.of(wanted)), span.from, hour, wanted, size)
  }

  Week { span, hours }
}

// All the weeks laid over each other.
pub fn typical_week(all: [Week]) -> List<Tally> {
  require every one in all { one.hours.size == hours_in_week }
  claim result.size == hours_in_week
  claim every wanted: Verdict {
    every i, laid in result { laid.of(wanted) == all.sum(one => one.hours[i].of(wanted)) }
  }

  claim every wanted: Verdict {
    sum_of(result, wanted) == all.sum(one => sum_of(one.hours, wanted))
  }

  typical = List.filled_by(hours_in_week, i => total(all.map(one => one.hours[i])))
  prove every wanted: Verdict {
    sum_of(typical, wanted) == all.sum(one => sum_of(one.hours, wanted))
  } by {
    laying_over_keeps_total(all, typical, wanted)
  }

  typical
}

pub type Shade = unknown | crowded | calm | heat1 | heat2 | heat3 | heat4

// Each step of heat is a quarter, rounded up so that even one lost minute shows.
pub fn heat_shade(part: Int, whole: Int) -> Shade {
  if part == 0 { return :calm }
  match (4 * part).ceil_div(whole) {
    1 => :heat1
    2 => :heat2
    3 => :heat3
    else => :heat4
  }
}

pub fn Tally.shade(self) -> Shade {
  // An hour never looks lost unless some of it was, nor calm if any was.
  claim if result is :heat1 | :heat2 | :heat3 | :heat4 { @scattered != 0 }
  claim if result == :calm { @scattered == 0 }
  claim (result == :unknown) == (@together + @scattered + @full == 0)
  claim if result != :unknown { (result == :crowded) == (@full > @together + @scattered) }

  if @judged() == 0 { return :unknown }
  if 2 * @full > @judged() { :crowded } else { heat_shade(@scattered, @judged()) }
}

expect [0, 1, 15, 16, 45, 46, 60].map(lost => heat_shade(lost, 60))
  == [:calm, :heat1, :heat1, :heat2, :heat3, :heat4, :heat4]

expect Tally { scattered: 29, full: 31 }.shade() == :crowded

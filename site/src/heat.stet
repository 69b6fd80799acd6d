// Adds up a survey by the hour, for the heat strips.
import ./calendar { hour, periods_over, week }
import ./span { Span }
import ./survey { Survey }
import ./verdict { GroupSize }

pub const hours_in_week = week / hour

// How many minutes had each verdict.
pub data Tally { together: Int = 0, scattered: Int = 0, full: Int = 0 }

pub fn Tally.judged(self) -> Int { @together + @scattered + @full }

pub fn tally(survey: Survey, span: Span, size: GroupSize) -> Tally {
  vacancies = survey.during(span)
  Tally {
    together: vacancies.count(vacancy => vacancy.verdict(size) == :together),
    scattered: vacancies.count(vacancy => vacancy.verdict(size) == :scattered),
    full: vacancies.count(vacancy => vacancy.verdict(size) == :full),
  }
}

pub fn total(tallies: [Tally]) -> Tally {
  Tally {
    together: tallies.sum(it => it.together),
    scattered: tallies.sum(it => it.scattered),
    full: tallies.sum(it => it.full),
  }
}

pub data Week { span: Span, hours: List<Tally> }

pub fn weeks(survey: Survey, size: GroupSize) -> List<Week> {
  judged = survey.judged() else return []
  periods_over(judged, week).map(span => Week {
    span,
    hours: periods_over(span, hour).map(one => tally(survey, one, size)),
  })
}

// All the weeks laid over each other.
pub fn typical_week(all: [Week]) -> List<Tally> {
  List.filled_by(hours_in_week, i => total(all.map(one => one.hours[i])))
}

pub type Shade = unknown | crowded | calm | heat1 | heat2 | heat3 | heat4

// Each step of heat is a quarter, rounded up so that even one lost minute shows.
pub fn heat_shade(part: Int, whole: Int) -> Shade {
  if part == 0 { return :calm }
  match (4 * part).ceil_div(whole) {
    1 => :heat1
    2 => :heat2
    3 => :heat3
    else => :heat4
  }
}

pub fn Tally.shade(self) -> Shade {
  if @judged() == 0 { return :unknown }
  if 2 * @full > @judged() { :crowded } else { heat_shade(@scattered, @judged()) }
}

expect [0, 1, 15, 16, 45, 46, 60].map(lost => heat_shade(lost, 60))
  == [:calm, :heat1, :heat1, :heat2, :heat3, :heat4, :heat4]

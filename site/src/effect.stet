// What a plan changes for a group that walks in.
import ./survey { Survey }
import ./verdict { GroupSize }

// The arrivals that can sit together only with the plan, and only without it.
pub data Effect { won: Size, given_up: Size }

spec fn together_only_in(one: Survey, other: Survey, size: Int) -> Int {
  range_list(0, one.vacancies.size).count(i => {
    arrival = one.season.from + i
    one.had(arrival, :together, size) and not other.had(arrival, :together, size)
  })
}

pub fn Effect.new(recorded: Survey, planned: Survey, size: GroupSize) -> Effect {
  claim result.won == together_only_in(planned, recorded, size)
  claim result.given_up == together_only_in(recorded, planned, size)

  // The owner is never told of a gain that the totals don't show.
  claim result.won - result.given_up
    == planned.season_total(:together, size) - recorded.season_total(:together, size)

  Effect { won: only_in(planned, recorded, size), given_up: only_in(recorded, planned, size) }
}

// This is negative if the plan loses time.
pub fn Effect.gain(self) -> Int { Int(@won) - Int(@given_up) }

fn only_in(one: Survey, other: Survey, size: GroupSize) -> Size {
  require one.season == other.season and one.dates == other.dates and one.stay == other.stay
  claim result == together_only_in(one, other, size)

  var count = 0
  for i, vacancy in one.vacancies {
    if vacancy?.verdict(size) == :together and other.vacancies[i]?.verdict(size) != :together {
      count += 1
    }
  }

  count
}

// What a plan changes for a group that walks in.
import ./survey { Survey }
import ./verdict { GroupSize }

// The arrivals that can sit together only with the plan, and only without it.
pub data Effect { won: Size, given_up: Size }

pub fn Effect.new(recorded: Survey, planned: Survey, size: GroupSize) -> Effect {
  Effect { won: only_in(planned, recorded, size), given_up: only_in(recorded, planned, size) }
}

// This is negative if the plan loses time.
pub fn Effect.gain(self) -> Int { Int(@won) - Int(@given_up) }

// How many arrivals can sit together in one survey, and not in the other.
fn only_in(one: Survey, other: Survey, size: GroupSize) -> Size {
  require one.season == other.season and one.stay == other.stay

  var count = 0
  for i, vacancy in one.vacancies {
    if vacancy?.verdict(size) == :together and other.vacancies[i]?.verdict(size) != :together {
      count += 1
    }
  }

  count
}

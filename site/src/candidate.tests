import ./plan_model { Hour, crowded_hours, modeled_season }

fn modeled_effect(hour: Hour) -> Effect {
  var effect = Effect { won: 0, given_up: 0 }
  recorded = hour.found_as_recorded()
  for arrival, planned in hour.found_with_the_plan() {
    (was, now) = (recorded[arrival].vacancy.longest, planned.vacancy.longest)
    if was < hour.size <= now { effect.won += 1 }
    if now < hour.size <= was { effect.given_up += 1 }
  }

  effect
}

test "the seats that are tried win and give up the time that the model says" {
  set_time_limit(120s)
  for hour in crowded_hours() {
    recorded = Survey(Frozen.of(hour.seats), modeled_season, hour.stay)
    expect Candidate(recorded, hour.kept, hour.size, hour.terms).effect == modeled_effect(hour)
  }
}

test "banks are ranked by net gain, and not by time won" {
  tried = [(0, 9, 8), (1, 0, 1), (2, 4, 0), (3, 1, 0)].map(((seat, won, given_up)) => Candidate {
    bank: [Size(seat)],
    effect: Effect { won, given_up },
    moved: 0,
  })

  expect best_first(tried).map(it => it.bank[0]) == [2, 0, 3, 1]
}

// closed_seats.tests has what the page shows of the sign.
import ./plan_model { Hour, crowded_hours, first_minute, modeled_season }
import ./replay { Replay }
import ./scene { scene_at }
import ./verdict { Vacancy }

fn expect_as_modeled(hour: Hour) {
  Hour { seats, terms, size, stay, .. } = hour
  kept = Kept.of(hour.kept)
  replay = Replay(seats, kept, terms)
  planned = survey_with_sign(replay.seats, kept, terms, size, modeled_season, stay)
  var lost = List<(Int, List<Size>)>()
  for arrival, found in hour.found_with_the_plan() {
    minute = first_minute + arrival
    if found.vacancy.longest < size <= found.vacancy.free { lost.push((minute, found.breakers)) }

    expect planned.at(minute) == found.vacancy
    scene = scene_at(planned, size, minute) else panic("there's no break")
    expect Vacancy { free: scene.free, longest: scene.longest.size } == found.vacancy
    expect scene.near_misses.map(miss => miss.seat) == found.breakers
  }

  expect planned.losses(size).map(loss => (loss.minute, loss.breakers)) == lost
}

test "a group that walks in finds what the model says, under any sign" {
  set_time_limit(120s)
  for hour in crowded_hours() { expect_as_modeled(hour) }
}

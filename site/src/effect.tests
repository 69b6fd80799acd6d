import ./kept { Kept }
import ./plan { Terms }
import ./replay { Replay }
import ./sample { sample_season }
import ./seat { Seat }
import ./sign { survey_with_sign }
import ./span { Span }
import ./verdict { Verdict }
import ./wording { total_label }

// Two seats in a row, over an hour and a half. The first is taken at these times.
fn survey_of(busy: [(Int, Int)]) -> Survey {
  sessions = busy.map(((from, to)) => Span { from, to })
  seats: List<Seat> = [Seat { name: "1", bank: 0, sessions }, Seat { name: "2", bank: 0 }]
  Survey(Frozen.of(seats), Span { from: 0, to: 90 }, 1)
}

test "time won and time given up are counted apart, and time that neither has is in neither" {
  effect = Effect(survey_of([(0, 30)]), survey_of([(20, 37)]), 2)
  expect effect == Effect { won: 20, given_up: 7 } and effect.gain() == 13
  expect Effect(survey_of([]), survey_of([(5, 10)]), 2).gain() == -5
  expect Effect(survey_of([(0, 30)]), survey_of([(20, 37)]), 1) == Effect { won: 0, given_up: 0 }
}

test "only the groups that arrive on the dates win time or give it up" {
  dates = Span { from: 15, to: 33 }
  expect Effect(survey_of([(0, 30)]).on(dates), survey_of([(20, 37)]).on(dates), 2)
    == Effect { won: 5, given_up: 3 }
}

test "keeping A1 to A6 in the sample" {
  set_time_limit(120s)
  lounge = sample_season()
  kept = Kept.of([0, 1, 2, 3, 4, 5])
  replay = Replay(lounge.seats, kept, Terms {})
  expect (replay.moved_on(lounge.season), replay.stayed_on(lounge.season)) == (679, 215)
  planned = survey_with_sign(replay.seats, kept, Terms {}, 5, lounge.season, 60)
  expect Verdict.all.map(it => total_label(planned.minutes_of(it, 5)))
    == ["1,770 h", "334 h", "79 h"]
  effect = Effect(Survey(lounge.seats, lounge.season, 60), planned, 5)
  expect [effect.won, effect.given_up].map(it => total_label(it)) == ["225 h", "4 h 17 min"]
}

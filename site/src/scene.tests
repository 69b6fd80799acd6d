import ./blame
import ./calendar { time_label }
import ./fixtures { lounge_of }
import ./lounge { Lounge }
import ./records { Records }

// These tests compare everything from the pasted text onward with a slow model, which draws the
// floor as a string and searches that. It shares no code with the page.
const rows = "0-3 | 4-5\n6-8"
const plan = "0123|45|678"
const season_minutes = 40

type SeatNumber = Int where 0 <= it <= 8
type Start = Int where 0 <= it < 20
type Length = Int where 1 <= it <= 20
type Friends = Int where 2 <= it <= 5
data Use { seat: SeatNumber, start: Start, length: Length, is_repair: Bool }

// These two fix the season's ends, at midnight and forty minutes later.
const bookends = "8, 2026-09-04 00:00, 00:01\n8, 2026-09-04 00:39, 00:40\n"

fn paste(history: [Use]) -> Lounge {
  var pasted = Records { rows, sessions: bookends }
  for use in history {
    edit text = if use.is_repair { pasted.repairs } else { pasted.sessions }
    text.add(
      "{use.seat}, 2026-09-04 {time_label(use.start)}, {time_label(use.start + use.length)}\n"
    )
  }

  lounge_of(pasted.read())
}

// The plan, with a dot for each seat that stays free.
fn picture(history: [Use], arrival: Int, stay: Int) -> Text {
  var taken = Set<Int>()
  for minute in arrival..arrival + stay {
    if minute == 0 or minute == season_minutes - 1 { taken.add(8) }
    for use in history {
      if use.start <= minute < use.start + use.length { taken.add(use.seat) }
    }
  }

  var drawn: Text = plan
  for seat in 0..=8 {
    if not taken.has(seat) { drawn = drawn.replace("{seat}", ".") }
  }

  drawn
}

fn model_verdict(drawn: Str, size: Friends) -> Verdict {
  if drawn.contains(".".repeat(size)) { return :together }
  if drawn.bytes.count(mark => mark == '.') >= size { :scattered } else { :full }
}

fn model_breakers(drawn: Str, size: Friends) -> List<Size> {
  if model_verdict(drawn, size) != :scattered { return [] }
  List
    .filled_by(9, seat => Size(seat))
    .filter(seat => model_verdict(drawn.replace("{seat}", "."), size) == :together)
}

test "the floor, the survey and the ranking agree with the model" (
  history: List<Use>,
  size: Friends,
  stay: Length,
) {
  set_time_limit(120s)
  found = paste(history)
  survey = Survey(found.seats, found.season, stay)
  var blamed = List<Size>()
  for arrival in 0..=season_minutes - stay {
    drawn = picture(history, arrival, stay)
    scene = scene_at(survey, size, found.season.from + arrival) else panic("there's no break")
    expect scene.verdict == model_verdict(drawn, size)
    expect survey.vacancies[arrival] == Vacancy { free: scene.free, longest: scene.longest.size }
    expect scene.near_misses.map(miss => miss.seat) == model_breakers(drawn, size)
    for miss in scene.near_misses {
      if miss.remedy is :move_to(spare) {
        expect not drawn.contains("{spare}") and not miss.run.has(spare)
      }
    }

    blamed.append(model_breakers(drawn, size))
  }

  ranking = blame.rank(found.seats, survey.losses(size), stay)
  expect ranking.sum(culprit => culprit.minutes) == blamed.size
  for culprit in ranking {
    expect culprit.minutes == blamed.count(seat => seat == culprit.seat)
  }
}

// Each move of this player that would let the group sit together, as the run and the new seat.
fn model_moves(drawn: Str, size: Friends, player: Size, kept: [Size]) -> List<(Int, Int)> {
  var moves = List<(Int, Int)>()
  for start in 0..=plan.size - size {
    for spare in 0..=8 {
      if drawn.contains("{spare}") or kept.has(spare) { continue }
      var after: List<u8> = drawn.replace("{player}", ".").into_bytes()
      after[plan.find_bytes("{spare}") else panic("it's on the plan")] = 'x'
      if after[start..start + size].all(mark => mark == '.') {
        moves.push((Int(plan[start] - '0'), spare))
      }
    }
  }

  moves
}

test "the advice is the first move that works and avoids the kept seats, on every floor" {
  set_time_limit(120s)
  size: Friends = each(2, 3, 4)
  var without_a_move = 0
  for taken in 0..256 {
    history = List
      .filled_by(8, seat => Use { seat, start: 1, length: 1, is_repair: false })
      .filter(use => (taken >> use.seat) & 1 == 1)
    (found, drawn) = (paste(history), picture(history, 1, 1))
    survey = Survey(found.seats, found.season, 1)
    for signs in 0..512 by 23 {
      kept = List.filled_by(9, seat => Size(seat)).filter(seat => (signs >> seat) & 1 == 1)
      scene = scene_at(survey, size, found.season.from + 1, kept: Kept.of(kept))
        else panic("there's no break")
      expect scene.near_misses.map(miss => miss.seat) == model_breakers(drawn, size)
      for miss in scene.near_misses {
        if model_moves(drawn, size, miss.seat, kept).first() is some((first, spare)) {
          expect miss.run.first == first and miss.remedy == :move_to(spare)
        } else {
          expect miss.remedy == :all_kept
          without_a_move += 1
        }
      }
    }
  }

  expect without_a_move > 50
}

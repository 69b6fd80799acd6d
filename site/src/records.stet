// Turns the three things that an owner pastes into a lounge.
import json { Json }
import ./calendar { day }
import ./entries { Entry, read_entries }
import ./layout { Layout }
import ./lounge { Lounge }
import ./problem { Problem }
import ./span { Span }

// This allows a year with room to spare, and catches a mistyped year.
const max_season_days = 400

pub data Records { rows: Text = "", sessions: Text = "", repairs: Text = "" }
pub Records is Json

// A lounge that's ready leaves out the sessions and repairs that have problems.
pub type Outcome = ready(Lounge) | stuck(advice: Text)

pub data Reading {
  layout: Layout,
  session_problems: List<Problem> = [],
  repair_problems: List<Problem> = [],
  outcome: Outcome,
}

pub fn Reading.bad_lines(self) -> Int { @session_problems.size + @repair_problems.size }

pub fn Records.read(self) -> Reading {
  layout = Layout.read(@rows)
  if not layout.problems.is_empty() {
    return Reading { layout, outcome: :stuck("Mend the rows first.") }
  }

  if layout.seats.is_empty() {
    return Reading { layout, outcome: :stuck("Start by listing your rows.") }
  }

  (sessions, session_problems) = read_entries(@sessions, :session, layout)
  (repairs, repair_problems) = read_entries(@repairs, :repair, layout)
  outcome = assemble(layout, sessions, repairs)
  Reading { layout, session_problems, repair_problems, outcome }
}

fn assemble(layout: Layout, sessions: [Entry], repairs: [Entry]) -> Outcome {
  (some(first), some(last)) = (
    sessions.min_by(it => it.span.from),
    sessions.max_by(it => it.span.to),
  ) else return :stuck("Add at least one session.")

  season = Span { from: first.span.from, to: last.span.to }
  if season.minutes() > max_season_days * day {
    return :stuck(
      "The sessions run from {calendar.dates_label(season)}, which is over {max_season_days} days. "
        + "Check lines {first.line} and {last.line}, or paste fewer months."
    )
  }

  var seats = layout.seats
  for entry in sessions { seats[entry.seat].sessions.push(entry.span) }
  for entry in repairs { seats[entry.seat].repairs.push(entry.span) }
  :ready(Lounge { rows: layout.rows, seats: Frozen.of(seats), season })
}

// Turns the three things that an owner pastes into a lounge.
import json { Json }
import ./banks { are_in_bank_order, banks_of, is_same_floor, keeps_banks }
import ./calendar { day }
import ./entries { Entry, read_entries, spans_at }
import ./layout { Layout, written_banks }
import ./line_endings { with_plain_endings }
import ./lounge { Lounge }
import ./problem { Problem }
import ./seat { Seat }
import ./span { Span }
import ./written { are_as_written, no_line_vanishes }

// This allows a year with room to spare, and catches a mistyped year.
const max_season_days = 400

pub data Records { rows: Text = "", sessions: Text = "", repairs: Text = "" }
pub Records is Json

pub fn Records.as_in_the_form(self) -> Records {
  Records {
    rows: with_plain_endings(@rows),
    sessions: with_plain_endings(@sessions),
    repairs: with_plain_endings(@repairs),
  }
}

// A lounge that's ready leaves out the sessions and repairs that have problems.
pub type Outcome = ready(Lounge) | stuck(advice: Text)

pub data Reading {
  layout: Layout,
  session_problems: List<Problem> = [],
  repair_problems: List<Problem> = [],
  outcome: Outcome,
}

pub fn Reading.bad_lines(self) -> Int { @session_problems.size + @repair_problems.size }

pub fn Reading.lounge(self) -> Lounge? {
  if @outcome is :ready(found) { found } else { none }
}

pub fn Records.read(self) -> Reading {
  // The rules are given the banks that were written.
  claim if result.outcome is :ready(lounge) {
    are_in_bank_order(lounge.seats) and banks_of(lounge.seats) == written_banks(@rows)
  }

  // No group is seated at a stray word: a seat is numbered, or some line says that it was taken.
  claim if result.outcome is :ready(lounge) {
    every seat in lounge.seats {
      seat.name.bytes.last() is some('0'..='9') or seat.sessions.size + seat.repairs.size > 0
    }
  }

  // Each accepted line's minutes reach its own seat, and a seat is given no others.
  claim if result.outcome is :ready(lounge) {
    every seat in lounge.seats {
      are_as_written(seat.sessions, seat.name, @sessions, result.session_problems)
        and are_as_written(seat.repairs, seat.name, @repairs, result.repair_problems)
    }
  }

  // Every repair is counted or listed, and so is every session that lasts any time.
  claim if result.outcome is :ready(lounge) {
    is_same_floor(lounge.seats, result.layout.seats)
      and no_line_vanishes(@sessions, :session, result.layout, result.session_problems)
      and no_line_vanishes(@repairs, :repair, result.layout, result.repair_problems)
  }

  layout = Layout.read(@rows)
  if not layout.problems.is_empty() {
    return Reading { layout, outcome: :stuck("Mend the rows first.") }
  }

  if layout.seats.is_empty() {
    return Reading { layout, outcome: :stuck("Start by listing your rows.") }
  }

  (sessions, session_problems) = read_entries(@sessions, :session, layout)
  (repairs, repair_problems) = read_entries(@repairs, :repair, layout)
  outcome = assemble(layout, sessions, repairs)
  proof if outcome is :ready(lounge) { keeps_banks(lounge.seats, layout.seats) }
  Reading { layout, session_problems, repair_problems, outcome }
}

fn assemble(layout: Layout, sessions: [Entry], repairs: [Entry]) -> Outcome {
  claim if result is :ready(lounge) { is_same_floor(lounge.seats, layout.seats) }
  claim if result is :ready(lounge) {
    every i, seat in lounge.seats {
      seat.sessions == spans_at(sessions, i) and seat.repairs == spans_at(repairs, i)
    }
  }

  claim if result is :ready(lounge) { not lounge.seats.any(seat => may_be_a_stray_word(seat)) }

  lounge = Lounge(layout.rows, seats_with(layout, sessions, repairs), repairs: repairs)
    else return :stuck("Add at least one session.")
  if lounge.season.minutes() > max_season_days * day {
    return :stuck(advice_on_a_long_season(lounge.season, sessions))
  }

  if lounge.seats.first_where(seat => may_be_a_stray_word(seat)) is some(stray) {
    return :stuck(
      "“{stray.name}” is in the rows, but has no session or repair. Write | for an aisle, or start a "
        + "line with its name and a colon. If it's a seat, end its name with a number."
    )
  }

  :ready(lounge)
}

fn advice_on_a_long_season(season: Span, sessions: [Entry]) -> Text {
  first = sessions.first_where(it => it.span.from == season.from)
    else panic("a session starts the season")
  last = sessions.first_where(it => it.span.to == season.to) else panic("a session ends the season")
  "The sessions run from {calendar.dates_label(season)}, which is over {max_season_days} days. "
    + "Check lines {first.line} and {last.line}, or paste fewer months."
}

// A row's name with no colon, or a word for an aisle, would count as a seat that's always free.
fn may_be_a_stray_word(seat: Seat) -> Bool {
  is_numbered = seat.name.bytes.last()?.is_digit() else false
  not is_numbered and seat.is_unused()
}

fn seats_with(layout: Layout, sessions: [Entry], repairs: [Entry]) -> List<Seat> {
  claim is_same_floor(result, layout.seats) and every it in sessions { it.seat < result.size }
  claim every i, seat in result {
    seat.sessions == spans_at(sessions, i) and seat.repairs == spans_at(repairs, i)
  }

  var seats = layout.seats
  for entry in sessions { seats[entry.seat].sessions.push(entry.span) }
  for entry in repairs { seats[entry.seat].repairs.push(entry.span) }
  seats
}

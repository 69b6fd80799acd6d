// The plan that the owner is trying, and the season as it would have been with it.
import ./kept { Kept }
import ./plan { Plan, Terms }
import ./replay { Replay }
import ./source

pub live terms = source.plan.terms
pub live kept = Kept.named(source.lounge.seats, source.plan.kept)

// With no kept seat there's no plan.
pub live has_plan = not @kept.is_empty()
pub live replay: Replay? = if @has_plan { Replay(source.lounge.seats, @kept, @terms) } else { none }

// The page shows the season either as recorded or with the plan.
var wants_plan = false
pub live is_shown = @wants_plan and @has_plan

// For each seat, the visits that are shown as moved to it.
pub live newcomers = if @is_shown and @replay is some(found) { found.newcomers() } else { [] }

// The next plan starts from what's showing by then, which is the records.
task return_to_records {
  run while not @has_plan

  @wants_plan = false
}

pub fn show(is_wanted: Bool) { @wants_plan = is_wanted }

// Keeps all these seats, or lets them go if they're all kept already.
pub fn toggle(seats: [Size]) {
  is_wanted = not seats.all(seat => @kept.has(seat))
  all = List.filled_by(source.lounge.seats.size, seat => Size(seat))
  keep_only(all.filter(seat => if seats.has(seat) { is_wanted } else { @kept.has(seat) }))
}

pub fn keeps_only(seats: [Size]) -> Bool {
  @kept.count() == seats.size and seats.all(seat => @kept.has(seat))
}

pub fn keep_only(seats: [Size]) {
  source.set_plan(Plan { ..source.plan, kept: seats.map(seat => source.lounge.seats[seat].name) })
}

pub fn set_terms(take changed: Terms) { source.set_plan(Plan { ..source.plan, terms: changed }) }

// The minute that's being looked at, and how much time is shown around it.
import ./calendar { period_around }
import ./group
import ./picked
import ./source

// `tick` is the time between labels on the axis, and `step` is how far an arrow key moves.
pub table Zoom | label: Str | minutes: Int      | tick: Int         | step: Int {
  week         | "Week"     | calendar.week     | calendar.day      | 30
  day          | "Day"      | calendar.day      | 3 * calendar.hour | 5
  hours        | "4 hours"  | 4 * calendar.hour | 30                | 1
}

var chosen = 0
pub var zoom = Zoom.day

// Fewer dates or a longer stay leave fewer arrivals, so the cursor is kept among them.
pub live limits = group.survey.arrivals() else picked.span
pub live cursor = @chosen.clamp(@limits.from, @limits.to - 1)
pub live shown = period_around(@cursor, @zoom.minutes)

pub live next_spell = group.spells.first_where(spell => spell.from > @cursor)?.from
pub live previous_spell = group.spells.last_where(spell => spell.to <= @cursor)?.from

// A season opens at its most striking minute, when the most seats were free to no avail.
task open_at_worst_minute {
  run while not source.is_loading
  restart on source.lounge.season

  go_to_worst_minute()
}

// So do other dates, unless they count the minute that's being looked at.
task follow_the_dates {
  run while not source.is_loading
  restart on picked.span

  if group.survey.at(@chosen) is none { go_to_worst_minute() }
}

fn go_to_worst_minute() {
  worst = group.losses.max_by(loss => group.survey.at(loss.minute)?.free else 0)?.minute
  season = source.lounge.season
  @chosen = worst else group.survey.first_judged(season) else season.from
}

pub fn move_to(minute: Int) { @chosen = minute.clamp(@limits.from, @limits.to - 1) }

pub fn move_by(minutes: Int) { move_to(@cursor + minutes) }

pub fn set_zoom(level: Zoom) { @zoom = level }

pub fn zoom_in() {
  @zoom = if @zoom == :week { :day } else { :hours }
}

pub fn zoom_out() {
  @zoom = if @zoom == :hours { :day } else { :week }
}

// Goes to a minute from elsewhere on the page.
pub fn visit(minute: Int, level: Zoom) {
  move_to(minute)
  @zoom = level
  Window.scroll_to("timeline")
}

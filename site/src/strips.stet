// The season as a strip of hours for each week.
import ./calendar { date_label, duration_label, hour, moment_label, time_label, weekday, weekdays }
import ./group
import ./heat { Tally, Week, hours_in_week }
import ./picked
import ./position { Zoom }
import ./span { Span }
import ./wording { percent_label, total_label }

pub view Strips() {
  live weeks = heat.weeks(group.survey, group.size)

  <section class="panel">
    <header>
      <div>
        <h2>"The season, hour by hour"</h2>
        <p>"Each strip is a week. Choose one, or any hour in it, to zoom in."</p>
      </div>
      <div class="keys">
        <span class="key shade-calm">"No time lost"</span>
        <span class="key is-heat">"A little to a lot lost to scattering"</span>
        <span class="key shade-crowded">"Mostly too few seats"</span>
      </div>
    </header>
    <div class="line" aria-hidden="true">
      <span></span>
      <div class="strip">
        for name in weekdays { <span>{name[..3]}</span> }
      </div>
      <span class="total">"Lost"</span>
    </div>
    if @weeks.size > 1 { <TypicalWeek weeks={@weeks}/> }
    for week in @weeks key week.span.from { <OneWeek week={week}/> }
  </section>
}

view TypicalWeek(weeks: [Week]) {
  live hours = heat.typical_week(weeks)
  live all = heat.total(@hours)
  live tips = List.filled_by(@hours.size, i => {
    is_left_out = weeks.all(week => picked.leaves_out(week.span.from + i * hour))
    "{weekday(i * hour)}s, {time_label(i * hour)}: {describe_share(@hours[i], is_left_out)}"
  })

  <div class="line typical">
    <span>"All weeks"</span>
    <Strip label="All weeks" hours={@hours} tips={@tips}/>
    <span class="total">{percent_label(@all.scattered, @all.judged())}</span>
  </div>
}

view OneWeek(week: Week) {
  live tips = List.filled_by(week.hours.size, i => {
    from = week.span.from + i * hour
    "{moment_label(from)}: {describe(week.hours[i], picked.leaves_out(from))}"
  })

  live all = heat.total(week.hours)
  live marked_day: Int? = if week.span.has(position.cursor) {
    (position.cursor - week.span.from) / calendar.day
  } else {
    none
  }

  <div class="line week">
    <button
      class="plain"
      aria-label="Week of {date_label(week.span.from)}"
      aria-current={week.span.overlaps(position.shown)}
      on.click={zoom_to(week.span, :week)}
    >
      {date_label(week.span.from)}
    </button>
    <Strip
      label="Hours from {date_label(week.span.from)}"
      hours={week.hours}
      tips={@tips}
      marked_day={@marked_day}
      on.pick={
        if week.hours[value].judged() > 0 {
          zoom_to(calendar.period_around(week.span.from + value * hour, hour), :day)
        }
      }
    />
    <span class="total">
      if @all.judged() == 0 { "–" } else { "{total_label(@all.scattered)}" }
    </span>
  </div>
}

// The cursor goes to the first lost minute, since that's what the owner has come to see.
fn zoom_to(span: Span, level: Zoom) {
  first_loss = group.losses.first_where(loss => span.has(loss.minute))?.minute
  position.visit(first_loss else group.survey.first_judged(span) else span.from, level)
}

fn why_blank(is_left_out: Bool) -> Text {
  if is_left_out { "outside your dates" } else { "outside the records" }
}

fn describe(tally: Tally, is_left_out: Bool) -> Text {
  if tally.judged() == 0 { return why_blank(is_left_out) }
  lost = "{duration_label(tally.scattered)} lost"
  if tally.full == 0 {
    lost
  } else {
    "{lost}, and {duration_label(tally.full)} with too few seats"
  }
}

fn describe_share(tally: Tally, is_left_out: Bool) -> Text {
  if tally.judged() == 0 { return why_blank(is_left_out) }
  "{percent_label(tally.scattered, tally.judged())} lost"
}

// Hours are counted from midnight on Monday. Tab stops at just one, and the arrows go on from
// there.
view Strip(label: Str, hours: [Tally], tips: [Text], marked_day: Int? = none, on.pick: Int) {
  var current = 0

  // The focus follows `current`, but mustn't jump here as the page opens.
  var has_moved = false

  fn handle_key(event: KeyEvent) {
    if event.ctrl or event.meta or event.alt { return }
    wanted = match event.key {
      "ArrowLeft" => @current - 1
      "ArrowRight" => @current + 1
      "PageUp" => @current - 24
      "PageDown" => @current + 24
      "Home" => 0
      "End" => hours_in_week - 1
      else => return
    }

    @current = wanted.clamp(0, hours_in_week - 1)
    @has_moved = true
    event.prevent_default()
  }

  <div
    class="strip"
    role="listbox"
    aria-label={label}
    aria-orientation="horizontal"
    on.keydown={handle_key(event)}
  >
    for day in 0..7 {
      <div class="day" role="presentation" class.marked={marked_day == day}>
        for i in day * 24..(day + 1) * 24 {
          <span
            class="hour shade-{hours[i].shade().name}"
            role="option"
            aria-selected={i == @current}
            aria-label={tips[i]}
            data-tip={tips[i]}
            tabindex={if i == @current { 0 } else { -1 }}
            autofocus={@has_moved and i == @current}
            on.focus={@current = i}
            on.click={on.pick(i)}
            on.keydown.enter={on.pick(i)}
          ></span>
        }
      </div>
    }
  </div>
}

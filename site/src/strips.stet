// The season as a strip of hours for each week.
import ./calendar { date_label, duration_label, hour, moment_label, time_label, weekday, weekdays }
import ./group
import ./heat { Shade, Tally, Week }
import ./position { Zoom }
import ./span { Span }
import ./wording { percent_label, total_label }

pub view Strips() {
  live weeks = heat.weeks(group.survey, group.size)

  <section class="panel">
    <header>
      <div>
        <h2>"The season, hour by hour"</h2>
        <p>"Each strip is a week. Choose one, or any hour in it, to zoom in."</p>
      </div>
      <div class="keys">
        <span class="key shade-calm">"No time lost"</span>
        <span class="key is-heat">"A little to a lot lost to scattering"</span>
        <span class="key shade-crowded">"Mostly too few seats"</span>
      </div>
    </header>
    <div class="line" aria-hidden="true">
      <span></span>
      <div class="strip">
        for name in weekdays { <span>{name[..3]}</span> }
      </div>
      <span class="total">"Lost"</span>
    </div>
    if @weeks.size > 1 { <TypicalWeek hours={heat.typical_week(@weeks)}/> }
    for week in @weeks key week.span.from { <OneWeek week={week}/> }
  </section>
}

view TypicalWeek(hours: [Tally]) {
  live all = heat.total(hours)

  <div class="line typical">
    <span>"All weeks"</span>
    <Strip>
      view cell(i) {
        <Cell
          shade={hours[i].shade()}
          data-tip="{weekday(i * hour)}s, {time_label(i * hour)}: {describe_share(hours[i])}"
        />
      }
    </Strip>
    <span class="total">{percent_label(@all.scattered, @all.judged())}</span>
  </div>
}

view OneWeek(week: Week) {
  live marked_day: Int? = if week.span.has(position.cursor) {
    (position.cursor - week.span.from) / calendar.day
  } else {
    none
  }

  <div class="line week">
    <button
      class="plain"
      aria-label="Week of {date_label(week.span.from)}"
      aria-current={week.span.overlaps(position.shown)}
      on.click={zoom_to(week.span, :week)}
    >
      {date_label(week.span.from)}
    </button>
    <Strip marked_day={@marked_day}>
      view cell(i) {
        span = calendar.period_around(week.span.from + i * hour, hour)
        <Cell
          shade={week.hours[i].shade()}
          data-tip="{moment_label(span.from)}: {describe(week.hours[i])}"
          on.click={if week.hours[i].judged() > 0 { zoom_to(span, :day) }}
        />
      }
    </Strip>
    <span class="total">{total_label(heat.total(week.hours).scattered)}</span>
  </div>
}

// The cursor goes to the first lost minute, since that's what the owner has come to see.
fn zoom_to(span: Span, level: Zoom) {
  first_loss = group.losses.first_where(loss => span.has(loss.minute))?.minute
  position.visit(first_loss else span.from, level)
}

fn describe(tally: Tally) -> Text {
  if tally.judged() == 0 { return "outside the records" }
  lost = "{duration_label(tally.scattered)} lost"
  if tally.full == 0 {
    lost
  } else {
    "{lost}, and {duration_label(tally.full)} with too few seats"
  }
}

fn describe_share(tally: Tally) -> Text {
  if tally.judged() == 0 { return "outside the records" }
  "{percent_label(tally.scattered, tally.judged())} lost"
}

// `cell` draws one of the week's hours, which are counted from midnight on Monday.
view Strip(cell: view(Int), marked_day: Int? = none) {
  <div class="strip" aria-hidden="true">
    for day in 0..7 {
      <div class="day" class.marked={marked_day == day}>
        for i in 0..24 { cell(day * 24 + i) }
      </div>
    }
  </div>
}

view Cell(shade: Shade, ...span) {
  <span class="hour shade-{shade.name}" role="presentation" ...></span>
}

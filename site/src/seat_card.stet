// One seat's season, or the part of it that's picked.
import widgets/dialog
import ./blame
import ./calendar { date_label, duration_label, moment_label, periods_over, weekdays }
import ./date_bar { DatesNote }
import ./group
import ./lanes { Lane, LaneKeys }
import ./picked
import ./position
import ./selection
import ./source
import ./span { Span }
import ./trial
import ./view_switch { ViewSwitch }
import ./wording { total_label }

pub view SeatCard(seat: Size) {
  live spells = blame.spells_of(group.losses, seat)
  live longest = @spells.max_by(spell => spell.minutes())
  live culprit = group.ranking.first_where(it => it.seat == seat)

  found = source.lounge.seats.get(seat) else return

  <dialog.Dialog class="seat-card" aria-label="Seat {found.name}" on.close={selection.close()}>
    if trial.has_plan {
      <div class="card-switch"><ViewSwitch/></div>
    }
    <hgroup>
      <h2>"Seat {found.name}"</h2>
      <p>
        "{found.sessions.size.with_noun("session", "sessions")} and {found.repairs.size.with_noun("repair", "repairs")}"
        if trial.is_shown and trial.replay is some(replay) {
          moved = replay.visits_moved_to(seat, picked.span).with_noun("visit", "visits")
          " as recorded. The plan moves {moved} here{picked.proviso}."
        }
      </p>
    </hgroup>
    <DatesNote/>
    if @culprit is some(culprit) and @longest is some(longest) {
      <dl class="stats">
        <div>
          <dt>"Broke a run of {group.size}"</dt>
          <dd>{total_label(culprit.minutes)}</dd>
          <dd>"Place {blame.place(group.ranking, culprit)} of {source.lounge.seats.size}"</dd>
        </div>
        <div><dt>"Due to repairs"</dt><dd>{total_label(culprit.for_repair)}</dd></div>
        <div>
          <dt>"Longest spell"</dt>
          <dd>{duration_label(longest.minutes())}</dd>
          <dd>"From {moment_label(longest.from)}"</dd>
        </div>
      </dl>
    } else {
      <p>"This seat never broke a run of {group.size} by itself{picked.proviso}."</p>
    }
    <Weeks seat={seat} spells={@spells}/>
    <footer>
      <LaneKeys/>
      <button class="end" on.click={selection.close()}>"Close"</button>
      if @longest is some(longest) {
        <button class="primary" on.click={show(longest.from)}>"Go to its longest spell"</button>
      }
    </footer>
  </dialog.Dialog>
}

action show(minute: Int) {
  restart if running

  // A dialog that closes scrolls back to what opened it, so that has to happen first.
  selection.close()
  await next_draw()
  position.visit(minute, :day)
}

view Weeks(seat: Size, spells: [Span]) {
  <div class="weeks" aria-hidden="true">
    <div class="days">
      for name in weekdays { <span>{name[..3]}</span> }
    </div>
    for week in periods_over(picked.span, calendar.week) key week.from {
      <span>{date_label(week.from)}</span>
      <Lane seat={seat} spells={spells} shown={week}/>
    }
  </div>
}

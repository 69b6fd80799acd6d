// What the plan would have changed, for the chosen dates, group and stay.
import fields
import extra/data_table
import ./calendar { duration_label }
import ./group
import ./picked
import ./survey { Survey }
import ./trial
import ./verdict { Verdict }
import ./wording { total_label, verdict_label }

data Line { name: Text, recorded: Text, planned: Text }
pub Line is fields.Fields

pub view PlanOutcome() {
  <div class="outcome">
    <p class="gain" role="status">
      if group.effect is some(effect) {
        <Gain minutes={effect.gain()}/>
      } else {
        "There's no plan yet. Keep a seat or a bank to see what it would change."
      }
    </p>
    if (group.effect, group.planned, trial.replay) is (some(effect), some(planned), some(replay)) {
      <Totals planned={planned}/>
      <dl class="figures">
        <div><dt>"Time won"</dt><dd>{total_label(effect.won)}</dd></div>
        <div><dt>"Time given up"</dt><dd>{total_label(effect.given_up)}</dd></div>
        <div><dt>"Parties moved"</dt><dd>{replay.moved_on(picked.span).with_commas()}</dd></div>
        <div>
          <dt>"Asked, but had to stay"</dt><dd>{replay.stayed_on(picked.span).with_commas()}</dd>
        </div>
      </dl>
      <small class="muted">
        "Time is won when the group can sit together only with the plan, and given up when it can only "
        "without. The replay knows which seats stayed free, guesses at parties, and assumes that players "
        "agree to move."
      </small>
    }
  </div>
}

view Gain(minutes: Int) {
  live whom = "for groups of {group.size} who stay {duration_label(group.stay)}{picked.proviso}"

  if minutes > 0 {
    <strong class="is-together">"The plan gains time:"</strong>
    " {total_label(minutes)} in all, {@whom}."
  } else if minutes < 0 {
    <strong class="is-broken">"The plan loses time:"</strong>
    " {total_label(-minutes)} in all, {@whom}."
  } else {
    <strong>"The plan neither gains nor loses time"</strong>
    " {@whom}."
  }
}

view Totals(planned: Survey) {
  live lines = Verdict.all.map(verdict => Line {
    name: verdict_label(verdict),
    recorded: total_label(group.recorded.minutes_of(verdict, group.size)),
    planned: total_label(planned.minutes_of(verdict, group.size)),
  })

  live columns = [
    data_table.column("name", "Arrivals", sortable: false),
    data_table.column("recorded", "As recorded", sortable: false, numeric: true),
    data_table.column("planned", "With the plan", sortable: false, numeric: true),
  ]
  live table = data_table.table(@lines, line => line.name, @columns)

  <data_table.Table table={@table} label="Totals, as recorded and with the plan" cards={false}/>
}

// Where the owner picks seats to keep for groups, and the terms on which they're kept.
import ./calendar { weekdays }
import ./comparison { Comparison }
import ./floor { SeatPicker }
import ./outcome { PlanOutcome }
import ./plan { Terms, Weekday }
import ./trial

pub view Planner() {
  live count = trial.kept.count()

  <section class="panel planner" id="planner" tabindex="-1">
    <header>
      <div>
        <h2>"Try keeping seats for groups"</h2>
        <p>
          "Pick the seats for a “groups only” sign. The season is replayed with smaller parties moved off them, "
          "and a smaller group that walks in finds them closed."
        </p>
      </div>
    </header>
    <div class="sides">
      <div class="side">
        <SeatPicker/>
        <div class="kept-count">
          <span>
            if @count == 0 {
              "No seat is kept"
            } else {
              "{@count.with_noun("seat is", "seats are")} kept"
            }
          </span>
          <button class="ghost small" disabled={@count == 0} on.click={trial.keep_only([])}>
            "Keep none"
          </button>
        </div>
      </div>
      <div class="side">
        <Settings terms={trial.terms}/>
        <PlanOutcome/>
      </div>
    </div>
    <Comparison/>
  </section>
}

view Settings(terms: Terms) {
  fn set_day(weekday: Weekday, is_wanted: Bool) {
    var days = trial.terms.days.filter(it => it != weekday)
    if is_wanted { days.push(weekday) }
    trial.set_terms(Terms { ..trial.terms, days: days.sorted() })
  }

  <div class="settings">
    <label>
      "Smallest party"
      <select
        value={terms.smallest}
        on.change={trial.set_terms(Terms { ..trial.terms, smallest: value })}
      >
        for size in 2..=10 { <option value="{size}">"{size}"</option> }
      </select>
    </label>
    <label>
      "Start"
      <select value={terms.from} on.change={trial.set_terms(Terms { ..trial.terms, from: value })}>
        for hour in 0..24 { <option value="{hour}">"{hour.zero_pad(2)}:00"</option> }
      </select>
    </label>
    <label>
      "End"
      <select value={terms.to} on.change={trial.set_terms(Terms { ..trial.terms, to: value })}>
        for hour in 0..=24 { <option value="{hour}">"{hour.zero_pad(2)}:00"</option> }
      </select>
    </label>
    <div class="weekdays" role="group" aria-label="Weekdays">
      for weekday, name in weekdays key weekday {
        <label>
          <input
            type="checkbox"
            aria-label={name}
            checked={terms.days.has(Weekday(weekday))}
            on.change={set_day(weekday, checked)}
          />
          {name[..3]}
        </label>
      }
    </div>
    if terms.days.is_empty() {
      <small class="muted">"No weekday is picked, so nobody is asked to move."</small>
    } else if terms.ends_next_day() {
      <small class="muted">
        "These hours start on each day that's picked, and end on the next."
      </small>
    }
  </div>
}

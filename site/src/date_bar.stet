// Where the owner picks the first and the last date.
import time
import widgets/toasts
import ./calendar { date_of, dates_label, day, midnight }
import ./dates { Dates }
import ./picked

pub view DateBar() {
  <div class="date-bar" role="group" aria-label="Dates shown">
    <DateField end={:first}/>
    <DateField end={:last}/>
    <button class="small" on.click={picked.choose(picked.whole)}>"Whole season"</button>
  </div>
}

// Names the dates, unless they're the whole season.
pub view DatesNote() {
  if not picked.is_whole_season { <p class="only">"{dates_label(picked.span)} only"</p> }
}

table End | label: Str {
  first   | "First date"
  last    | "Last date"
}

fn End.date_in(self, dates: Dates) -> time.Date {
  date_of(day * if self == :first { dates.first } else { dates.last })
}

// Returns none unless the date is one of the season's.
fn End.moved_to(self, date: time.Date?) -> Dates? {
  number = midnight(try date) / day
  if self == :first { picked.current.with_first(number) } else { picked.current.with_last(number) }
}

view DateField(end: End) {
  live date = end.date_in(picked.current)
  var draft: time.Date? = @date

  // A browser takes the 1 of 15 for a whole date, which would drag the other date along. So digits
  // wait for Enter or for the focus to leave, while the calendar and the arrows act at once.
  var is_typing = false

  task follow {
    restart on @date

    @draft = @date
  }

  fn settle() {
    @is_typing = false
    if end.moved_to(@draft) is some(dates) {
      picked.choose(dates)
    } else {
      @draft = @date
      toasts.show("Pick one of the season's dates: {dates_label(picked.whole.season)}.")
    }
  }

  <div class="date-field">
    <label>
      <span>{end.label}</span>
      <input
        type="date"
        required
        min="{End.first.date_in(picked.whole)}"
        max="{End.last.date_in(picked.whole)}"
        value={edit @draft}
        on.keydown={
          if event.key == "Enter" { settle() } else { @is_typing = event.key.to_int() is not none }
        }
        on.pointerdown={@is_typing = false}
        on.change={
          if not @is_typing and end.moved_to(@draft) is some(dates) { picked.choose(dates) }
        }
        on.blur={settle()}
      />
    </label>
    if @draft != @date and end.moved_to(@draft) is not none {
      <small class="muted">"Press Enter to use it"</small>
    }
  </div>
}

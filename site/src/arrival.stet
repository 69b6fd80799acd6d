// What the group finds at the cursor's minute.
import icons { Icon }
import ./calendar { moment_label }
import ./floor { Desk, Floor }
import ./group
import ./kept { none_kept }
import ./position
import ./runs { Run }
import ./scene { Scene, SeatState, scene_at, state_of }
import ./selection
import ./source
import ./trial
import ./wording { verdict_label }

pub view Arrival() {
  live kept = if trial.is_shown { trial.kept } else { none_kept }
  live found = scene_at(group.survey, group.size, position.cursor, kept: @kept)
  live states = group.survey.seats.map(seat => state_of(seat, position.cursor, group.stay))
  live closed = group.survey.seats.map(seat => seat.is_closed_during(position.cursor, group.stay))

  <section class="panel arrival">
    <header>
      <h2>{moment_label(position.cursor)}</h2>
      if @found is some(found) {
        <strong class="verdict is-{found.verdict.name}">{verdict_label(found.verdict)}</strong>
      }
    </header>
    <Transport/>
    <Floor>
      view desk(seat) {
        state = @states.get(seat) else return
        if @found is some(found) and found.near_misses.any(miss => miss.seat == seat) {
          <Desk
            seat={seat}
            note="{state.label}, and breaks a run"
            class={if state == :broken { "breaker is-broken" } else { "breaker is-scattered" }}
          />
        } else {
          // A seat that's really in use or broken is shown as that, and may be closed as well.
          is_closed = @closed.get(seat) == true
          <Desk
            seat={seat}
            note="{state.label}{if is_closed and state != :closed { ", and closed to this group" } else { "" }}"
            class="is-{state.name}"
            class.closed={is_closed}
            class.in-run={@found?.longest.has(seat) else false}
          />
        }
      }
    </Floor>
    <div class="keys">
      for state in SeatState.all {
        if state == :closed and not group.has_closed_seats { continue }
        <span class="key is-{state.name}">{state.label}</span>
      }
      <span class="key is-scattered">"Breaks a run"</span>
      <span class="key is-free longest">"Longest run"</span>
      if trial.is_shown { <span class="key kept">"Kept for groups"</span> }
    </div>
    <p class="story">{story(@found)}</p>
  </section>
}

fn story(judged: Scene?) -> Text {
  found = judged
    else return "This stay has time in a break, when you may have been closed, so it isn't judged."
  free = found.free.with_noun("seat stays", "seats stay")
  match found.verdict {
    :together =>
      "{free} free, and {found.longest.size} are side by side at {run_label(found.longest)}."
    :scattered => "{free} free, but the longest run is {found.longest.size}. {advice(found)}"
    :full => "{free} free, which is too few for {group.size}, even if they split up. This isn't counted as lost."
  }
}

fn advice(found: Scene) -> Text {
  followed = found.near_misses.first_where(it => selection.seat == it.seat)
  miss = followed else found.easiest_fix() else return "Freeing any one seat wouldn't be enough."
  (obstacle, run) = (name_of(miss.seat), run_label(miss.run))
  match miss.remedy {
    :move_to(spare) =>
      "If the player at {obstacle} sat at {name_of(spare)} meanwhile, the group could have {run}."
    :all_kept =>
      "Seat {obstacle} is in the way of {run}, but the free seats elsewhere are kept for groups."
    :mend => "The group could have {run} but for seat {obstacle}, which is down for repair."
  }
}

fn name_of(seat: Int) -> Text { source.lounge.seats[seat].name }

fn run_label(run: Run) -> Text {
  "{name_of(run.first)} to {name_of(run.first + run.size - 1)}"
}

view Transport() {
  var is_playing = false
  live is_at_end = position.cursor == position.limits.to - 1

  task play {
    run while @is_playing

    while not @is_at_end {
      await sleep(150ms)
      position.move_by(position.zoom.step)
    }

    @is_playing = false
  }

  fn jump(minute: Int?) {
    @is_playing = false
    position.move_to(minute else return)
  }

  <div class="transport">
    <button
      class="small"
      disabled={position.previous_spell is none}
      on.click={jump(position.previous_spell)}
    >
      <Icon name={icons.skip_back}/>
      "Previous loss"
    </button>
    <button class="small" disabled={@is_at_end} on.click={@is_playing = not @is_playing}>
      <Icon name={if @is_playing { icons.pause } else { icons.play }}/>
      if @is_playing { "Pause" } else { "Play" }
    </button>
    <button
      class="small"
      disabled={position.next_spell is none}
      on.click={jump(position.next_spell)}
    >
      "Next loss"
      <Icon name={icons.skip_forward}/>
    </button>
  </div>
}

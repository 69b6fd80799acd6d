// Each seat's sessions, repairs and closed hours, along the timeline.
import ./blame
import ./calendar { day, periods_over }
import ./group
import ./labels { labels_for }
import ./paths
import ./picked
import ./position
import ./selection
import ./source
import ./span { Span }
import ./trial

live labels = labels_for(source.lounge.seats)

// In pixels, and roughly. A label that needs more takes another line.
pub live label_width = 8 + (@labels.map(label => width_of(label)).max() else 0)

fn width_of(label: Str) -> Int {
  label.chars.list().sum(char => if char.utf8_size() == 1 { 7 } else { 11 })
}

pub view Lanes() {
  live losses = group.losses.filter(loss => position.shown.has(loss.minute))

  <div class="lanes">
    for i, row in source.lounge.rows key i {
      for j, bank in row.banks key j {
        <div>
          for seat in bank {
            label = @labels.get(seat) else continue
            <div class="seat" class.followed={selection.seat == seat}>
              // The floor has the same buttons, so these needn't slow down the Tab key.
              <button class="plain" tabindex="-1" on.click={selection.open(seat)}>{label}</button>
              <Lane seat={seat} spells={blame.spells_of(@losses, seat)} shown={position.shown}/>
            </div>
          }
        </div>
      }
    }
  </div>
}

// `spells` are the times when this seat broke a run.
pub view Lane(seat: Size, spells: [Span], shown: Span) {
  <svg class="lane" viewBox="0 0 {shown.minutes()} 1" preserveAspectRatio="none" aria-hidden="true">
    if group.survey.seats.get(seat) is some(found) {
      if found.closed_by is not none {
        <path class="is-closed" d={paths.bars(found.closures(shown), shown)}/>
      }
      <path class="is-playing" d={paths.bars(found.sessions, shown)}/>
      <path class="is-broken" d={paths.bars(found.repairs, shown)}/>
    }
    if trial.newcomers.get(seat) is some(moved) {
      <path class="is-moved" d={paths.bars(moved, shown)}/>
    }
    <path
      class="is-scattered"
      transform="translate(0 0.3) scale(1 0.4)"
      d={paths.bars(spells, shown)}
    />
    // Other days are only faded, since a session just after midnight can break a run before it.
    if not picked.is_whole_season {
      other_days = periods_over(shown, day).filter(it => picked.leaves_out(it.from))
      <path class="left-out" d={paths.bars(other_days, shown)}/>
    }
  </svg>
}

pub view LaneKeys() {
  <div class="keys">
    <span class="key is-playing">"In use"</span>
    if trial.is_shown { <span class="key is-moved">"Moved here"</span> }
    <span class="key is-broken">"Broken"</span>
    if group.has_closed_seats { <span class="key is-closed">"Closed to this group"</span> }
    <span class="key is-scattered">"Breaks a run"</span>
  </div>
}

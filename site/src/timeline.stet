// A week, a day or a few hours up close, with a cursor to drag through them.
import icons { Icon }
import ./calendar { dates_label, day_label, moment_label, periods_over, time_label, weekday }
import ./group
import ./heat
import ./lanes { LaneKeys, Lanes }
import ./plots { Plots }
import ./position { Zoom }
import ./wording { percent, total_label }

pub view Timeline() {
  live tally = heat.tally(group.survey, position.shown, group.size)

  <section class="panel" id="timeline">
    <header>
      <div>
        <h2>
          match position.zoom {
            :week => "{dates_label(position.shown)}"
            :day => "{day_label(position.shown.from)}"
            :hours => "{moment_label(position.shown.from)} to {time_label(position.shown.to)}"
          }
        </h2>
        if @tally.judged() == 0 {
          <p>"No arrival here is judged"</p>
        } else {
          <p class="key is-scattered">"{total_label(@tally.scattered)} lost to scattering"</p>
        }
      </div>
      <Controls/>
    </header>
    <Charts label="Time of arrival"><Plots/></Charts>
    <p class="hint">
      "Drag to change when the group arrives. A seat only counts if it stays free for the whole stay."
    </p>
  </section>
}

pub view SeatBySeat() {
  <section class="panel">
    <header>
      <div>
        <h2>"Seat by seat"</h2>
        <p>"A session can break a run before it starts, if the group would still be there."</p>
      </div>
      <LaneKeys/>
    </header>
    <Charts label="Time of arrival, seat by seat"><Lanes/></Charts>
  </section>
}

view Charts(label: Str, children: view()) {
  <div class="charts" style.--label-width="{lanes.label_width}px">
    <Axis/>
    children()
    <Scrubber label={label}/>
  </div>
}

view Controls() {
  <div class="controls">
    <button
      class="icon ghost"
      aria-label="Earlier"
      disabled={position.shown.from <= position.limits.from}
      on.click={position.move_by(-position.zoom.minutes)}
    >
      <Icon name={icons.chevron_left}/>
    </button>
    <div class="segmented" role="group" aria-label="Zoom">
      for level in Zoom.all {
        <button aria-pressed={level == position.zoom} on.click={position.set_zoom(level)}>
          {level.label}
        </button>
      }
    </div>
    <button
      class="icon ghost"
      aria-label="Later"
      disabled={position.shown.to >= position.limits.to}
      on.click={position.move_by(position.zoom.minutes)}
    >
      <Icon name={icons.chevron_right}/>
    </button>
  </div>
}

view Axis() {
  <div class="axis" aria-hidden="true">
    for i, tick in periods_over(position.shown, position.zoom.tick) key i {
      <span>
        if position.zoom == :week { "{weekday(tick.from)[..3]}" } else { "{time_label(tick.from)}" }
      </span>
    }
  </div>
}

// This lies over the charts, and marks the group's arrival and its stay.
view Scrubber(label: Str) {
  var is_dragging = false

  <div
    class="scrubber"
    role="slider"
    tabindex="0"
    aria-label={label}
    aria-valuemin="0"
    aria-valuemax={position.shown.minutes() - 1}
    aria-valuenow={position.cursor - position.shown.from}
    aria-valuetext={moment_label(position.cursor)}
    on.pointerdown={
      @is_dragging = event.button == 0
      // A finger may only be starting to scroll the page.
      if @is_dragging and not event.touch { follow(event) }
    }
    on.pointermove={if @is_dragging { follow(event) }}
    on.pointerup={
      if @is_dragging { follow(event) }
      @is_dragging = false
    }
    on.pointercancel={@is_dragging = false}
    on.dblclick={position.zoom_in()}
    on.keydown={press(event)}
  >
    <span
      class="stay"
      style.left="{percent(position.cursor - position.shown.from, position.shown.minutes())}%"
      style.width="{percent(group.stay, position.shown.minutes())}%"
    ></span>
  </div>
}

fn follow(pointer: PointerEvent) {
  minutes = position.shown.minutes()
  offset = (pointer.x / pointer.width * F64(minutes)).to_int_clamped(0, minutes - 1)
  position.move_to(position.shown.from + offset)
}

fn press(event: KeyEvent) {
  if event.ctrl or event.meta or event.alt { return }
  match event.key {
    "ArrowLeft" => position.move_by(-position.zoom.step)
    "ArrowRight" => position.move_by(position.zoom.step)
    "Home" => position.move_to(position.shown.from)
    "End" => position.move_to(position.shown.to - 1)
    "+" | "=" => position.zoom_in()
    "-" => position.zoom_out()
    else => return
  }

  event.prevent_default()
}

// A week, a day or a few hours up close, with a cursor to drag through them.
import icons { Icon }
import ./calendar { dates_label, day_label, moment_label, periods_over, time_label, weekday }
import ./group
import ./heat
import ./lanes { LaneKeys, Lanes }
import ./plots { Plots }
import ./position { Zoom }
import ./wording { percent, total_label }

pub view Timeline() {
  live tally = heat.tally(group.survey, position.shown, group.size)

  <section class="panel" id="timeline">
    <header>
      <div>
        <h2>
          match position.zoom {
            :week => "{dates_label(position.shown)}"
            :day => "{day_label(position.shown.from)}"
            :hours => "{moment_label(position.shown.from)} to {time_label(position.shown.to)}"
          }
        </h2>
        if @tally.judged() == 0 {
          <p>"No arrival here is judged"</p>
        } else {
          <p class="key is-scattered">"{total_label(@tally.scattered)} lost to scattering"</p>
        }
      </div>
      <Controls/>
    </header>
    <Charts label="Time of arrival"><Plots/></Charts>
    <p class="hint">
      "Drag to change when the group arrives. A seat only counts if it stays free for the whole stay."
    </p>
  </section>
}

pub view SeatBySeat() {
  <section class="panel">
    <header>
      <div>
        <h2>"Seat by seat"</h2>
        <p>"A session can break a run before it starts, if the group would still be there."</p>
      </div>
      <LaneKeys/>
    </header>
    <Charts label="Time of arrival, seat by seat"><Lanes/></Charts>
  </section>
}

view Charts(label: Str, children: view()) {
  <div class="charts" style.--label-width="{lanes.label_width}px">
    <Axis/>
    children()
    <Scrubber label={label}/>
  </div>
}

view Controls() {
  <div class="controls">
    <button
      class="icon ghost"
      aria-label="Earlier"
      disabled={position.shown.from <= position.limits.from}
      on.click={position.move_by(-position.zoom.minutes)}
    >
      <Icon name={icons.chevron_left}/>
    </button>
    <div class="segmented" role="group" aria-label="Zoom">
      for level in Zoom.all {
        <button aria-pressed={level == position.zoom} on.click={position.set_zoom(level)}>
          {level.label}
        </button>
      }
    </div>
    <button
      class="icon ghost"
      aria-label="Later"
      disabled={position.shown.to >= position.limits.to}
      on.click={position.move_by(position.zoom.minutes)}
    >
      <Icon name={icons.chevron_right}/>
    </button>
  </div>
}

view Axis() {
  <div class="axis" aria-hidden="true">
    for i, tick in periods_over(position.shown, position.zoom.tick) key i {
      <span>
        if position.zoom == :week { "{weekday(tick.from)[..3]}" } else { "{time_label(tick.from)}" }
      </span>
    }
  </div>
}

// In pixels. A finger that stays this close to where it landed is a tap.
const tap_reach = 10.0

// A finger or a pen may be starting to scroll the page, so it's `unsure` until it goes sideways.
type Gesture = unsure | dragging | scrolling

// Where a pointer went down, in the window, and the minute that the cursor was at.
data HeldPointer { pointer: Int, x: F64, y: F64, minute: Int, gesture: Gesture }

// This lies over the charts, and marks the group's arrival and its stay.
view Scrubber(label: Str) {
  var held: HeldPointer? = none

  fn start(pointer: PointerEvent) {
    @held = none
    if pointer.button != 0 { return }
    @held = HeldPointer {
      pointer: pointer.id,
      x: pointer.client_x,
      y: pointer.client_y,
      minute: position.cursor,
      gesture: if pointer.touch or pointer.pen { :unsure } else { :dragging },
    }

    slide(pointer)
  }

  fn slide(pointer: PointerEvent) {
    was = @held else return
    if was.pointer != pointer.id { return }
    gesture = was.gesture_at(pointer)
    @held = HeldPointer { ..was, gesture }
    if gesture == :dragging { follow(pointer) }
  }

  fn lift(pointer: PointerEvent) {
    was = @held.take() else return
    if was.pointer == pointer.id and was.gesture_at(pointer) != :scrolling { follow(pointer) }
  }

  // The browser has the last word on what's a scroll, and may give it after a drag has begun.
  fn cancel() {
    was = @held.take() else return
    if was.gesture == :dragging { position.move_to(was.minute) }
  }

  <div
    class="scrubber"
    role="slider"
    tabindex="0"
    aria-label={label}
    aria-valuemin="0"
    aria-valuemax={position.shown.minutes() - 1}
    aria-valuenow={position.cursor - position.shown.from}
    aria-valuetext={moment_label(position.cursor)}
    on.pointerdown={start(event)}
    on.pointermove={slide(event)}
    on.pointerup={lift(event)}
    on.pointercancel={cancel()}
    on.dblclick={position.zoom_in()}
    on.keydown={handle_key(event)}
  >
    <span
      class="stay"
      style.left="{percent(position.cursor - position.shown.from, position.shown.minutes())}%"
      style.width="{percent(group.stay, position.shown.minutes())}%"
    ></span>
  </div>
}

fn HeldPointer.gesture_at(self, pointer: PointerEvent) -> Gesture {
  (across, down) = ((pointer.client_x - @x).abs(), (pointer.client_y - @y).abs())
  if @gesture == :dragging or max(across, down) <= tap_reach { return @gesture }
  if across > down { :dragging } else { :scrolling }
}

fn follow(pointer: PointerEvent) {
  minutes = position.shown.minutes()
  offset = (pointer.x / pointer.width * F64(minutes)).to_int_clamped(0, minutes - 1)
  position.move_to(position.shown.from + offset)
}

fn handle_key(event: KeyEvent) {
  if event.ctrl or event.meta or event.alt { return }
  match event.key {
    "ArrowLeft" => position.move_by(-position.zoom.step)
    "ArrowRight" => position.move_by(position.zoom.step)
    "Home" => position.move_to(position.shown.from)
    "End" => position.move_to(position.shown.to - 1)
    "+" | "=" => position.zoom_in()
    "-" => position.zoom_out()
    else => return
  }

  event.prevent_default()
}

// Points out what may be a slip in the records. It may be meant, so it's counted as it's written.
import ./lounge { Lounge }

const most_named = 5

pub view Notes(lounge: Lounge, is_stale: Bool = false) {
  live unused = lounge.seats.filter(seat => seat.is_unused()).map(seat => seat.name)
  live lines = lounge.repairs_outside.map(line => "{line}")

  if @unused.size + @lines.size > 0 {
    <ul class="notes" aria-label="Worth checking">
      if is_stale { <li class="muted">"Before your latest changes:"</li> }
      if @unused.size == 1 {
        <li>"1 seat has no session or repair, and counts as always free: {first_few(@unused)}."</li>
      } else if @unused.size > 1 {
        <li>
          "{@unused.size.with_commas()} seats have no session or repair, and count as always free: {first_few(@unused)}."
        </li>
      }
      if @lines.size == 1 {
        <li>"1 repair is outside the season, and blocks nothing: line {first_few(@lines)}."</li>
      } else if @lines.size > 1 {
        <li>
          "{@lines.size.with_commas()} repairs are outside the season, and block nothing: lines {first_few(@lines)}."
        </li>
      }
    </ul>
  }
}

fn first_few(all: [Text]) -> Text {
  if all.size <= most_named { return all.join(", ") }
  "{all[..most_named].join(", ")} and {(all.size - most_named).with_commas()} more"
}

// The lounge from above.
import ./layout { short_name }
import ./selection
import ./source
import ./wording { percent }

// In pixels. A floor that would need narrower desks scrolls sideways.
const narrowest_desk = 22

// `desk` draws the seat at a position.
pub view Floor(desk: view(Size)) {
  live widest = source.lounge.rows.map(row => row.width()).max() else 0

  <div class="floor">
    for i, row in source.lounge.rows key i {
      <div
        class="floor-row"
        role="group"
        aria-label={row.name}
        style.min-width="{@widest * narrowest_desk / 2}px"
      >
        <small aria-hidden="true">{row.name}</small>
        <div class="banks" style.width="{percent(row.width(), @widest)}%">
          for j, bank in row.banks key j {
            if j > 0 { <span class="aisle"></span> }
            for seat in bank { desk(seat) }
          }
        </div>
      </div>
    }
  </div>
}

// A class on the desk gives its color, and `note` says what that means.
pub view Desk(seat: Size, note: Str, ...button) {
  live name = source.lounge.seats.get(seat)?.name else ""

  <button
    class="plain desk"
    aria-label="{@name}: {note}"
    data-tip="{@name}: {note}"
    on.click={selection.open(seat)}
    ...
  >
    {short_name(@name)}
  </button>
}

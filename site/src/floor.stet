// The lounge from above.
import ./selection
import ./source

// `desk` draws the seat at a position.
pub view Floor(desk: view(Size)) {
  <div class="floor">
    for i, row in source.lounge.rows key i {
      <div class="floor-row" role="group" aria-label={row.name}>
        <small aria-hidden="true">{row.name}</small>
        <div class="banks">
          for j, bank in row.banks key j {
            if j > 0 { <span class="aisle"></span> }
            for seat in bank { desk(seat) }
          }
        </div>
      </div>
    }
  </div>
}

// A class on the desk gives its color, and `note` says what that means.
pub view Desk(seat: Size, note: Str, ...button) {
  live name = source.lounge.seats.get(seat)?.name else ""

  <button
    class="plain desk"
    aria-label="{@name}: {note}"
    data-tip="{@name}: {note}"
    on.click={selection.open(seat)}
    ...
  >
    {@name}
  </button>
}

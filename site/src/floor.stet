// The lounge from above.
import ./labels { short_name }
import ./layout { Row }
import ./selection
import ./source
import ./trial
import ./wording { percent }

// In pixels. A floor that would need narrower desks scrolls sideways.
const narrowest_desk = 22

// In halves of a desk, which is how wide an aisle is drawn.
fn width_of(row: Row) -> Int { row.banks.sum(bank => 2 * bank.size + 1) - 1 }

// `desk` draws the seat at a position, and `below` draws what goes under a row's desks.
pub view Floor(desk: view(Size), below: view(Row) = view(_) {}) {
  live widest = source.lounge.rows.map(row => width_of(row)).max() else 0

  <div class="floor">
    for i, row in source.lounge.rows key i {
      <div
        class="floor-row"
        role="group"
        aria-label={row.name}
        style.min-width="{@widest * narrowest_desk / 2}px"
      >
        <small aria-hidden="true">{row.name}</small>
        <div style.width="{percent(width_of(row), @widest)}%">
          <div class="banks">
            for j, bank in row.banks key j {
              if j > 0 { <span class="aisle"></span> }
              for seat in bank { desk(seat) }
            }
          </div>
          below(row)
        </div>
      </div>
    }
  </div>
}

// A class on the desk gives its color, and `note` says what that means.
pub view Desk(seat: Size, note: Str, ...button) {
  live name = source.lounge.seats.get(seat)?.name else ""
  live is_marked = trial.is_shown and trial.kept.has(seat)
  live label = if @is_marked { "{@name}: {note} (kept for groups)" } else { "{@name}: {note}" }

  <button
    class="plain desk"
    class.kept={@is_marked}
    aria-label={@label}
    data-tip={@label}
    on.click={selection.open(seat)}
    ...
  >
    {short_name(@name)}
  </button>
}

// The floor on which the plan's seats are picked.
pub view SeatPicker() {
  <Floor>
    view desk(seat) {
      found = source.lounge.seats.get(seat) else return
      <button
        class="plain desk pickable"
        class.kept={trial.kept.has(seat)}
        aria-label="Keep seat {found.name}"
        aria-pressed={trial.kept.has(seat)}
        data-tip={found.name}
        on.click={trial.toggle([seat])}
      >
        {short_name(found.name)}
      </button>
    }
    view below(row) {
      <div class="banks">
        for j, bank in row.banks key j {
          if j > 0 { <span class="aisle"></span> }
          <button
            class="plain whole-bank"
            style.--desks="{bank.size}"
            aria-label="Keep all of bank {source.lounge.bank_label(bank)}"
            aria-pressed={bank.all(seat => trial.kept.has(seat))}
            on.click={trial.toggle(bank)}
          >
            "All"
          </button>
        }
      </div>
    }
  </Floor>
}

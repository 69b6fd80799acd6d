// The seats that most often broke a run, as a table and on the floor.
import fields
import extra/data_table
import ./blame
import ./floor { Desk, Floor }
import ./group
import ./heat { heat_shade }
import ./picked
import ./selection
import ./source
import ./trial
import ./wording { percent, percent_label, total_label }

data Line { place: Int, seat: Size, name: Text, minutes: Int, for_repair: Int }
pub Line is fields.Fields

pub view Ranking() {
  live near_misses = group.losses.count(loss => not loss.breakers.is_empty())

  <section class="panel ranking">
    <header>
      <div>
        <h2>"The seats that most often broke a run of {group.size}"</h2>
        <p>
          "A seat breaks a run when it's all that keeps the group from sitting together. "
          if @near_misses > 0 {
            "Freeing one seat would have been enough in "
            <strong>{percent_label(@near_misses, group.losses.size)}</strong>
            " of the lost time."
          }
        </p>
      </div>
    </header>
    if group.ranking.first() is some(worst) {
      <div class="halves">
        <Culprits most={worst.minutes}/>
        <BlameMap most={worst.minutes}/>
      </div>
    } else if group.size > source.lounge.longest_bank() {
      <p class="empty">
        "No seat is to blame, since no row has {group.size} seats without an aisle."
      </p>
    } else {
      <p class="empty">"No seat ever broke a run by itself{picked.proviso}."</p>
    }
  </section>
}

view Culprits(most: Int) {
  var query = data_table.Query { page_size: 10 }
  live lines = group.ranking.map(culprit => Line {
    place: blame.place(group.ranking, culprit),
    seat: culprit.seat,
    name: source.lounge.seats[culprit.seat].name,
    minutes: culprit.minutes,
    for_repair: culprit.for_repair,
  })

  live columns = [
    data_table.column("place", "Place"),
    data_table.column("name", "Seat"),
    data_table.column("minutes", "Broke a run"),
    data_table.column("bar", "Players and repairs", has_data: false),
    data_table.column("for_repair", "Due to repairs"),
  ]
  live table = data_table.table(
    @lines,
    line => line.name,
    @columns,
    @query,
    default_sort: "place",
    on.query: @query = value,
  )

  <div class="culprits">
    <data_table.Table table={@table} label="Seats that broke a run" cards={false}>
      view cell(line, field) {
        match field {
          "place" => "{line.place}"
          "name" => <button
            class="link"
            aria-label="Open seat {line.name}"
            on.click={selection.open(line.seat)}
          >
            {line.name}
          </button>
          "minutes" => "{total_label(line.minutes)}"
          "bar" => <Bar line={line} most={most}/>
          else => if line.for_repair == 0 { "–" } else { "{total_label(line.for_repair)}" }
        }
      }
    </data_table.Table>
    <data_table.Footer table={@table}/>
  </div>
}

view Bar(line: Line, most: Int) {
  <span class="track">
    <span
      class="is-scattered"
      style.width="{percent(line.minutes - line.for_repair, most)}%"
    ></span>
    <span class="is-broken" style.width="{percent(line.for_repair, most)}%"></span>
  </span>
}

view BlameMap(most: Int) {
  <div class="map">
    <Floor>
      view desk(seat) {
        minutes = group.ranking.first_where(culprit => culprit.seat == seat)?.minutes else 0
        <Desk
          seat={seat}
          note="broke a run for {total_label(minutes)}"
          class="shade-{heat_shade(minutes, most).name}"
        />
      }
    </Floor>
    <div class="keys">
      <span class="key shade-calm">"Never"</span>
      <span class="key is-heat">"Up to {total_label(most)}"</span>
      if trial.is_shown { <span class="key kept">"Kept for groups"</span> }
    </div>
    <small class="muted">
      "Several seats can each break a run in the same minute, so their times don't add up to the total."
    </small>
  </div>
}

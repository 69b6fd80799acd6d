// Tries each bank in turn, off the page's thread, and lists what each would change.
import fields
import worker
import extra/data_table
import ./candidate { Candidate, best_first }
import ./group
import ./picked
import ./source
import ./survey { Survey }
import ./trial
import ./wording { total_label }

type Progress = unasked | running(done: Int) | stopped | failed | finished(List<Candidate>)

pub view Comparison() {
  var progress = Progress.unasked
  live is_running = @progress is :running(_)
  live banks = source.lounge.banks().filter(bank => bank.size >= group.size)

  // The kept seats make no difference, so choosing a line leaves the list.
  task drop_what_is_outdated {
    restart on source.lounge, picked.span, group.size, group.stay, trial.terms

    @progress = :unasked
  }

  task compare {
    run while @is_running

    (seats, season, dates) = (source.lounge.seats, source.lounge.season, picked.span)
    (size, stay, terms) = (group.size, group.stay, trial.terms)
    var recorded = await worker.keep(() => Survey(seats, season, stay).on(dates)) else {
      @progress = :failed
      return
    }

    var tried = List<Candidate>()
    for bank in copy @banks {
      tried.push(await recorded.run(it => Candidate(it, bank, size, terms)))
      @progress = :running(tried.size)
    }

    @progress = :finished(best_first(tried))
  }

  <div class="comparison">
    <div class="ask">
      <button
        disabled={@banks.is_empty()}
        on.click={@progress = if @is_running { :stopped } else { :running(0) }}
      >
        if @is_running { "Stop comparing" } else { "Compare banks" }
      </button>
      if @progress is :running(done) {
        <progress aria-label="Banks tried" value={done} max={@banks.size}></progress>
      }
      <p role="status">{status(@progress, @banks.size)}</p>
    </div>
    if @progress is :finished(found) { <Candidates found={found}/> }
  </div>
}

fn status(progress: Progress, banks: Int) -> Text {
  if banks == 0 { return "No bank is long enough for a group of {group.size}." }
  match progress {
    :unasked =>
      "Tries each bank of {group.size} or more as the only kept seats, with your other settings."
    :running(done) => "Tried {done} of {banks.with_noun("bank", "banks")}…"
    :stopped => "Stopped before every bank was tried."
    :failed => "The comparison couldn't start. Check your connection, and try again."
    :finished(_) => "The greatest net gain is first. Choose a line to keep that bank alone."
  }
}

const first_page = data_table.Query {}.page_size

data Line { name: Text, bank: List<Size>, won: Text, given_up: Text, moved: Text }
pub Line is fields.Fields

view Candidates(found: [Candidate]) {
  live lines = found.map(it => Line {
    name: source.lounge.bank_label(it.bank),
    bank: it.bank,
    won: total_label(it.effect.won),
    given_up: total_label(it.effect.given_up),
    moved: it.moved.with_commas(),
  })

  live columns = [
    data_table.column("name", "Bank", sortable: false),
    data_table.column("won", "Won", sortable: false, numeric: true),
    data_table.column("given_up", "Given up", sortable: false, numeric: true),
    data_table.column("moved", "Parties moved", sortable: false, numeric: true),
  ]
  live table = data_table.table(@lines, line => line.name, @columns)

  <data_table.Table table={@table} label="Banks compared" cards={false}>
    view cell(line, field) {
      match field {
        "name" => <button
          class="link row-link"
          aria-label="Keep only {line.name}"
          aria-current={trial.keeps_only(line.bank)}
          on.click={trial.keep_only(line.bank)}
        >
          {line.name}
        </button>
        else => "{@table.cell_text(line, field)}"
      }
    }
  </data_table.Table>
  if found.size > first_page { <data_table.Footer table={@table}/> }
}

// The dialog in which an owner pastes rows, sessions and repairs.
import uploads
import extra/code_view { CodeField }
import widgets/dialog
import widgets/toasts
import ./example
import ./layout { Layout }
import ./line_endings { with_plain_endings }
import ./notes { Notes }
import ./problem { Problem }
import ./records { Reading, Records }
import ./source
import ./text_file

const most_problems_shown = 5

// In bytes. That's some 500 lines, which can be read between one key and the next.
const longest_quick_read = 20_000

pub view Editor(edit draft: Records, on.close) {
  // Months of sessions are too slow to read at each key, so they're read when the form is sent.
  var checked: Records? = none
  live reading: Reading? = @checked?.read()
  live session_problems = @reading?.session_problems else []
  live repair_problems = @reading?.repair_problems else []
  live bad_lines = @reading?.bad_lines() else 0
  live floor = Layout.read(@draft.rows)

  fn accept() {
    source.save(@draft)
    on.close()
  }

  fn check() {
    @checked = @draft
    if @reading?.outcome is some(:ready(_)) and @bad_lines == 0 { accept() }
  }

  <dialog.AlertDialog class="editor" aria-label="Your records" on.close={on.close()}>
    <form on.submit={check()}>
      <hgroup>
        <h2>"Your records"</h2>
        <p>
          "They're kept in this browser, and are never sent anywhere. "
          "To move on from a list, press Esc and then Tab."
        </p>
      </hgroup>
      <div class="fields">
        <Field
          label="Rows"
          text={edit @draft.rows}
          placeholder={"Window: 1-6 | 7-12\nBack: 13-20"}
          problems={@floor.problems}
        >
          "One row to a line, with its seats in order. Put | or an empty cell at each aisle."
        </Field>
        <Preview floor={@floor}/>
        <Field
          label="Sessions"
          text={edit @draft.sessions}
          placeholder="3, 2026-09-04 18:30, 2026-09-04 21:10"
          problems={@session_problems}
        >
          "Seat, start and end, as from a spreadsheet. The end can be just a time."
        </Field>
        <Field
          label="Repairs"
          text={edit @draft.repairs}
          placeholder="14, 2026-09-02, 2026-09-05"
          problems={@repair_problems}
        >
          "The same, if you had any. Leave the end blank if it's still broken."
        </Field>
      </div>
      <DraftNotes draft={@draft} checked={@checked} reading={@reading}/>
      <footer>
        if @draft == Records {} {
          <button type="button" class="ghost aside" on.click={@draft = example.friday_night}>
            "Fill in an example"
          </button>
        }
        if @checked == @draft and @reading is some(reading) {
          <p role="alert" class="danger aside">
            match reading.outcome {
              :stuck(advice) => "{advice}"
              :ready(_) => "Mend those lines, or their seats will count as free."
            }
          </p>
          if reading.outcome is :ready(_) {
            <button type="button" on.click={accept()}>
              "Leave out {@bad_lines.with_noun("line", "lines")}"
            </button>
          }
        }
        <button type="button" on.click={on.close()}>"Close"</button>
        <button class="primary">"Show my lounge"</button>
      </footer>
    </form>
  </dialog.AlertDialog>
}

// The notes follow short lists as they're typed. Long ones keep those of their last reading.
view DraftNotes(draft: Records, checked: Records?, reading: Reading?) {
  live is_short = draft.sessions.size + draft.repairs.size <= longest_quick_read
  live is_current = @is_short or (if checked is none { source.saved } else { checked }) == draft
  live noted = if @is_short {
    draft.read().lounge()
  } else if checked is none {
    source.own
  } else {
    reading?.lounge()
  }

  if @noted is some(lounge) { <Notes lounge={lounge} is_stale={not @is_current}/> }
}

view Field(label: Str, edit text: Text, placeholder: Str, problems: [Problem], children: view()) {
  // The margin only counts line feeds, and its numbers have to be the reader's.
  task end_lines_plainly {
    restart on @text

    @text = with_plain_endings(@text)
  }

  action open(files: List<File>) {
    restart if running

    var parts = List<Text>()
    for file in files {
      part = await text_file.read_text(file) else {
        toasts.show(
          "{Files.name(file)} isn't text. Save it as CSV, or paste its cells.",
          kind: :error,
        )
        return
      }

      parts.push(part)
    }

    if parts.is_empty() { return }
    if not @text.is_blank() {
      is_sure = await dialog.confirm(
        "Replace what's in {label}?",
        detail: "To keep it as well, paste the new lines at its end.",
        accept: "Replace",
        is_destructive: true,
      )
      if not is_sure { return }
    }

    @text = parts.join("\n")
  }

  <div class="field">
    <div class="title">
      <h3>{label}</h3>
      <uploads.FileButton
        class="ghost small"
        aria-label="{label} from files"
        accept=".csv,.tsv,.txt"
        on.files={open(value)}
      >
        "From files…"
      </uploads.FileButton>
    </div>
    <small class="muted">children()</small>
    // Escape frees the Tab key in this field, so here it mustn't close the dialog.
    <CodeField
      aria-label={label}
      placeholder={placeholder}
      value={edit @text}
      indent={"\t"}
      on.keydown.escape={event.prevent_default()}
    />
    <ul class="problems">
      for problem in problems[..min(problems.size, most_problems_shown)] key problem.line {
        <li>"Line {problem.line}: {problem.reason}"</li>
      }
      if problems.size > most_problems_shown {
        <li>"And {(problems.size - most_problems_shown).with_commas()} more."</li>
      }
    </ul>
  </div>
}

view Preview(floor: Layout) {
  <div class="preview">
    if floor.rows.is_empty() {
      <p class="muted">"Your floor appears here as you type its rows."</p>
    }
    for i, row in floor.rows key i {
      <div class="desks">
        for j, bank in row.banks key j {
          <span class="bank">
            for seat in bank { <span>{floor.seats[seat].name}</span> }
          </span>
        }
      </div>
    }
  </div>
}

// Says whose records are showing, and opens the editor.
import icons { Icon }
import router
import widgets/dialog
import ./calendar { dates_label }
import ./editor { Editor }
import ./records { Records }
import ./source

pub view SourceBar() {
  var is_editing = false

  // The draft outlasts the dialog, so a stray Escape doesn't lose what was typed.
  var draft = Records {}
  var last_saved = Records {}

  // Another tab may save at any time. A list follows that unless it has been changed here.
  task follow_saved_records {
    restart on source.saved

    saved = source.saved else Records {}
    if @draft.rows == @last_saved.rows { @draft.rows = saved.rows }
    if @draft.sessions == @last_saved.sessions { @draft.sessions = saved.sessions }
    if @draft.repairs == @last_saved.repairs { @draft.repairs = saved.repairs }
    @last_saved = saved
  }

  task guard_the_draft {
    run while @draft != @last_saved

    await router.ask_before_leaving("Leave without saving your records?")
  }

  action forget() {
    skip if running

    detail = "This removes your rows, sessions, repairs and plan from this browser."
    if await dialog.confirm(
      "Forget your records?",
      detail: detail,
      accept: "Forget",
      is_destructive: true,
    ) {
      source.forget()
      @draft = Records {}
    }
  }

  <div class="source-bar">
    <p>
      <strong>
        if source.is_sample { "An invented sample season" } else { "Your lounge" }
      </strong>
      " · {dates_label(source.lounge.season)} · {source.lounge.contents()}"
      if source.lines_left_out > 0 {
        <span class="danger">" · {source.lines_left_out.with_noun("line", "lines")} left out"</span>
      }
    </p>
    if source.saved is not none {
      <button class="ghost small" on.click={forget()}>"Forget my records"</button>
    }
    if source.saved is not none and source.why_stuck is none {
      <button class="ghost small" on.click={source.show_sample(not source.is_sample)}>
        if source.is_sample { "Back to my lounge" } else { "Open the sample" }
      </button>
    }
    <button class="primary small" on.click={@is_editing = true}>
      <Icon name={icons.clipboard_paste}/>
      if source.saved is none { "Paste your own records" } else { "Edit my records" }
    </button>
  </div>
  if source.why_stuck is some(advice) {
    <p role="alert" class="danger">"Your own records can't be shown. {advice}"</p>
  }
  if @is_editing {
    <Editor draft={edit @draft} on.close={@is_editing = false}/>
  }
  <dialog.ConfirmDialog/>
}

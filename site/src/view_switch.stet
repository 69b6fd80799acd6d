// Says which season the page is showing, and changes to the other.
import ./trial

pub view ViewSwitch() {
  <div class="view-switch" role="group" aria-label="Season shown">
    <button class="plain" aria-pressed={not trial.is_shown} on.click={trial.show(false)}>
      "As recorded"
    </button>
    <button class="plain with-plan" aria-pressed={trial.is_shown} on.click={trial.show(true)}>
      "With the plan"
    </button>
  </div>
}

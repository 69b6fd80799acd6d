// The bar that stays at the top, so the group can be changed from anywhere on the page.
import ./calendar { duration_label }
import ./group
import ./trial
import ./view_switch { ViewSwitch }

pub view Toolbar() {
  <header class="toolbar">
    <span class="name">
      <svg viewBox="0 0 48 10" width="48" aria-hidden="true">
        for i in 0..5 {
          <rect x={i * 10} width="8" height="10" rx="2" class.odd-one={i == 2}/>
        }
      </svg>
      "Seats Side by Side"
    </span>
    if trial.has_plan {
      <div class="page-switch"><ViewSwitch/></div>
    }
    <div class="choice" role="group" aria-label="Group size">
      <span>"Group of"</span>
      <div class="sizes">
        for size in group.sizes {
          <button
            class="plain"
            aria-label="Group of {size}"
            aria-pressed={size == group.size}
            on.click={group.choose_size(size)}
          >
            "{size}"
          </button>
        }
      </div>
    </div>
    <label class="choice stay">
      <span>"Staying"</span>
      <select value={group.stay} on.change={group.choose_stay(value)}>
        for stay in group.stays {
          <option value="{stay}">{duration_label(stay)}</option>
        }
      </select>
    </label>
  </header>
}

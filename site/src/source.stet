// The lounge that the page shows: the owner's, which is kept in this browser, or else the sample.
import storage
import ./layout { Layout }
import ./lounge { Lounge }
import ./plan { Plan }
import ./records { Records }
import ./sample { sample_season }

const own_key = "own"

// A year of sessions is too large for a `storage.slot`.
live store = storage.records<Records>("records")
var prefers_sample = false

// The plan is stored apart, so that changing it never rewrites the records or reads them again.
live plans = storage.records<Plan>("plans")
var sample_plan = Plan {}

pub live is_loading = @store.is_loading or @plans.is_loading
pub live saved: Records? = @store.all.get(own_key)?.as_in_the_form()

live reading = @saved?.read()
pub live own: Lounge? = @reading?.lounge()

// Records that an earlier version of the page saved may be refused by this one.
pub live why_stuck: Text? = if @reading?.outcome is some(:stuck(advice)) { advice } else { none }

pub live is_sample = @prefers_sample or @own is none
pub live lines_left_out = if @is_sample { 0 } else { @reading?.bad_lines() else 0 }
pub live lounge = if not @prefers_sample and @own is some(found) { found } else { sample_season() }
pub live plan = if @is_sample { @sample_plan } else { @plans.all.get(own_key) else Plan {} }

pub fn save(take pasted: Records) {
  if @saved is none {
    // One tab may have changed the plan just as another forgot the records.
    @plans.remove(own_key)
  } else {
    floor = Layout.read(pasted.rows)
    @plans.change(own_key, it => it.kept.retain(name => floor.find(name) is not none))
  }

  @store.set(own_key, pasted)
  @prefers_sample = false
}

pub fn forget() {
  @store.remove(own_key)
  @plans.remove(own_key)
}

pub fn show_sample(is_wanted: Bool) { @prefers_sample = is_wanted }

pub fn set_plan(take changed: Plan) {
  if @is_sample { @sample_plan = changed } else { @plans.set(own_key, changed) }
}

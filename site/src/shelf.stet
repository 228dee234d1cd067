// What's kept in the browser, for every tab: the current plan, and the earlier ones.
import json
import storage
import widgets/toasts
import ./desk
import ./earlier { Earlier }
import ./examples { Example }
import ./plan { Plan }
import ./wording

const plan_key = "plan"
const earlier_key = "earlier"

live saved = storage.slot(plan_key, Example.ridges.plan(), on.outside_change: desk.hear_other_tab())
live replaced = storage.slot(earlier_key, Earlier())

pub live current = @saved.value
pub live earlier_plans = @replaced.value.plans

// Whether the first example is standing in for a saved plan that can't be read.
pub live is_unreadable = @saved.is_unreadable
pub live are_earlier_unreadable = @replaced.is_unreadable

pub fn save(changed: Plan) {
  @saved.set(changed)
  if not @saved.has_failed { return }
  @replaced.read_again()
  store_earlier(@replaced.value)
}

// Saves a plan in place of the current one, which joins the earlier plans.
pub fn replace_with(incoming: Plan) {
  // Another tab may have stored plans that this one hasn't taken in.
  @replaced.read_again()
  stored = json.try_decode<Plan>(Storage.get(:local, plan_key) else "") else @current

  var wanted = copy @replaced.value
  for outgoing in [stored, @current] {
    if outgoing != incoming and not examples.is_untouched(outgoing) { wanted.add(outgoing) }
  }

  @saved.set(incoming)
  store_earlier(wanted)
}

// Stores as many as there's room for beside the current plan, and names the rest.
fn store_earlier(wanted: Earlier) {
  if wanted.plans.is_empty() { return }

  // The current plan has first call on the room. If it still doesn't fit, the others go back.
  if @saved.has_failed and try_to_store(Earlier()) { @saved.set(@current) }
  wanted.store_what_fits(try_to_store)
  @replaced.read_again()

  lost = wanted.plans.filter(it => not @earlier_plans.has(it))
  if lost.is_empty() { return }
  names = lost.map(it => "{wording.sites(it.link)} ({wording.pair(it.heights)})")
  toasts.show(
    "The browser is out of room, so Earlier plans can't keep {names.join(" or ")}.",
    kind: :warning,
    duration: 0s,
  )
}

// The slot's own `set` would go on listing plans that it had failed to store.
fn try_to_store(plans: Earlier) -> Bool { Storage.set(:local, earlier_key, json.encode(plans)) }

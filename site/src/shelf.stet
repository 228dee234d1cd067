// What's kept in the browser, for every tab: the current plan, and the earlier ones.
import json
import storage
import ./desk
import ./earlier { Earlier }
import ./examples { Example }
import ./plan { Plan }

const plan_key = "plan"
const earlier_key = "earlier"

live saved = storage.slot(plan_key, Example.ridges.plan(), on.outside_change: desk.hear_other_tab())
live replaced = storage.slot(earlier_key, Earlier())

pub live current = @saved.value
pub live earlier_plans = @replaced.value.plans

// Whether the first example is standing in for a saved plan that can't be read.
pub live is_unreadable = @saved.is_unreadable
pub live are_earlier_unreadable = @replaced.is_unreadable

pub fn save(changed: Plan) { @saved.set(changed) }

// Saves a plan in place of the current one, which joins the earlier plans.
pub fn replace_with(incoming: Plan) {
  // Another tab may have stored plans that this one hasn't taken in.
  @replaced.read_again()
  stored = json.try_decode<Plan>(Storage.get(:local, plan_key) else "") else @current

  var wanted = copy @replaced.value
  for outgoing in [stored, @current] {
    if outgoing != incoming and not examples.is_untouched(outgoing) { wanted.add(outgoing) }
  }

  save(incoming)
  @replaced.set(wanted)
}

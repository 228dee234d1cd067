// The plans that an example, a file or another earlier plan has replaced.
import json { Json }
import ./plan { Plan }

const max_plans = 5

// The newest is first, and none is there twice.
pub type Earlier { pub readonly plans: List<Plan> }
  claim @plans.size <= max_plans
  // allow(slow-guard): there are five at most.
  claim every older in 0..@plans.size {
    every newer in 0..older { @plans[newer] != @plans[older] }
  }

pub Earlier is Json

pub fn Earlier.new() -> Earlier { Earlier { plans: [] } }

pub fn Earlier.add(edit self, plan: Plan) {
  spec others = (old @plans).filter(other => other != plan)
  claim @plans == [plan] + others[..min(others.size, 4)]

  var plans = @plans.filter(other => other != plan)
  plans.truncate(max_plans - 1)
  plans.insert(0, plan)
  @plans = plans
}

// Drops the oldest until the rest are stored. A plan that doesn't fit even by itself is left out
// first, so that the others don't give way to it for nothing.
pub fn Earlier.store_what_fits(self, try_to_store: fn(Earlier) -> Bool) {
  if try_to_store(self) { return }
  plans = @plans.filter(plan => try_to_store(Earlier { plans: [plan] }))
  for count in reverse 0..=plans.size {
    if try_to_store(Earlier { plans: copy plans[..count] }) { return }
  }
}

// The plans that an example, a file or another earlier plan has replaced.
import json { Json }
import ./plan { Plan }

const max_plans = 5

// The newest is first, and none is there twice.
pub type Earlier { pub readonly plans: List<Plan> }
  claim @plans.size <= max_plans
  // allow(slow-guard): there are five at most.
  claim every older in 0..@plans.size {
    every newer in 0..older { @plans[newer] != @plans[older] }
  }

pub Earlier is Json

pub fn Earlier.new() -> Earlier { Earlier { plans: [] } }

pub fn Earlier.add(edit self, plan: Plan) {
  spec others = (old @plans).filter(other => other != plan)
  claim @plans == [plan] + others[..min(others.size, 4)]

  var plans = @plans.filter(other => other != plan)
  plans.truncate(max_plans - 1)
  plans.insert(0, plan)
  @plans = plans
}

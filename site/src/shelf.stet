// The plans that others have taken the place of. They outlast a reload, which Undo doesn't.
import json { Json }
import ./plan { Plan }

// A browser has little room, and the plan that's being edited needs some of it.
const most_plans = 10

// The latest comes first.
pub data Shelf { plans: List<Plan> = [] }
pub Shelf is Json { is_saved = true }

pub fn Shelf.put(edit self, plan: Plan) {
  claim @plans.first() == plan and @plans.size <= 10

  @plans.retain(other => other != plan)
  @plans.insert(0, plan)
  @plans.truncate(most_plans)
}

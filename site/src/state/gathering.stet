// Changes that may leave heaps or walls outside the quay, and what had to be brought in.
import ../rules/layout { Item }
import ../rules/plan { Plan }
import ./planner

pub data Gathering { moved: List<Item>, before: Plan, after: Plan }

pub var latest: Gathering? = none

// Going back to before it would undo nothing else, apart from later tries at the quay's size.
pub live can_undo = @latest is some(latest)
  and planner.can_undo
  and planner.saved_plan != latest.before
  and differs_only_in_size(planner.saved_plan, latest.after)

fn differs_only_in_size(take plan: Plan, other: Plan) -> Bool {
  (plan.yard.length, plan.yard.width) = (other.yard.length, other.yard.width)
  plan == other
}

pub fn change(make_change: fn(edit Plan)) {
  before = copy planner.saved_plan
  var after = copy planner.plan
  make_change(edit after)
  moved = layout.gather(edit after)
  planner.change(plan => plan = copy after)
  if not moved.is_empty() and after != before { @latest = Gathering { moved, before, after } }
}

pub fn undo() {
  while @can_undo { planner.undo_change() }
}

pub fn forget() { @latest = none }

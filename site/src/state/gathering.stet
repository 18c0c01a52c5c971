// Changes that may leave heaps or walls outside the quay, and what had to be brought in.
import ../rules/layout { Item }
import ../rules/plan { Plan }
import ./planner

// All that has been moved since the message appeared, and the plan before the first of those moves.
pub data Gathering { moved: List<Item>, before: Plan, after: Plan }

// There's one for each size that moved something, so that undoing the last leaves the one before.
var so_far = List<Gathering>()

// Going back to before it would undo nothing else, apart from tries at the quay's size.
pub live latest = @so_far.last_where(it => differs_only_in_size(planner.saved_plan, it.after))

pub live can_undo =
  @latest is some(latest) and planner.can_undo and planner.saved_plan != latest.before

fn differs_only_in_size(take plan: Plan, other: Plan) -> Bool {
  (plan.yard.length, plan.yard.width) = (other.yard.length, other.yard.width)
  plan == other
}

pub fn change(make_change: fn(edit Plan)) {
  before = copy planner.saved_plan
  var after = copy planner.plan
  make_change(edit after)
  earlier = if @can_undo and differs_only_in_size(after, before) { @latest } else { none }
  moved = layout.gather(edit after)
  planner.change(plan => plan = copy after)
  if moved.is_empty() or after == before { return }
  if earlier is some(first) {
    more = moved.filter(item => not first.moved.has(item))
    @so_far.push(Gathering { moved: first.moved + more, before: first.before, after })
  } else {
    @so_far = [Gathering { moved, before, after }]
  }
}

pub fn undo() {
  while @can_undo { planner.undo_change() }
}

pub fn forget() { @so_far.clear() }

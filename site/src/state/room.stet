// The map of what each position would hold. It's worked out a little at a time, between frames.
import ../rules/layout
import ../rules/plan { Plan }
import ../rules/trials { Trial }
import ./planner
import ./selection
import ./viewing

const trials_a_frame = 3

pub var tried = List<Trial>()
pub var is_complete = false

pub live nearest_clear = if selection.lot is some(lot) {
  trials.nearest_clear(@tried, lot.heap.cargo.crest.middle())
} else {
  none
}

// The map doesn't depend on where the chosen heap is now, so this has it pushed into a corner.
live question = without_own_place(planner.plan)

fn without_own_place(take plan: Plan) -> Plan {
  item = selection.item else return plan
  span = layout.span_of(plan, item) else return plan
  layout.set_span(
    edit plan,
    item,
    layout.moved(span, :whole, -plan.yard.length, -plan.yard.width, plan.yard),
  )
  plan
}

task fill_in {
  restart on @question, selection.item, viewing.lens

  (@tried, @is_complete) = ([], false)
  if viewing.lens != :room { return }
  cargo = selection.lot?.heap.cargo else return
  for i, spot in trials.spots(planner.plan.yard) {
    if i % trials_a_frame == 0 { _ = await Window.next_frame() }
    @tried.push(trials.try_at(planner.survey, cargo, spot))
  }

  @is_complete = true
}

pub fn move_to(trial: Trial) {
  id = selection.lot?.heap.cargo.id else return
  planner.change(plan => trials.take_up(edit plan, id, trial))
  selection.bring_into_view()
}

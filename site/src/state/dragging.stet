// Moving things on the picture, with a pointer or the arrow keys.
import ../rules/geometry { Point, Span }
import ../rules/layout { Grip, Item }
import ./planner
import ./selection
import ./settled
import ./viewing

// A press that wanders by fewer pixels than this only chooses the item.
const slack = 4.0

data Drag {
  item: Item,
  grip: Grip,
  pointer: Int,
  start: Span,
  // The point on the ground that was under the pointer when it was pressed.
  origin: Point? = none,
  has_moved: Bool = false,
}

var drag: Drag? = none
pub live is_active = @drag is not none

// An item hears a press first, and then the picture does, which knows where it was.
pub fn grab(item: Item, grip: Grip, event: PointerEvent) {
  if event.button != 0 or @is_active { return }
  start = layout.span_of(planner.plan, item) else return
  @drag = Drag { item, grip, pointer: event.id, start }
  leave_form_for(item)
}

// A finger doesn't move the focus, and what's typed in a field would be lost along with its form.
action leave_form_for(item: Item) {
  restart if running

  Window.focus("handles")
  await next_draw()
  selection.choose(item)
}

pub fn follow(event: PointerEvent) {
  held = @drag else return
  if held.pointer != event.id { return }
  here = viewing.camera.ground_at(event.x / event.width, event.y / event.height)
  origin = held.origin else here
  pixels = here.distance_to(origin) * event.width / viewing.camera.width
  has_moved = held.has_moved or pixels >= slack
  @drag = Drag { ..held, origin, has_moved }
  if not has_moved { return }
  planner.try_out(plan => {
    span = layout.moved(
      held.start,
      held.grip,
      whole(here.x - origin.x),
      whole(here.y - origin.y),
      plan.yard,
    )
    layout.set_span(edit plan, held.item, layout.snapped(span, held.grip, held.item, plan.yard))
  })
}

fn whole(metres: F64) -> Int { metres.round().to_int_clamped(-1000, 1000) }

pub fn release(event: PointerEvent) {
  if @drag?.pointer != event.id { return }
  @drag = none
  planner.keep_draft()

  // Where there's room for less, a heap is emptied sooner.
  selection.bring_into_view()
}

pub fn cancel() {
  if not @is_active { return }
  @drag = none
  planner.drop_draft()
}

// A button that's let go in another window may never be reported.
task cancel_on_leaving {
  run while @is_active

  await Window.wait_for(["blur"])
  cancel()
}

table arrow(key: Str) -> (Int, Int)? {
  "ArrowLeft"    => (-1, 0)
  "ArrowRight"   => (1, 0)
  "ArrowUp"      => (0, -1)
  "ArrowDown"    => (0, 1)
  "Enter" or " " => (0, 0)
  else           => none
}

pub fn nudge(item: Item, grip: Grip, event: KeyEvent) {
  (dx, dy) = arrow(event.key) else return
  span = layout.span_of(planner.plan, item) else return
  if @is_active or event.alt or event.meta { return }
  event.prevent_default()
  step = if event.shift { 5 } else { 1 }
  selection.choose(item)

  // Choosing a patch that's past the quay's edge mustn't bring it in.
  if (dx, dy) == (0, 0) { return }
  if event.repeat { settled.wait_for_key() }
  planner.change(plan => {
    layout.set_span(edit plan, item, layout.moved(span, grip, dx * step, dy * step, plan.yard))
  })

  selection.bring_into_view()
}

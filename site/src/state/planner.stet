// The plan that's open. Each finished change to it is saved in the browser, and can be undone.
import storage
import extra/undo
import ../rules/example
import ../rules/plan { Plan }
import ../rules/plan_file
import ../rules/survey { Survey }
import ../rules/warnings
import ./calendar

pub var today = calendar.local_date().day_number()

var history = undo.History<Plan>.new()

// The plan as it would be if the drag that's under way were let go.
var draft: Plan? = none

// The survey from before the latest change, most of which needn't be done again.
var known: Survey? = none

live saved = storage.slot(
  "plan",
  example.plan(@today),
  from_text: plan_file.read,
  on.outside_change: forget_own_changes(),
)

pub live saved_plan = @saved.value
pub live plan = @draft else @saved_plan
pub live is_trying_out = @draft is not none
pub live survey = Survey(@plan, known: @known)
pub live warnings = warnings.find(@survey)
pub live is_unreadable = @saved.is_unreadable
pub live can_undo = @history.can_undo()
pub live can_redo = @history.can_redo()

// The rules tell cargoes apart by their ids.
tested claim Set.of(@plan.cargoes.map(cargo => cargo.id)).size == @plan.cargoes.size

// Shows a change without saving it, until it's kept or dropped.
pub fn try_out(make_change: fn(edit Plan)) {
  var changed = @plan
  make_change(edit changed)
  @known = @survey
  @draft = changed
}

pub fn keep_draft() {
  changed = @draft.take() else return
  if changed == @saved.value { return }
  @history.record(@saved.value)
  @saved.set(changed)
}

pub fn drop_draft() { @draft = none }

pub fn change(make_change: fn(edit Plan)) {
  try_out(make_change)
  keep_draft()
}

pub fn undo_change() {
  drop_draft()
  var restored = copy @saved.value
  if @history.undo(edit restored) { @saved.set(restored) }
}

pub fn redo_change() {
  drop_draft()
  var restored = copy @saved.value
  if @history.redo(edit restored) { @saved.set(restored) }
}

// Another tab has saved the plan, and keeping a draft or undoing here would erase its work.
fn forget_own_changes() {
  drop_draft()
  @history.clear()
}

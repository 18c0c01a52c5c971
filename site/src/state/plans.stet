// Starting another plan, and keeping one in a file.
import browser
import json
import widgets/toasts
import ../rules/plan { Plan }
import ../rules/plan_file
import ../rules/schedule
import ./planner
import ./selection
import ./viewing

pub fn switch_to(other: Plan) {
  if other == planner.plan { return toasts.show("That plan is already open.") }
  planner.change(plan => plan = other)
  viewing.show_day(schedule.busiest_day(other.cargoes) else planner.today)
  selection.show_kind(:cargo)
  toasts.show("Undo brings back the plan that you had.")
}

pub action open(file: File) {
  restart if running

  if plan_file.read(await Files.read_text(file) else "") is some(opened) {
    switch_to(opened)
  } else {
    toasts.show("That file isn't a plan, so nothing has changed.", kind: :error)
  }
}

pub fn download() {
  Files.download(File([json.encode(planner.plan)], "quay-plan.json"))
}

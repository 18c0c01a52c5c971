// Starting another plan, and keeping one in a file.
import browser
import json
import widgets/toasts
import ../rules/plan { Plan }
import ../rules/plan_file
import ../rules/schedule
import ./gathering
import ./planner
import ./selection
import ./viewing

pub fn switch_to(other: Plan) {
  before = copy planner.plan
  gathering.change(plan => plan = other)
  if planner.plan == before { return toasts.show("That plan is already open.") }
  viewing.show_day(schedule.busiest_day(planner.survey.stays()) else planner.today)
  selection.show_kind(:cargo)
  toasts.show("Undo brings back the plan that you had.")
}

pub action open(file: File) {
  restart if running

  if plan_file.read_as_written(await Files.read_text(file) else "") is some(opened) {
    switch_to(opened)
  } else {
    toasts.show("That file isn't a plan, so nothing has changed.", kind: :error)
  }
}

pub fn download() {
  Files.download(File([json.encode(planner.plan)], "quay-plan.json"))
}

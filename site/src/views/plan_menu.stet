import icons { Icon }
import uploads
import widgets/dialog
import widgets/menus
import ../rules/example
import ../rules/plan { Plan }
import ../state/planner
import ../state/plans
import ./help { Help }

pub view PlanMenu() {
  var is_opening = false
  var shows_help = false

  fn open_first(files: [File]) {
    @is_opening = false
    plans.open(files.first() else return)
  }

  <menus.Menu class="ghost" aria-label="Menu">
    view label() {
      <Icon name={icons.menu}/><span class="wide-only">"Menu"</span>
    }
    <menus.MenuItem on.click={plans.switch_to(Plan { cargoes: [] })}>
      "Start with an empty quay"
    </menus.MenuItem>
    <menus.MenuItem on.click={plans.switch_to(example.plan(planner.today))}>
      "Start with the example"
    </menus.MenuItem>
    <menus.MenuItem on.click={@is_opening = true}>"Open a file…"</menus.MenuItem>
    <menus.MenuItem on.click={plans.download()}>"Save to a file"</menus.MenuItem>
    <menus.MenuItem on.click={Window.print()}>"Print"</menus.MenuItem>
    <menus.MenuItem on.click={@shows_help = true}>"How it works"</menus.MenuItem>
  </menus.Menu>
  if @is_opening {
    <dialog.Dialog aria-label="Open a plan" on.close={@is_opening = false}>
      <uploads.DropZone class="empty" on.files={open_first(value)}>
        <p>"Drop a plan that you saved from this page here."</p>
        <uploads.FileButton accept=".json" multiple={false} on.files={open_first(value)}>
          "Choose a file"
        </uploads.FileButton>
      </uploads.DropZone>
      <footer><button on.click={@is_opening = false}>"Cancel"</button></footer>
    </dialog.Dialog>
  }
  if @shows_help { <Help on.close={@shows_help = false}/> }
}

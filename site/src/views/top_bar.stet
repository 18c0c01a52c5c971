import icons { Icon }
import ../state/planner
import ./plan_menu { PlanMenu }
import ./words

pub view TopBar() {
  live totals = planner.survey.totals()

  <header class="top-bar">
    <h1><Icon name={icons.mountain}/>"Quayside Stockpile Planner"</h1>
    <dl class="totals">
      <div><dt>"Arriving"</dt><dd>{words.tons(@totals.arriving)}</dd></div>
      <div><dt>"In heaps"</dt><dd>{words.tons(@totals.heaped)}</dd></div>
      <div class.bad={@totals.no_room > 0}>
        <dt>"No room"</dt><dd>{words.tons(@totals.no_room)}</dd>
      </div>
      <div class.bad={not planner.warnings.is_empty()}>
        <dt>"Warnings"</dt><dd aria-live="polite">{planner.warnings.size}</dd>
      </div>
    </dl>
    <div class="row end actions">
      <button
        class="ghost"
        aria-label="Undo"
        disabled={not planner.can_undo}
        on.click={planner.undo_change()}
      >
        <Icon name={icons.undo_2}/><span class="wide-only">"Undo"</span>
      </button>
      <button
        class="ghost"
        aria-label="Redo"
        disabled={not planner.can_redo}
        on.click={planner.redo_change()}
      >
        <Icon name={icons.redo_2}/><span class="wide-only">"Redo"</span>
      </button>
      <PlanMenu/>
    </div>
  </header>
}

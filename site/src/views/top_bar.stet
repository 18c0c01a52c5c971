import icons { Icon }
import ../state/planner
import ./words

pub view TopBar() {
  live totals = planner.survey.totals()

  <header class="top-bar">
    <h1><Icon name={icons.mountain}/>"Quayside Stockpile Planner"</h1>
    <dl class="totals">
      <div><dt>"Arriving"</dt><dd>{words.tons(@totals.arriving)}</dd></div>
      <div><dt>"In heaps"</dt><dd>{words.tons(@totals.heaped)}</dd></div>
      <div class.bad={@totals.no_room > 0}>
        <dt>"No room"</dt><dd>{words.tons(@totals.no_room)}</dd>
      </div>
      <div class.bad={not planner.problems.is_empty()}>
        <dt>"Warnings"</dt><dd aria-live="polite">{planner.problems.size}</dd>
      </div>
    </dl>
    <div class="row end actions">
      <button class="ghost" disabled={not planner.can_undo} on.click={planner.undo_change()}>
        <Icon name={icons.undo_2}/>"Undo"
      </button>
      <button class="ghost" disabled={not planner.can_redo} on.click={planner.redo_change()}>
        <Icon name={icons.redo_2}/>"Redo"
      </button>
    </div>
  </header>
}

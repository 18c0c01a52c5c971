import icons { Icon }
import ../state/planner
import ./words

pub view TopBar() {
  live totals = planner.survey.totals()

  <header class="top-bar">
    <h1><Icon name={icons.mountain}/>"Quayside Stockpile Planner"</h1>
    <dl class="totals">
      <div><dt>"Arriving"</dt><dd>{words.tons(@totals.arriving)}</dd></div>
      <div><dt>"In heaps"</dt><dd>{words.tons(@totals.heaped)}</dd></div>
      <div class.bad={@totals.no_room > 0}>
        <dt>"No room"</dt><dd>{words.tons(@totals.no_room)}</dd>
      </div>
    </dl>
  </header>
}

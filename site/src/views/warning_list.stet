import icons { Icon }
import ../rules/overloads { Overload }
import ../rules/stockpile { Stockpile }
import ../rules/survey { Clash }
import ../state/planner
import ../state/selection
import ../state/settled
import ../state/viewing
import ./words

pub view WarningList() {
  <section id="warnings" class="panel">
    <h2>"Warnings"</h2>
    if planner.warnings.is_empty() {
      <p class="all-clear">
        <Icon name={icons.circle_check}/>"Every ton has room, and every cargo keeps its distance."
      </p>
    }
    <ul>
      for i, warning in planner.warnings key i {
        match warning {
          :overload(overload) => <Overloaded overload={overload}/>
          :too_close(clash) => <TooClose clash={clash}/>
          :no_room(lot, tons) => <NoRoom heap={planner.survey.lots[lot].heap} tons={tons}/>
        }
      }
    </ul>
  </section>
}

view Overloaded(overload: Overload) {
  cargoes = planner.plan.cargoes.filter(cargo => overload.cargo_ids.has(cargo.id))
  names = cargoes.map(cargo => cargo.title()).join(" and ")

  <Notice title="{names} overload the quay" cargo_id={overload.cargo_ids[0]} day={overload.day}>
    "From {words.date(overload.day)} they put {words.load(overload.load.round_up(100_000))} on ground that bears {words.load(overload.bearing)}."
  </Notice>
}

view TooClose(clash: Clash) {
  (first, second) = (planner.plan.cargoes[clash.first], planner.plan.cargoes[clash.second])
  days = settled.days_of(clash)
  is_throughout = days == planner.survey.days_shared(clash)
  state = if is_throughout { "Both are on the quay" } else { "They're too close" }

  <Notice
    title="{first.title()} and {second.title()}: {words.nearness(clash.approach)}"
    cargo_id={second.id}
    day={days.first}
  >
    "{state} {words.dates(days.first, days.last)}, and should be {planner.plan.gap} m apart."
  </Notice>
}

view NoRoom(heap: Stockpile, tons: Int) {
  cargo = heap.cargo

  <Notice
    title="{cargo.title()}: no room for {words.tons(tons)}"
    cargo_id={cargo.id}
    day={viewing.day}
  >
    {remedy(heap)}
  </Notice>
}

fn remedy(heap: Stockpile) -> Text {
  pinch = heap.position.pinch else return "It's being tipped on a wall. Move it to open ground."
  match pinch.limit {
    :edge => "More would run off the quay. Move the heap in, or put a wall there."
    :apron => "More would run onto the crane apron. Move the heap back, or put a wall there."
    :stacker => "The stacker can't tip any higher. Stretch the heap into a longer ridge."
    :ground(bearing) =>
      "More would overload ground that bears {words.load(bearing)}. Move or stretch the heap."
    :wall(id, _) => "More would spill over Wall {id}. Raise it, or move it or the heap."
  }
}

view Notice(title: Str, cargo_id: Int, day: Int, children: view()) {
  fn show() {
    viewing.show_day(day)
    selection.choose_cargo(cargo_id)
    Window.scroll_into_view("handles")
  }

  <li>
    <Icon name={icons.triangle_alert}/>
    <div><strong>{title}</strong><p class="hint">children()</p></div>
    <button class="small ghost" aria-label="Show {title}" on.click={show()}>"Show"</button>
  </li>
}

// What must clear before each ship.
import ../rules/clearing { Arrival, Blocker }
import ../state/planner
import ../state/viewing
import ./words

pub view Arrivals() {
  live ships = clearing.arrivals(planner.survey)
  live next_day = @ships.first_where(ship => ship.cargo.arrives > viewing.day)?.cargo.arrives

  <section class="arrivals panel">
    <h2>"What must clear before each ship"</h2>
    if @ships.is_empty() { <p class="hint">"No ships are due."</p> }
    <ol>
      for ship in @ships key ship.cargo.id {
        <Ship arrival={ship} is_next={ship.cargo.arrives == @next_day}/>
      }
    </ol>
  </section>
}

view Ship(arrival: Arrival, is_next: Bool) {
  cargo = arrival.cargo

  <li>
    <span class="when">{words.date(cargo.arrives)}</span>
    <div>
      <strong class="swatch {cargo.material.name}">{cargo.ship_title()}</strong>
      if is_next { <span class="badge primary">"Next"</span> }
      if arrival.in_the_way.is_empty() { <span class="hint">"Nothing is in its way."</span> }
      for blocker in arrival.in_the_way key blocker.cargo.id {
        <InTheWay blocker={blocker} needed_on={cargo.arrives}/>
      }
    </div>
  </li>
}

view InTheWay(blocker: Blocker, needed_on: Int) {
  fn clear_in_time() {
    planner.change(plan => plan.edit_cargo(blocker.cargo.id, it => it.clear_for(needed_on)))
  }

  (name, due) = (blocker.cargo.title(), words.date(needed_on - 1))
  demand = "{name}, {words.tons(blocker.tons)}, must clear by {due}."

  match blocker.timing {
    :same_day => <p class="hint late">
      "{name} arrives that day too, so one of the heaps has to move."
    </p>
    :in_time(0) => <p class="hint">"{demand} It goes just in time."</p>
    :in_time(days) => <p class="hint">"{demand} It goes with {days.with_noun("day")} to spare."</p>
    :late(days, tons_a_day) => {
      <p class="hint late">
        "{demand} It stays {days.with_noun("day")} too long, and would have to leave at {words.tons(tons_a_day)} a day from {words.date(blocker.cargo.arrives)}."
      </p>
      <button class="small" on.click={clear_in_time()}>
        "Clear {words.shortened(name)} by {due}"
      </button>
    }
  }
}

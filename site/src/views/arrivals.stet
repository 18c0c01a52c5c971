// What must clear before each ship.
import ../rules/cargo { Cargo, Tons }
import ../rules/clearing { Arrival, Blocker }
import ../state/planner
import ../state/settled
import ../state/viewing
import ./words

pub view Arrivals() {
  live next_day = settled.ships.first_where(ship => ship.cargo.arrives > viewing.day)?.cargo.arrives

  <section class="arrivals panel">
    <h2>"What must clear before each ship"</h2>
    if settled.ships.is_empty() { <p class="hint">"No ships are due."</p> }
    <ol class.behind={settled.is_behind}>
      for ship in settled.ships key ship.cargo.id {
        <Ship arrival={ship} is_next={ship.cargo.arrives == @next_day}/>
      }
    </ol>
  </section>
}

view Ship(arrival: Arrival, is_next: Bool) {
  cargo = arrival.cargo

  <li>
    <span class="when">{words.date(cargo.arrives)}</span>
    <div>
      <strong class="swatch {cargo.material.name}">{cargo.ship_title()}</strong>
      if is_next { <span class="badge primary">"Next"</span> }
      if arrival.in_the_way.is_empty() { <span class="hint">"Nothing is in its way."</span> }
      for blocker in arrival.in_the_way key blocker.lot.heap.cargo.id {
        <InTheWay blocker={blocker}/>
      }
    </div>
  </li>
}

view InTheWay(blocker: Blocker) {
  live heap = blocker.lot.heap
  live needed_on = blocker.arriving.heap.cargo.arrives
  live demand = blocker.demand()

  fn change(make_change: fn(edit Cargo)) {
    planner.change(plan => plan.edit_cargo(@heap.cargo.id, make_change))
  }

  fn must_go(tons: Int) -> Text {
    share = if tons == @heap.heaped { "all {words.tons(tons)}" } else { words.tons(tons) }
    "{@heap.cargo.title()}: {share} must go by {words.date(@needed_on - 1)}."
  }

  fn remedy(rate: Tons?) -> Text {
    if rate is some(least) { return "{words.tons(least)} a day would do" }
    if @heap.cargo.collection_days_before(@needed_on) == 0 {
      "no collection day comes before this ship"
    } else {
      "no rate up to 1,000,000 t a day would do in these lorries"
    }
  }

  name = words.shortened(@heap.cargo.title())

  match @demand {
    :same_day => <p class="hint late">
      "{@heap.cargo.title()} arrives that day too, so one of the heaps has to move."
    </p>
    :in_time(tons, 0) => <p class="hint">"{must_go(tons)} It goes just in time."</p>
    :in_time(tons, days) => <p class="hint">
      "{must_go(tons)} It goes with {days.with_noun("day")} to spare."
    </p>
    :late(tons, days, rate) => {
      <p class="hint late">
        "{must_go(tons)} It's {days.with_noun("day")} late, and {remedy(rate)}."
      </p>
      if rate is some(least) {
        <button class="small" on.click={change(it => it.rate = least)}>
          "Collect {name} at {words.tons(least)} a day"
        </button>
      }
      <button class="small" on.click={change(it => it.clear_for(@needed_on))}>
        "Clear {name} by {words.date(@needed_on - 1)}"
      </button>
    }
  }
}

import ../rules/cargo { Cargo, Material, Tons }
import ../rules/stockpile { Stockpile }
import ../state/planner
import ../state/selection
import ../state/viewing
import ./inputs { DayField, NumberField }
import ./profile { Profile }
import ./words

pub view CargoForm(heap: Stockpile) {
  live cargo = heap.cargo

  fn change(make_change: fn(edit Cargo)) {
    planner.change(plan => plan.edit_cargo(@cargo.id, make_change))
    selection.bring_into_view()
  }

  <Capacity heap={heap}/>
  <div class="fields">
    <NumberField
      label="Tonnage"
      unit="t"
      value={@cargo.tons}
      on.change={change(it => it.tons = value)}
    />
    <label>
      "Material"
      <select value={@cargo.material} on.change={change(it => it.set_material(value))}>
        for material in Material.all { <option value={material.name}>{material.label}</option> }
      </select>
    </label>
    <NumberField
      label="Density"
      unit="kg/m³"
      value={@cargo.density}
      on.change={change(it => it.density = value)}
    />
    <NumberField
      label="Natural slope"
      unit="°"
      value={@cargo.slope}
      on.change={change(it => it.slope = value)}
    />
    <DayField label="Arrives" day={@cargo.arrives} on.enter={change(it => it.arrives = value)}/>
    <NumberField
      label="Days on the quay"
      unit="to {words.date(@cargo.last_day())}"
      value={@cargo.stay}
      on.change={change(it => it.stay = value)}
    />
    <NumberField
      label="Collected a day"
      unit="t"
      value={@cargo.rate}
      on.change={change(it => it.rate = value)}
    />
    <NumberField
      label="Lorry load"
      unit="t"
      value={@cargo.lorry_load}
      on.change={change(it => it.lorry_load = value)}
    />
    <NumberField
      label="Days before collection"
      unit="days"
      value={@cargo.wait}
      on.change={change(it => it.wait = value)}
    />
    <label class="weekends">
      <input
        type="checkbox"
        checked={@cargo.collects_at_weekends}
        on.change={change(it => it.collects_at_weekends = checked)}
      />
      "Collect at weekends"
    </label>
    if @cargo.lorry_load > 0 and @cargo.rate > 0 {
      <p class="hint both-columns lorries">{daily_lorries(@cargo)}</p>
    }
    if viewing.lot_of(@cargo.id) is some(shown) and shown.heap.heaped < heap.heaped {
      <p class="hint both-columns drawn-down">
        "On {words.date(viewing.day)} it's down to {words.tons(shown.heap.heaped)}, and {words.metres(shown.heap.peak)} high."
      </p>
    }
    if heap.last_load() is some(tons) {
      <p class="hint both-columns last-load">
        "That rate won't empty it, so {words.tons(tons)} go on {words.date(@cargo.last_day())}, "
        "its last day{in_lorries(@cargo, tons)}."
      </p>
    }
    <label>
      "Name" <input value={@cargo.name} on.change={change(it => it.name = value.trim())}/>
    </label>
    <label>
      "Ship"
      <input
        value={@cargo.ship}
        placeholder={@cargo.ship_title()}
        on.change={change(it => it.ship = value.trim())}
      />
    </label>
  </div>
  <Profile heap={heap}/>
}

fn daily_lorries(cargo: Cargo) -> Text {
  match cargo.lorries_a_day() {
    0 => "{words.tons(cargo.rate)} a day fills no lorry, so nothing goes before the last day."
    1 => "1 lorry takes {words.tons(cargo.tons_a_day())} a day."
    count => "{words.lorries(count)} take {words.tons(cargo.tons_a_day())} a day."
  }
}

fn in_lorries(cargo: Cargo, tons: Tons) -> Text {
  if cargo.lorry_load == 0 { "" } else { ", in {words.lorries(cargo.lorries_for(tons))}" }
}

// What the position holds, over a slider that tips more or less cargo onto it.
view Capacity(heap: Stockpile) {
  // The scale goes by the tonnage that's saved, so that it stays still during a drag. It leaves
  // room past that for an arrow key's step.
  live saved =
    planner.saved_plan.cargoes.first_where(cargo => cargo.id == heap.cargo.id) else heap.cargo
  live most = max(heap.capacity * 4 / 3, @saved.tons + 100).round_up(100).clamp(1000, 1_000_000)

  fn tip(tons: Int) {
    planner.try_out(plan => plan.edit_cargo(heap.cargo.id, cargo => cargo.tons = tons))
    selection.bring_into_view()
  }

  <div class="capacity {heap.cargo.material.name}">
    <p>"This position holds " <strong>{words.tons(heap.capacity)}</strong></p>
    if heap.no_room > 0 {
      <span class="badge danger">"{words.tons(heap.no_room)} over"</span>
    } else {
      <span class="badge success">"{words.tons(heap.capacity - heap.heaped)} spare"</span>
    }
    <div class="gauge">
      <div class="fits" style.width="{min(100.0, 100.0 * F64(heap.capacity) / F64(@most))}%"></div>
      <input
        type="range"
        aria-label="Tip more or less"
        min="0"
        max={@most}
        step="50"
        value={heap.cargo.tons}
        on.input={tip(value)}
        on.change={planner.keep_draft()}
        on.pointerup={planner.keep_draft()}
        on.pointercancel={planner.drop_draft()}
      />
    </div>
    <p class="hint">"Limit: {words.limit(heap)}"</p>
  </div>
}

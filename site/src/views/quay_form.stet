import ../rules/yard { Yard }
import ../state/gathering
import ../state/planner
import ./inputs { NumberField }

fn change_yard(make_change: fn(edit Yard)) { gathering.change(plan => make_change(edit plan.yard)) }

pub view QuayForm() {
  live yard = planner.plan.yard

  <div class="fields">
    <NumberField
      label="Gap between cargoes"
      unit="m"
      value={planner.plan.gap}
      on.change={planner.change(it => it.gap = value)}
    />
    <NumberField
      label="Ground load limit"
      unit="t/m²"
      value={@yard.load_limit}
      on.change={change_yard(it => it.load_limit = value)}
    />
    <NumberField
      label="Quay length"
      unit="m"
      value={@yard.length}
      on.change={change_yard(it => it.length = value)}
    />
    <NumberField
      label="Quay width"
      unit="m"
      value={@yard.width}
      on.change={change_yard(it => it.width = value)}
    />
    <NumberField
      label="Crane apron"
      unit="m"
      value={@yard.apron}
      on.change={change_yard(it => it.apron = value)}
    />
    <NumberField
      label="Stacker height"
      unit="m"
      value={@yard.stacker_height}
      on.change={change_yard(it => it.stacker_height = value)}
    />
  </div>
  <p class="hint">
    "The gap is measured from toe to toe, even through a wall. The apron is kept clear of cargo, "
    "and no heap is higher than the stacker."
  </p>
}

import ../rules/yard { Yard }
import ../state/gathering
import ../state/planner
import ./inputs { Field }

fn change_yard(make_change: fn(edit Yard)) { gathering.change(plan => make_change(edit plan.yard)) }

pub view QuayForm() {
  live yard = planner.plan.yard

  <div class="fields">
    <Field label="Gap between cargoes" unit="m">
      <input
        inputmode="decimal"
        value={planner.plan.gap}
        on.change={planner.change(it => it.gap = value)}
      />
    </Field>
    <Field label="Ground load limit" unit="t/m²">
      <input
        inputmode="decimal"
        value={@yard.load_limit}
        on.change={change_yard(it => it.load_limit = value)}
      />
    </Field>
    <Field label="Quay length" unit="m">
      <input
        inputmode="decimal"
        value={@yard.length}
        on.change={change_yard(it => it.length = value)}
      />
    </Field>
    <Field label="Quay width" unit="m">
      <input
        inputmode="decimal"
        value={@yard.width}
        on.change={change_yard(it => it.width = value)}
      />
    </Field>
    <Field label="Crane apron" unit="m">
      <input
        inputmode="decimal"
        value={@yard.apron}
        on.change={change_yard(it => it.apron = value)}
      />
    </Field>
    <Field label="Stacker height" unit="m">
      <input
        inputmode="decimal"
        value={@yard.stacker_height}
        on.change={change_yard(it => it.stacker_height = value)}
      />
    </Field>
  </div>
  <p class="hint">
    "The gap is measured from toe to toe, even through a wall. The apron is kept clear of cargo, "
    "and no heap is higher than the stacker."
  </p>
}

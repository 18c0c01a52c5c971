// The forms for a wall and for a patch of weak ground, and the fields that place any item.
import ../rules/geometry { Span }
import ../rules/layout { Item }
import ../rules/wall { Wall }
import ../rules/yard { Patch }
import ../state/planner
import ./inputs { NumberField }

pub view WallForm(wall: Wall) {
  <div class="fields">
    <NumberField
      label="Wall height"
      unit="m"
      value={wall.height}
      on.change={planner.change(plan => plan.edit_wall(wall.id, it => it.height = value))}
    />
  </div>
  <p class="hint">
    "It's {wall.line.length().to_fixed(0)} m long. No cargo lies higher against it than its top."
  </p>
}

pub view PatchForm(patch: Patch) {
  <div class="fields">
    <NumberField
      label="Load limit here"
      unit="t/m²"
      value={patch.limit}
      on.change={planner.change(plan => plan.edit_patch(patch.id, it => it.limit = value))}
    />
  </div>
  <p class="hint">
    if patch.limit > planner.plan.yard.load_limit {
      "The quay's own limit of {planner.plan.yard.load_limit} t/m² is lower, so that applies here."
    } else {
      "A limit of 0 keeps the ground clear, as for a road."
    }
  </p>
}

pub view SpanFields(item: Item, span: Span) {
  fn change(make_change: fn(edit Span)) {
    var changed = span
    make_change(edit changed)
    planner.change(plan => layout.set_span(edit plan, item, changed))
  }

  (length, width) = (planner.plan.yard.length, planner.plan.yard.width)

  <details>
    <summary>"Exact position"</summary>
    <div class="fields">
      <NumberField
        label="Start, along the quay"
        unit="m"
        value={span.from.x}
        on.change={change(it => it.from.x = min(value, length))}
      />
      <NumberField
        label="Start, from the water"
        unit="m"
        value={span.from.y}
        on.change={change(it => it.from.y = min(value, width))}
      />
      <NumberField
        label="End, along the quay"
        unit="m"
        value={span.to.x}
        on.change={change(it => it.to.x = min(value, length))}
      />
      <NumberField
        label="End, from the water"
        unit="m"
        value={span.to.y}
        on.change={change(it => it.to.y = min(value, width))}
      />
    </div>
  </details>
}

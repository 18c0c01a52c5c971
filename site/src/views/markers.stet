// The marks on the picture that have no words.
import ../picture/shapes
import ../rules/geometry { Point }
import ../rules/height { in_metres }
import ../state/planner
import ../state/selection
import ../state/viewing

// Marks the place where the chosen heap would meet its limit.
pub view Markers() {
  <g class="markers">
    if selection.lot is some(lot) and lot.heap.is_on_quay(viewing.day) and lot.heap.no_room > 0 {
      if lot.heap.position.pinch is some(pinch) {
        <g
          class="pinch"
          transform={viewing.camera.pin(Point.of(pinch.spot), in_metres(pinch.depth))}
        >
          <path class="legible" d="M0 -6L6 0L0 6L-6 0Z"/>
        </g>
      }
    }
  </g>
}

// These lie on the ground: the gap round each heap, and the outlines of other days' heaps.
pub view GroundMarks() {
  for lot in planner.survey.lots key lot.heap.cargo.id {
    if viewing.lot_of(lot.heap.cargo.id) is some(shown) {
      <path
        class="gap"
        d={shapes.dots(shown.footprint.toe)}
        stroke-width={F64(planner.plan.gap_centimetres()) / 50.0}
      />
    } else {
      <path class="absent {lot.heap.cargo.material.name}" d={shapes.dots(lot.footprint.toe)}/>
    }
  }
}

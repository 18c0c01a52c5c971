// The labels that stand on the picture.
import ../picture/shapes { point_of }
import ../rules/footprint { Approach }
import ../rules/geometry { Point }
import ../state/planner
import ../state/selection
import ../state/viewing
import ./words

// Marks the day's clashes, and the place where the chosen heap would meet its limit.
pub view Markers() {
  <g class="markers">
    if selection.lot is some(lot)
        and lot.heap.is_on_quay(viewing.day)
        and lot.heap.no_room > 0 {
      if lot.heap.position.pinch is some(pinch) {
        <g
          class="pinch"
          transform={viewing.camera.pin(Point.of(pinch.spot), F64(pinch.depth) / 1000.0)}
        >
          <path class="legible" d="M0 -6L6 0L0 6L-6 0Z"/>
        </g>
      }
    }
    for i, approach in viewing.clashes key i { <ClashMarker approach={approach}/> }
  </g>
}

view ClashMarker(approach: Approach) {
  (from, to) = (point_of(approach.from), point_of(approach.to))
  middle = Point { x: (from.x + to.x) / 2.0, y: (from.y + to.y) / 2.0 }

  <g class="clash" transform={viewing.camera.pin(middle)}>
    <g class="legible">
      <circle r="13"/>
      <path d="M0 13V24"/>
      <Pill text={words.nearness(approach)} y={33} tone={:bad}/>
    </g>
  </g>
}

pub type Tone = usual | chosen | bad

pub view Pill(text: Str, y: Int, tone: Tone) {
  width = F64(text.char_count()) * 6.0 + 16.0

  <g class="pill pill-{tone.name}">
    <rect x={-width / 2.0} y={y - 10} width={width} height="20" rx="10"/>
    <text y={y + 4}>{text}</text>
  </g>
}

// These lie on the ground: the gap round each heap, and the outlines of other days' heaps.
pub view GroundMarks() {
  for lot in planner.survey.lots key lot.heap.cargo.id {
    if viewing.lot_of(lot.heap.cargo.id) is some(shown) {
      <path class="gap" d={shapes.dots(shown.footprint.toe)} stroke-width={F64(planner.plan.gap_centimetres()) / 50.0}/>
    } else {
      <path class="absent {lot.heap.cargo.material.name}" d={shapes.dots(lot.footprint.toe)}/>
    }
  }
}

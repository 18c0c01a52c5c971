// The labels of the day's heaps and clashes, which keep clear of each other.
import ../picture/labels { Pinned }
import ../picture/shapes
import ../rules/footprint { Approach }
import ../rules/geometry { Point, Rectangle }
import ../rules/layout { Item }
import ../rules/stockpile { Stockpile }
import ../state/dragging
import ../state/planner
import ../state/selection
import ../state/viewing
import ./words

// These are the sizes that style.css gives to `.legible`. A printout changes the size with no
// chance to redraw, so each label has a place for each size, and tags.css picks one.
const scales = [1.0, 1.25, 2.1]

const pill_height = 22.0

type Tone = usual | chosen | bad

data Pill { text: Text, y: F64, tone: Tone }

fn Pill.width(self) -> F64 { F64(@text.char_count()) * 6.0 + 16.0 }

// Some pills, from the bottom up, that stand over a point at this height.
data Label { point: Point, height: F64, pills: List<Pill> }

fn Label.pinned(self) -> Pinned {
  var half = 0.0
  for pill in @pills { half = max(half, pill.width() / 2.0 + 1.0) }
  bottom = @pills[0].y + pill_height / 2.0
  top = bottom - pill_height * F64(@pills.size)
  Pinned(viewing.camera, @point, @height, Rectangle { left: -half, top, right: half, bottom })
}

fn heap_label(heap: Stockpile) -> Label {
  cargo = heap.cargo
  text = "{words.shortened(cargo.title())} · {words.tons(heap.heaped)}"
  tone = if selection.lot?.heap.cargo.id == cargo.id { Tone.chosen } else { :usual }
  var pills: List<Pill> = [Pill { text, y: -32.0, tone }]
  for tipped in planner.survey.lots {
    if tipped.heap.cargo.id == cargo.id and tipped.heap.no_room > 0 {
      pills.push(Pill {
        text: "No room for {words.tons(tipped.heap.no_room)}",
        y: -54.0,
        tone: :bad,
      })
    }
  }

  Label { point: Point.of(cargo.crest.middle()), height: heap.height(), pills }
}

fn clash_label(approach: Approach) -> Label {
  (from, to) = (shapes.point_of(approach.from), shapes.point_of(approach.to))
  point = Point { x: (from.x + to.x) / 2.0, y: (from.y + to.y) / 2.0 }
  Label {
    point,
    height: 0.0,
    pills: [Pill { text: words.nearness(approach), y: 33.0, tone: :bad }],
  }
}

// Every heap's are kept clear, so that choosing one doesn't move the labels.
fn knobs_of(heap: Stockpile) -> List<Pinned> {
  crest = heap.cargo.crest
  half = 6.0 + F64(shapes.knob_aside(crest))
  box = Rectangle { left: -half, top: -6.0, right: half, bottom: 6.0 }
  [crest.from, crest.to].map(end => Pinned(viewing.camera, Point.of(end), heap.height(), box))
}

// A heap's label can be dragged too, even when there's no room for any heap under it.
pub view Tags() {
  live of_heaps = viewing.lots.map(lot => heap_label(lot.heap))
  live of_clashes = viewing.clashes.map(clash_label)
  live pinned = (@of_heaps + @of_clashes).map(label => label.pinned())
  live knobs = viewing.lots.flat_map(lot => knobs_of(lot.heap))
  live layouts = scales.map(scale => labels.shifts(@pinned, @knobs, viewing.camera, scale))

  fn shifts(index: Int) -> List<Point> { @layouts.map(layout => layout[index]) }

  for i, label in @of_heaps key i {
    <Placed label={label} shifts={shifts(i)}><path class="stem" d="M0 0h1"/></Placed>
  }

  for i, label in @of_clashes key i {
    <g class="clash">
      <Placed label={label} shifts={shifts(@of_heaps.size + i)}>
        <circle r="13"/><path class="stem" d="M0 0h1"/><Pills pills={label.pills}/>
      </Placed>
    </g>
  }

  for i, lot in viewing.lots key lot.heap.cargo.id {
    item = Item { kind: :cargo, id: lot.heap.cargo.id }
    <g class="tag" on.pointerdown={dragging.grab(item, :whole, event)}>
      <Placed label={@of_heaps[i]} shifts={shifts(i)}><Pills pills={@of_heaps[i].pills}/></Placed>
    </g>
  }
}

view Placed(label: Label, shifts: [Point], children: view()) {
  <g transform={viewing.camera.pin(label.point, label.height)}>
    <g
      class="legible placed"
      style.--pill-y={label.pills[0].y}
      style.--wide-x={shifts[0].x}
      style.--wide-y={shifts[0].y}
      style.--medium-x={shifts[1].x}
      style.--medium-y={shifts[1].y}
      style.--narrow-x={shifts[2].x}
      style.--narrow-y={shifts[2].y}
    >
      children()
    </g>
  </g>
}

view Pills(pills: [Pill]) {
  for i, pill in pills key i {
    <g class="pill pill-{pill.tone.name}">
      <rect x={-pill.width() / 2.0} y={pill.y - 10.0} width={pill.width()} height="20" rx="10"/>
      <text y={pill.y + 4.0}>{pill.text}</text>
    </g>
  }
}

// The layer over the picture that takes the pointer and the keys.
import ../picture/shapes
import ../rules/geometry { Point, Span }
import ../rules/layout { Grip, Item }
import ../rules/stockpile { Stockpile }
import ../rules/yard { millimetres }
import ../state/dragging
import ../state/planner
import ../state/selection
import ../state/viewing
import ./markers { Markers, Pill }
import ./room_map { RoomMap }
import ./words

// Something that can be dragged. Its height is in metres.
data Piece { item: Item, span: Span, height: F64, outline: Text }

// They're listed from the bottom up, so that a wall can be picked off the side of a heap.
fn pieces() -> List<Piece> {
  (camera, yard) = (viewing.camera, planner.plan.yard)
  var found = List<Piece>()
  for patch in yard.patches {
    (item, span) = (Item { kind: :patch, id: patch.id }, patch.diagonal)
    found.push(Piece { item, span, height: 0.0, outline: shapes.patch(camera, span) })
  }

  for lot in viewing.lots {
    (item, span) = (Item { kind: :cargo, id: lot.heap.cargo.id }, lot.heap.cargo.crest)
    height = F64(lot.heap.peak) / 1000.0
    found.push(Piece { item, span, height, outline: shapes.heap(camera, lot) })
  }

  for wall in yard.walls {
    (item, span) = (Item { kind: :wall, id: wall.id }, wall.line)
    height = F64(millimetres(wall.height)) / 1000.0
    found.push(Piece { item, span, height, outline: shapes.wall(camera, span, height) })
  }

  found
}

pub view Handles() {
  <svg
    id="handles"
    class="handles"
    tabindex="-1"
    class.dragging={dragging.is_active}
    viewBox={viewing.camera.view_box()}
    role="group"
    aria-label="Things on the quay, which the arrow keys move"
    on.pointerdown={dragging.follow(event)}
    on.pointermove={dragging.follow(event)}
    on.pointerup={dragging.release(event)}
    on.pointercancel={dragging.cancel()}
  >
    if viewing.lens == :room and selection.lot is not none { <RoomMap/> } else { <Pieces/> }
  </svg>
}

view Pieces() {
  live shown = pieces()

  for piece in @shown key piece.item {
    <Grabbable
      item={piece.item}
      grip={:whole}
      label="Move {words.item_name(planner.plan, piece.item)}"
    >
      <path
        class="piece piece-{piece.item.kind.name}"
        class.chosen={piece.item == selection.item}
        d={piece.outline}
      />
    </Grabbable>
  }
  <Markers/>
  for lot in viewing.lots key lot.heap.cargo.id {
    tipped = planner.survey.lots.first_where(other => other.heap.cargo.id == lot.heap.cargo.id)
    <Tag heap={lot.heap} no_room={tipped?.heap.no_room else 0}/>
  }
  for piece in @shown key piece.item {
    if piece.item == selection.item {
      <End piece={piece} grip={:start}/> <End piece={piece} grip={:end}/>
    }
  }
}

view Grabbable(item: Item, grip: Grip, label: Str, children: view()) {
  <g
    class="grabbable"
    role="button"
    tabindex="0"
    aria-label={label}
    on.pointerdown={dragging.grab(item, grip, event)}
    on.keydown={dragging.nudge(item, grip, event)}
  >
    children()
  </g>
}

view End(piece: Piece, grip: Grip) {
  (spot, side) = if grip == :start { (piece.span.from, -1) } else { (piece.span.to, 1) }

  // A cone's two ends are in one place, so their knobs stand to either side of it.
  aside = if piece.span.length() < 3.0 { 16 * side } else { 0 }

  <Grabbable
    item={piece.item}
    grip={grip}
    label="Move the {grip.name} of {words.item_name(planner.plan, piece.item)}"
  >
    <g transform={viewing.camera.pin(Point.of(spot), piece.height)}>
      <g class="legible">
        <circle class="reach" cx={aside} r="11"/><circle class="knob" cx={aside} r="5"/>
      </g>
    </g>
  </Grabbable>
}

// A heap's name and tonnage. It can be dragged too, even when there's no room for any heap under
// it.
view Tag(heap: Stockpile, no_room: Int) {
  cargo = heap.cargo
  title = "{words.shortened(cargo.title())} · {words.tons(heap.heaped)}"

  <g
    class="tag"
    transform={viewing.camera.pin(Point.of(cargo.crest.middle()), F64(heap.peak) / 1000.0)}
    on.pointerdown={dragging.grab(Item { kind: :cargo, id: cargo.id }, :whole, event)}
  >
    <g class="legible">
      <path class="stem" d="M0 0V-22"/>
      <Pill
        text={title}
        y={-32}
        tone={if selection.lot?.heap.cargo.id == cargo.id { :chosen } else { :usual }}
      />
      if no_room > 0 {
        <Pill text="No room for {words.tons(no_room)}" y={-54} tone={:bad}/>
      }
    </g>
  </g>
}

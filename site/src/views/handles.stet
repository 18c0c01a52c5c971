// The layer over the picture that takes the pointer and the keys.
import ../picture/shapes
import ../rules/geometry { Point, Span }
import ../rules/height { in_metres, millimetres }
import ../rules/layout { Grip, Item }
import ../state/dragging
import ../state/planner
import ../state/selection
import ../state/viewing
import ./markers { Markers }
import ./room_map { RoomMap }
import ./tags { Tags }
import ./words

// Something that can be dragged. Its height is in metres.
data Piece { item: Item, span: Span, height: F64, outline: Text }

// They're listed from the bottom up, so that a wall can be picked off the side of a heap.
fn pieces() -> List<Piece> {
  (camera, yard) = (viewing.camera, planner.plan.yard)
  var found = List<Piece>()
  for patch in yard.patches {
    (item, span) = (Item { kind: :patch, id: patch.id }, patch.diagonal)
    found.push(Piece { item, span, height: 0.0, outline: shapes.patch(camera, span) })
  }

  for lot in viewing.lots {
    (item, span) = (Item { kind: :cargo, id: lot.heap.cargo.id }, lot.heap.cargo.crest)
    height = lot.heap.height()
    found.push(Piece { item, span, height, outline: shapes.heap(camera, lot) })
  }

  for wall in yard.walls {
    (item, span) = (Item { kind: :wall, id: wall.id }, wall.line)
    height = in_metres(millimetres(wall.height))
    found.push(Piece { item, span, height, outline: shapes.wall(camera, span, height) })
  }

  found
}

pub view Handles() {
  <svg
    id="handles"
    class="handles"
    tabindex="-1"
    class.dragging={dragging.is_active}
    viewBox={viewing.camera.view_box()}
    role="group"
    aria-label="Things on the quay, which the arrow keys move"
    on.pointerdown={dragging.follow(event)}
    on.pointermove={dragging.follow(event)}
    on.pointerup={dragging.release(event)}
    on.pointercancel={dragging.cancel()}
  >
    if viewing.lens == :room and selection.lot is not none { <RoomMap/> } else { <Pieces/> }
  </svg>
}

view Pieces() {
  live shown = pieces()

  for piece in @shown key piece.item {
    <Grabbable
      item={piece.item}
      grip={:whole}
      label="Move {words.item_name(planner.plan, piece.item)}"
    >
      <path
        class="piece piece-{piece.item.kind.name}"
        class.chosen={piece.item == selection.item}
        d={piece.outline}
      />
    </Grabbable>
  }
  <Markers/>
  <Tags/>
  for piece in @shown key piece.item {
    if piece.item == selection.item {
      <End piece={piece} grip={:start}/> <End piece={piece} grip={:end}/>
    }
  }
}

view Grabbable(item: Item, grip: Grip, label: Str, children: view()) {
  <g
    class="grabbable"
    role="button"
    tabindex="0"
    aria-label={label}
    on.pointerdown={dragging.grab(item, grip, event)}
    on.keydown={dragging.nudge(item, grip, event)}
  >
    children()
  </g>
}

view End(piece: Piece, grip: Grip) {
  (spot, side) = if grip == :start { (piece.span.from, -1) } else { (piece.span.to, 1) }
  aside = shapes.knob_aside(piece.span) * side

  <Grabbable
    item={piece.item}
    grip={grip}
    label="Move the {grip.name} of {words.item_name(planner.plan, piece.item)}"
  >
    <g transform={viewing.camera.pin(Point.of(spot), piece.height)}>
      <g class="legible">
        <circle class="reach" cx={aside} r="11"/><circle class="knob" cx={aside} r="5"/>
      </g>
    </g>
  </Grabbable>
}

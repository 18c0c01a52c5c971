// Adding, moving and removing the things that stand on the quay.
import ./cargo { Cargo, Day, Material }
import ./geometry { Point, Span, Spot, distance_squared }
import ./plan { Plan }
import ./wall { Wall }
import ./yard { Patch, Yard }

const snap_metres = 2

pub type Kind = cargo | wall | patch

pub data Item { kind: Kind, id: Int }

// The part of a line that's being moved.
pub type Grip = whole | start | end

pub fn items(plan: Plan, kind: Kind) -> List<Item> {
  ids = match kind {
    :cargo => plan.cargoes.map(cargo => cargo.id)
    :wall => plan.yard.walls.map(wall => wall.id)
    :patch => plan.yard.patches.map(patch => patch.id)
  }

  ids.map(id => Item { kind, id })
}

pub fn all_items(plan: Plan) -> List<Item> { Kind.all.flat_map(kind => items(plan, kind)) }

// Every item is placed by two spots: a crest's ends, a wall's ends or a patch's corners.
pub fn span_of(plan: Plan, item: Item) -> Span? {
  match item.kind {
    :cargo => plan.cargoes.first_where(cargo => cargo.id == item.id)?.crest
    :wall => plan.yard.walls.first_where(wall => wall.id == item.id)?.line
    :patch => plan.yard.patches.first_where(patch => patch.id == item.id)?.diagonal
  }
}

pub fn set_span(edit plan: Plan, item: Item, span: Span) {
  match item.kind {
    :cargo => plan.edit_cargo(item.id, cargo => cargo.crest = span)
    :wall => plan.edit_wall(item.id, wall => wall.line = span)
    :patch => plan.edit_patch(item.id, patch => patch.diagonal = span)
  }
}

pub fn remove(edit plan: Plan, item: Item) {
  match item.kind {
    :cargo => plan.cargoes.retain(cargo => cargo.id != item.id)
    :wall => plan.yard.walls.retain(wall => wall.id != item.id)
    :patch => plan.yard.patches.retain(patch => patch.id != item.id)
  }
}

pub fn next_item(plan: Plan, kind: Kind) -> Item {
  Item { kind, id: (items(plan, kind).map(item => item.id).max() else 0) + 1 }
}

// A new cargo arrives on `day`, and is of a material that the plan doesn't have yet.
pub fn add(edit plan: Plan, item: Item, day: Day) {
  Spot { x, y } = emptiest_spot(plan)
  id = item.id
  match item.kind {
    :cargo => {
      unused =
        Material.all.first_where(material => plan.cargoes.all(cargo => cargo.material != material))
      plan.cargoes.push(Cargo(id, unused else :salt, day, Span(x, y, x, y)))
    }
    :wall => plan.yard.walls.push(Wall { id, line: box_round(plan.yard, x, y, 10, 0), height: 4.0 })
    :patch =>
      plan.yard.patches.push(Patch { id, diagonal: box_round(plan.yard, x, y, 10, 6), limit: 5.0 })
  }
}

fn box_round(yard: Yard, x: Int, y: Int, across: Int, down: Int) -> Span {
  Span {
    from: nearest_spot(yard, x - across, y - down),
    to: nearest_spot(yard, x + across, y + down),
  }
}

// The spot that's furthest from the quay's edges and from all that's been placed.
fn emptiest_spot(plan: Plan) -> Spot {
  yard = plan.yard
  taken = all_items(plan).filter_map(item => span_of(plan, item))
  var best = Spot { x: 0, y: 0 }, most_room = -1.0
  for x in 0..yard.length by 2 {
    for y in yard.apron..yard.width by 2 {
      point = Point.of(Spot { x, y })
      var room = F64(min(min(x, yard.length - x), min(y - yard.apron, yard.width - y)))

      // A neighbor may need half of the ground in between.
      for span in taken {
        room = min(room, span.nearest_to(point).distance_to(point) / 2.0)
      }

      if room > most_room { (best, most_room) = (Spot { x, y }, room) }
    }
  }

  best
}

fn nearest_spot(yard: Yard, x: Int, y: Int) -> Spot {
  Spot { x: x.clamp(0, yard.length), y: y.clamp(0, yard.width) }
}

spec fn is_on_quay(span: Span, yard: Yard) -> Bool {
  max(span.from.x, span.to.x) <= yard.length and max(span.from.y, span.to.y) <= yard.width
}

// Moves a line, or one of its ends, as far as it can go toward where it's asked to.
pub fn moved(span: Span, grip: Grip, dx: Int, dy: Int, yard: Yard) -> Span {
  claim is_on_quay(result, yard)

  // Pushing a whole line against an edge doesn't squash or turn it.
  claim if grip == :whole and is_on_quay(span, yard) {
    result.to.x - result.from.x == span.to.x - span.from.x
      and result.to.y - result.from.y == span.to.y - span.from.y
  }

  bounds = span.bounds()
  (across, down) = if grip == :whole {
    (
      max(-bounds.left, min(dx, yard.length - bounds.right)),
      max(-bounds.top, min(dy, yard.width - bounds.bottom)),
    )
  } else {
    (dx, dy)
  }

  (from, to) = (span.from, span.to)
  Span {
    from: if grip == :end {
      nearest_spot(yard, from.x, from.y)
    } else {
      nearest_spot(yard, from.x + across, from.y + down)
    },
    to: if grip == :start {
      nearest_spot(yard, to.x, to.y)
    } else {
      nearest_spot(yard, to.x + across, to.y + down)
    },
  }
}

// Brings back the heaps and walls that a smaller quay has left outside, and returns which.
pub fn gather(edit plan: Plan) -> List<Item> {
  claim every cargo in plan.cargoes { is_on_quay(cargo.crest, plan.yard) }
  claim every wall in plan.yard.walls { is_on_quay(wall.line, plan.yard) }

  // Whatever the quay's size, its ground bears what it did.
  claim plan.yard.patches == old plan.yard.patches

  // Each one that moves is listed, and no other.
  claim plan.cargoes.size == old plan.cargoes.size
    and plan.yard.walls.size == old plan.yard.walls.size
  claim every item: Item { result.has(item) == has_moved(item, old plan, plan) }

  yard = copy plan.yard
  cargoes = plan.cargoes.filter(cargo => brought_in(cargo.crest, yard) != cargo.crest)
  walls = yard.walls.filter(wall => brought_in(wall.line, yard) != wall.line)
  outside = cargoes.map(it => Item { kind: :cargo, id: it.id })
    + walls.map(it => Item { kind: :wall, id: it.id })
  for edit cargo in plan.cargoes { cargo.crest = brought_in(cargo.crest, yard) }
  for edit wall in plan.yard.walls { wall.line = brought_in(wall.line, yard) }
  outside
}

fn brought_in(span: Span, yard: Yard) -> Span { moved(span, :whole, 0, 0, yard) }

spec fn has_moved(item: Item, before: Plan, after: Plan) -> Bool {
  match item.kind {
    :cargo => any i, cargo in before.cargoes {
      cargo.id == item.id and after.cargoes.get(i) != cargo
    }
    :wall => any i, wall in before.yard.walls {
      wall.id == item.id and after.yard.walls.get(i) != wall
    }
    :patch => false
  }
}

// Cargo would pour through a slit at a corner, so a wall's end jumps to another's that's near.
pub fn snapped(span: Span, grip: Grip, item: Item, yard: Yard) -> Span {
  if item.kind != :wall or grip == :whole { return span }
  loose = if grip == :start { span.from } else { span.to }
  others = yard.walls.filter(wall => wall.id != item.id)
  ends = others.map(wall => wall.line.from) + others.map(wall => wall.line.to)
  nearest = ends.min_by(end => distance_squared(end, loose)) else return span
  if distance_squared(nearest, loose) > snap_metres * snap_metres { return span }
  if grip == :start { Span { ..span, from: nearest } } else { Span { ..span, to: nearest } }
}

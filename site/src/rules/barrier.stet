// The ground that walls take up, exactly and not by squares, and the lines that keep out of it.
import ./geometry { Point, Rectangle, Segment, squares_round, turn }
import ./height { Height }
import ./wall { Wall, half_thickness }

// A wall's round end is taken as this many flat sides. They're inside the curve, so a way round it
// is up to 4 cm too short, and never too long.
pub const sides_of_an_end = 4

// Whatever lies along a wall is kept this far off it, so that rounding can't put it inside.
pub const hair = 0.000_000_01

// A point is behind this side if `x * point.x + y * point.y` is less than the offset.
data Side { x: F64, y: F64, offset: F64 }

// A barrier is a wall, or the joint from one wall's end to another wall.
pub type BarrierKind = wall(Wall) | joint(from: Wall, to: Wall)

pub type Barrier { pub readonly line: Segment, pub readonly kind: BarrierKind, sides: List<Side> }

fn Barrier.new(line: Segment, kind: BarrierKind) -> Barrier {
  sides = line.outline(half_thickness, sides_of_an_end).map(side => {
    (x, y) = ((side.to.y - side.from.y) / side.length(), (side.from.x - side.to.x) / side.length())
    Side { x, y, offset: x * side.from.x + y * side.from.y }
  })

  Barrier { line, kind, sides }
}

pub fn Barrier.is_joint(self) -> Bool { @kind is :joint(_, _) }

// Whether it's this wall, or one of its joints.
pub fn Barrier.belongs_to(self, wall: Wall) -> Bool {
  match @kind {
    :wall(own) => own == wall
    :joint(from, to) => from == wall or to == wall
  }
}

// A joint is as low as the lower of its two walls.
pub fn Barrier.height(self) -> Height {
  match @kind {
    :wall(wall) => wall.height
    :joint(from, to) => min(from.height, to.height)
  }
}

// Cargo doesn't slip between walls whose squares touch, if only at a corner. So a wall that ends
// next to another goes on to meet it.
pub fn joints(walls: [Wall]) -> List<Barrier> {
  var found = List<Barrier>()
  for own in walls {
    for end in [Point.of(own.line.from), Point.of(own.line.to)] {
      squares = squares_round(end)
      for other in walls {
        if not squares.any(square => other.stands_on(square)) { continue }
        line = Segment { from: end, to: other.line.nearest_to(end) }
        if line.length() > hair { found.push(Barrier(line, :joint(own, other))) }
      }
    }
  }

  found
}

pub fn of_walls(walls: [Wall]) -> List<Barrier> {
  claim every wall in walls { has_wall(result, wall) }
  claim result.is_empty() == walls.is_empty()

  walls.map(wall => Barrier(Segment.of(wall.line), :wall(wall))) + joints(walls)
}

pub spec fn has_wall(barriers: [Barrier], wall: Wall) -> Bool {
  any barrier in barriers {
    identical(barrier, Barrier(Segment.of(wall.line), :wall(wall)))
  }
}

// The sides that cargo can lean on, unless another barrier is in the way.
pub fn Barrier.faces(self) -> List<Segment> {
  @line.outline(half_thickness + 3.0 * hair, sides_of_an_end)
}

// Sets a point of a slanting face 2 cm into the wall, so that it can be rounded to centimetres
// without leaving room behind it. Any other face is on a whole centimetre.
pub fn Barrier.bedded(self, point: Point) -> Point {
  if @line.from.x == @line.to.x or @line.from.y == @line.to.y { return point }
  Segment { from: point, to: @line.nearest_to(point) }.at(0.02 / half_thickness)
}

// The shares of the way at which it goes into the barrier and comes out, if it does.
pub fn Barrier.crossing(self, way: Segment, margin: F64) -> (F64, F64)? {
  if are_far_apart(way.from.x, way.to.x, @line.from.x, @line.to.x) { return none }
  if are_far_apart(way.from.y, way.to.y, @line.from.y, @line.to.y) { return none }
  clip(way, @sides, margin)
}

// The shares of the way between which it's behind all of the sides.
fn clip(way: Segment, sides: [Side], margin: F64) -> (F64, F64)? {
  var enters = 0.0, leaves = 1.0
  for side in sides {
    start = side.x * way.from.x + side.y * way.from.y - side.offset - margin
    end = side.x * way.to.x + side.y * way.to.y - side.offset - margin
    if start >= 0.0 and end >= 0.0 { return none }
    if start >= 0.0 { enters = max(enters, start / (start - end)) }
    if end >= 0.0 { leaves = min(leaves, start / (start - end)) }
  }

  if enters < leaves { (enters, leaves) } else { none }
}

// A point of the line that's over this ground, if there is one.
pub fn point_over(ground: Rectangle, line: Segment) -> Point? {
  sides = [
    Side { x: -1.0, y: 0.0, offset: -ground.left },
    Side { x: 0.0, y: -1.0, offset: -ground.top },
    Side { x: 1.0, y: 0.0, offset: ground.right },
    Side { x: 0.0, y: 1.0, offset: ground.bottom },
  ]

  (enters, leaves) = try clip(line, sides, -hair)
  line.at((enters + leaves) / 2.0)
}

// The stretches of the ground's edge that cargo can cross. They're a tenth of a millimetre inside
// it, so that a wall whose face is on the edge shuts it, and none ends right on that wall's corner.
pub fn ways_onto(barriers: [Barrier], ground: Rectangle) -> List<Segment> {
  ground.outline(0.000_1).flat_map(side => open_parts(barriers, side))
}

// Whether there's more than a metre between the range from a to b and the one from c to d.
fn are_far_apart(a: F64, b: F64, c: F64, d: F64) -> Bool {
  min(a, b) > max(c, d) + 1.0 or min(c, d) > max(a, b) + 1.0
}

pub fn is_clear(barriers: [Barrier], from: Point, to: Point) -> Bool {
  barriers.all(barrier => barrier.crossing(Segment { from, to }, 0.0) is none)
}

// The stretches of a line that are outside every barrier.
pub fn open_parts(barriers: [Barrier], line: Segment) -> List<Segment> {
  without(line, barriers.filter_map(barrier => barrier.crossing(line, hair)))
}

// The stretches of a crest that are over open ground. A crest could slip a long way between a round
// end and its flat sides, so this keeps out of the whole curve.
pub fn off_walls(barriers: [Barrier], crest: Segment) -> List<Segment> {
  hubs = barriers.flat_map(barrier => [barrier.line.from, barrier.line.to])
  parts = without(crest, hubs.filter_map(hub => crossing_round(hub, crest)))
  parts.flat_map(part => open_parts(barriers, part))
}

fn crossing_round(hub: Point, way: Segment) -> (F64, F64)? {
  length = way.length()
  if length == 0.0 or way.nearest_to(hub).distance_to(hub) >= half_thickness { return none }
  (run_x, run_y) = (way.to.x - way.from.x, way.to.y - way.from.y)
  along = ((hub.x - way.from.x) * run_x + (hub.y - way.from.y) * run_y) / length
  aside = turn(way.from, way.to, hub) / length
  half_chord = (half_thickness * half_thickness - aside * aside).sqrt()
  ((along - half_chord) / length, (along + half_chord) / length)
}

// What's left of a line when each of these ranges of shares has been cut out.
pub fn without(line: Segment, take crossings: List<(F64, F64)>) -> List<Segment> {
  crossings.sort_with((a, b) => a.0 < b.0)
  var parts = List<Segment>(), start = 0.0
  for (enters, leaves) in crossings {
    if enters > start {
      parts.push(Segment { from: line.at(start), to: line.at(enters) })
    }

    start = max(start, leaves)
  }

  if start < 1.0 { parts.push(Segment { from: line.at(start), to: line.to }) }
  parts
}

// Which parts of a wall cargo can get to. A wall limits only that cargo, and other walls may bury
// its face or hide it.
//
// It's asked in two ways. A square is limited by the walls in `walls_at`. A heap as a whole first
// meets a wall where it crosses one of `ways_to`, unless it's tipped where `is_in_skin`.
import ./barrier { Barrier, hair, is_clear, sides_of_an_end, without }
import ./geometry { Point, Segment, Spot, nearby, turn }
import ./wall { Wall, half_thickness }

// Cargo that's this many metres from a wall counts as leaning on it.
pub const skin = 0.011

// To settle which of them shows where two walls' round ends meet, each is set back this far. A wall
// that sticks out of another does so by at least 2 mm.
const setback = 0.000_1

// A face is looked at in this many steps. All that's looked at is within `skin` of showing, so what
// they could step over sticks out by under a millimetre.
const steps_along_a_face = 24

// The walls that cargo on this square would lean on. They're beside it, and not shut off by others.
pub fn walls_at(walls: [Wall], spot: Spot) -> List<Wall> {
  beside = walls.filter(wall => wall.is_beside(spot))
  if beside.size < 2 { return beside }
  in_sight = walls_in_sight(walls, spot)
  bare = beside.filter(wall => in_sight.has(wall))
  if bare.is_empty() { beside } else { bare }
}

// The walls that have some of their face nearby, with a straight way to it from a square's middle.
pub fn walls_in_sight(walls: [Wall], spot: Spot) -> List<Wall> {
  // Nothing that's over 2 m off could be in the way, but a wall that's 4 m off may have a joint.
  (middle, near) = (Point.of(spot), walls.filter(wall => wall.line.is_within(spot, 4.0)))
  barriers = barrier.of_walls(near).filter(it => it.line.distance_to(middle) <= 2.0)
  near.filter(wall => {
    ways_to(barriers, wall).any(line => {
      point = line.nearest_to(middle)
      point.distance_to(middle) <= nearby and is_clear(barriers, middle, point)
    })
  })
}

// Lines that cargo has to cross to lean on this wall or its joints. They're up to `skin` outside
// its face, so they'd reach through a wall that it only ends against, and those are left out.
pub fn ways_to(barriers: [Barrier], wall: Wall) -> List<Segment> {
  barriers.filter(it => it.belongs_to(wall)).flat_map(own => {
    margins = barriers.map(other => if buries(other, own) { skin + hair } else { hair })
    parts = skin_lines(own).flat_map(line => {
      crossings = List.filled_by(barriers.size, i => barriers[i].crossing(line, margins[i]))
      without(line, crossings.filter_map(it => it))
    })

    parts.filter(part => shows_behind(own, part, barriers))
  })
}

// Whether cargo at this point is already leaning on a part of the wall that shows.
pub fn is_in_skin(barriers: [Barrier], wall: Wall, point: Point) -> Bool {
  own = barriers.first_where(it => it.kind == :wall(wall)) else return false
  own.line.distance_to(point) <= half_thickness + skin
    and shows_behind(own, Segment { from: point, to: point }, barriers)
}

// They're outside the curve of a wall's ends. A joint's round ends are those of its walls.
fn skin_lines(own: Barrier) -> List<Segment> {
  radius = half_thickness + skin
  match own.kind {
    :wall(_) => own.line.outline(radius, 2 * sides_of_an_end)
    :joint(_, _) => own.line.flanks(radius)
  }
}

// Where two stand on one line, cargo leans on a wall rather than a joint, or else on the taller.
fn buries(outer: Barrier, inner: Barrier) -> Bool {
  is_first = if outer.is_joint() == inner.is_joint() {
    outer.height() > inner.height()
  } else {
    inner.is_joint()
  }

  is_first and is_along(outer.line, inner.line) and is_along(inner.line, outer.line)
}

fn is_along(line: Segment, other: Segment) -> Bool {
  [other.from, other.to].all(end => turn(line.from, line.to, end).abs() < hair)
}

// Whether any of the face that's just behind this line is outside all the walls. A face that two of
// them share is the taller one's.
fn shows_behind(own: Barrier, line: Segment, barriers: [Barrier]) -> Bool {
  for step in 0..=steps_along_a_face {
    point = line.at(F64(step) / F64(steps_along_a_face))
    outward = Segment { from: core_of(own).nearest_to(point), to: point }
    face = outward.at(half_thickness / outward.length())
    is_covered = barriers.any(other => {
      margin = if other.height() > own.height() { hair } else { -hair }
      not other.is_joint() and core_of(other).distance_to(face) < half_thickness + margin
    })

    if not is_covered { return true }
  }

  false
}

// Its line, with each end set back.
fn core_of(own: Barrier) -> Segment {
  share = setback / max(own.line.length(), 1.0)
  Segment { from: own.line.at(share), to: own.line.at(1.0 - share) }
}

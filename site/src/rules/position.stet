// A cargo's heap at one place on the quay: how high it can grow there, and which limit stops it.
import ./cargo { Cargo, Gradient }
import ./geometry { Point, Span, Spot }
import ./limits { allows, is_no_heavier, is_no_higher, is_on_wall }
import ./meeting { Meeting, are_meetings_of, meetings_of }
import ./probe { Strip }
import ./shape { Drop, Square, are_squares_of, fall, lie_round_the_crest, spread_of, squares_of }
import ./spread { Spread }
import ./yard {
  Ceiling, Density, Limit, LoadLimit, Yard, ceiling_beside, centigrams_per_ton, grams,
}

part position/peak
part position/weight

// The square where a growing heap is stopped, and the limit that stops it.
pub data Pinch { spot: Spot, depth: Int, limit: Limit }

pub type Position {
  pub readonly yard: Yard,
  pub readonly density: Density,
  pub readonly squares: List<Square>,
  pub readonly meetings: List<Meeting>,
  pub readonly highest_peak: Int,
  // This is none if there's no ground under the crest.
  pub readonly pinch: Pinch?,
  crest: Span,
  gradient: Gradient,
  spread: Spread,
}
  // No square is counted twice, or is off the quay or on a wall.
  claim @squares.all_distinct(square => square.spot)
  claim every square in @squares {
    square.spot.x <= @yard.length
      and square.spot.y <= @yard.width
      and every wall in @yard.walls { not is_on_wall(square.spot, wall) }
  }
  claim @highest_peak >= 0
  claim (@pinch is none) == @squares.is_empty()
  // At its highest, the heap keeps every limit, and one more millimetre would break one.
  claim @is_safe_at(@highest_peak)
  claim @squares.is_empty() or not @is_safe_at(@highest_peak + 1)

pub spec fn Position.is_safe_at(self, peak: Int) -> Bool {
  is_safe(@yard, @density, @squares, @meetings, peak)
}

// What it means for a heap to be safe with its peak this high. It can be higher between the
// squares' middles than on them, so its crest, the walls' faces and the edges of the patches and
// of the storage ground are judged too.
spec fn is_safe(
  yard: Yard,
  density: Density,
  squares: [Square],
  meetings: [Meeting],
  peak: Int,
) -> Bool {
  (every square in squares { allows(yard, square.spot, peak - square.drop, density) })
    and is_no_higher(peak, yard.stacker_height)
    and is_no_heavier(peak * density, yard.load_limit)
    and every meeting in meetings {
      match meeting.obstacle {
        :patch(patch) => is_no_heavier((peak - meeting.drop) * density, patch.limit)
        :wall(wall) => is_no_higher(peak - meeting.drop, wall.height)
        :margin(_) => peak <= meeting.drop
      }
    }
}

// A place whose ceiling holds the peak down, where the heap is `drop` millimetres below that.
data Bound { point: Point, drop: Drop, ceiling: Ceiling }

fn Bound.peak(self) -> Int { @drop + @ceiling.depth }

pub fn Position.new(yard: Yard, cargo: Cargo) -> Position {
  claim result.yard == yard and result.density == cargo.density
  claim are_squares_of(spread_of(yard, cargo), cargo.crest, cargo.gradient(), result.squares)
  claim are_meetings_of(spread_of(yard, cargo), cargo.gradient(), result.meetings)
  claim if yard.walls.is_empty() { lie_round_the_crest(yard, cargo, result.squares) }

  // With no walls, a crest that's on the quay always has ground under it.
  spec start = cargo.crest.from
  claim if yard.walls.is_empty() and start.x <= yard.length and start.y <= yard.width {
    any square in result.squares {
      square.spot == start and square.drop == 0 and square.floor_area == 100
    }
  }

  prove fall(cargo.crest.distance_to(start), cargo.gradient()) == 0
  (density, gradient, spread) = (cargo.density, cargo.gradient(), spread_of(yard, cargo))
  (squares, meetings) = (squares_of(spread, cargo.crest, gradient), meetings_of(spread, gradient))
  first = first_bound(yard, density, squares, meetings)
  Position {
    yard,
    density,
    squares,
    meetings,
    highest_peak: first?.peak() else 0,
    pinch: if first is some(bound) { pinch_at(bound, squares) } else { none },
    crest: cargo.crest,
    gradient,
    spread,
  }
}

// No part of this square is nearer the peak than this, since none is 0.71 m from its middle.
pub fn Position.least_drop(self, spot: Spot) -> Int {
  claim result >= 0

  fall(@crest.distance_to(spot) - 0.71, @gradient)
}

// How far the heap is below its peak where it's deepest on a strip, if cargo can get there.
pub fn Position.drop_at(self, strip: Strip) -> Int? {
  claim if result is some(drop) { drop >= @least_drop(strip.edge.spot) }

  contact = try @spread.first_onto(strip.rectangle())
  max(@least_drop(strip.edge.spot), fall(contact.metres, @gradient))
}

// The bound that a growing heap meets first. If there's a tie, it's a square's.
fn first_bound(yard: Yard, density: Density, squares: [Square], meetings: [Meeting]) -> Bound? {
  claim (result is none) == squares.is_empty()
  claim if result is some(bound) {
    bound.peak() >= 0
      and is_safe(yard, density, squares, meetings, bound.peak())
      and not is_safe(yard, density, squares, meetings, bound.peak() + 1)
  }

  tightest = try squares.min_by(square => square.drop + yard.ceiling(square.spot, density).depth)
  on_square = Bound {
    point: Point.of(tightest.spot),
    drop: tightest.drop,
    ceiling: yard.ceiling(tightest.spot, density),
  }

  on_crest = Bound {
    point: Point.of(squares[0].spot),
    drop: 0,
    ceiling: ceiling_under(yard.load_limit, yard, density),
  }

  bounds = [on_square, on_crest].list() + meetings.map(meeting => bound_at(meeting, yard, density))
  bounds.min_by(bound => bound.peak())
}

fn bound_at(meeting: Meeting, yard: Yard, density: Density) -> Bound {
  ceiling = match meeting.obstacle {
    :patch(patch) => ceiling_under(patch.limit, yard, density)
    :wall(wall) => ceiling_beside(wall)
    :margin(margin) => Ceiling { depth: 0, limit: margin.limit }
  }

  Bound { point: meeting.point, drop: meeting.drop, ceiling }
}

// The deepest that cargo may lie under the stacker and this load limit.
fn ceiling_under(limit: LoadLimit, yard: Yard, density: Density) -> Ceiling {
  claim result.depth >= 0
  claim every depth: Int {
    (depth <= result.depth)
      == (is_no_higher(depth, yard.stacker_height) and is_no_heavier(depth * density, limit))
  }

  yard.ceiling_over(grams(limit), density)
}

// It's shown on the nearest square.
fn pinch_at(bound: Bound, squares: [Square]) -> Pinch? {
  claim (result is none) == squares.is_empty()

  var nearest = try squares.first(), least = F64.infinity()
  for square in squares {
    metres = Point.of(square.spot).distance_to(bound.point)
    if metres < least { (nearest, least) = (square, metres) }
    if least == 0.0 { break }
  }

  Pinch { spot: nearest.spot, depth: bound.ceiling.depth, limit: bound.ceiling.limit }
}

// The quay is divided into squares of one metre, and everything on it stands on those.
import json { Json }
import math { pi }

part proofs/geometry

pub const longest_side = 400

// This many metres is just over a square's diagonal.
pub const nearby = 1.45

pub type Coordinate = Int where 0 <= it <= longest_side

// The middle of a square, in metres along the berth and back from the water.
pub data Spot { x: Coordinate, y: Coordinate }
pub Spot is Json

// A rectangle of squares, with its edges included.
pub data Area { left: Int, top: Int, right: Int, bottom: Int }

pub fn Area.has(self, spot: Spot) -> Bool {
  @left <= spot.x <= @right and @top <= spot.y <= @bottom
}

pub fn Area.overlaps(self, other: Area) -> Bool {
  @left <= other.right and other.left <= @right and @top <= other.bottom and other.top <= @bottom
}

pub fn Area.widened(self, by: Int) -> Area {
  Area { left: @left - by, top: @top - by, right: @right + by, bottom: @bottom + by }
}

pub fn Area.stretched_to(self, spot: Spot) -> Area {
  Area {
    left: min(@left, spot.x),
    top: min(@top, spot.y),
    right: max(@right, spot.x),
    bottom: max(@bottom, spot.y),
  }
}

// All the ground of its squares, which goes half a metre past their middles.
pub fn Area.rectangle(self) -> Rectangle {
  Rectangle {
    left: F64(@left) - 0.5,
    top: F64(@top) - 0.5,
    right: F64(@right) + 0.5,
    bottom: F64(@bottom) + 0.5,
  }
}

// A straight line, such as a wall or the crest of a heap. Its two ends may be the same.
pub data Span { from: Spot, to: Spot }
pub Span is Json

pub fn Span.new(x1: Coordinate, y1: Coordinate, x2: Coordinate, y2: Coordinate) -> Span {
  Span { from: Spot { x: x1, y: y1 }, to: Spot { x: x2, y: y2 } }
}

pub fn Span.bounds(self) -> Area {
  Area {
    left: min(@from.x, @to.x),
    top: min(@from.y, @to.y),
    right: max(@from.x, @to.x),
    bottom: max(@from.y, @to.y),
  }
}

pub fn Span.middle(self) -> Spot { Spot { x: (@from.x + @to.x) / 2, y: (@from.y + @to.y) / 2 } }

pub fn Span.length(self) -> F64 { Point.of(@from).distance_to(Point.of(@to)) }

// A fraction of the way along a line.
spec data Share { parts: Int, whole: Int }

// A distance in metres, to the tenth.
pub type Metres = Decimal(1) where 0.0 <= it <= 200.0

// Whether some point of the line is within this distance of the spot.
pub spec fn passes_within(line: Span, spot: Spot, metres: Metres) -> Bool {
  opaque

  any share: Share { is_near_at(line, share, spot, metres.units) }
}

spec fn is_near_at(line: Span, share: Share, spot: Spot, tenths: Int) -> Bool {
  (u, v) = (line.to.x - line.from.x, line.to.y - line.from.y)
  (x, y) = (spot.x - line.from.x, spot.y - line.from.y)
  Share { parts, whole } = share
  0 <= parts <= whole
    and whole > 0
    and 100 * scaled_distance(u, v, x, y, parts, whole) <= tenths * tenths * whole * whole
}

// The square of the distance from (x, y) to the point that's that share of the way from (0, 0) to
// (u, v). It's scaled up by `whole`, so that there are no fractions.
spec fn scaled_distance(u: Int, v: Int, x: Int, y: Int, parts: Int, whole: Int) -> Int {
  opaque

  (dx, dy) = (whole * x - parts * u, whole * y - parts * v)
  dx * dx + dy * dy
}

// Whether the spot is no further from the line than this many metres. It's exact, since it
// compares the squares of the distances in whole numbers.
pub fn Span.is_within(self, spot: Spot, metres: Metres) -> Bool {
  claim result == passes_within(self, spot, metres)

  proof the_nearest_point_decides(self, spot, metres)
  proof is_near_each_way(self, spot, metres)

  // Most squares are nowhere near, and this rules them out sooner.
  if is_past(spot.x, @from.x, @to.x, metres) or is_past(spot.y, @from.y, @to.y, metres) {
    return false
  }

  (run_x, run_y) = (@to.x - @from.x, @to.y - @from.y)
  (x, y) = (spot.x - @from.x, spot.y - @from.y)
  length_squared = run_x * run_x + run_y * run_y
  along = x * run_x + y * run_y
  limit = metres.units * metres.units
  if along <= 0 { return 100 * distance_squared(spot, @from) <= limit }
  if along >= length_squared { return 100 * distance_squared(spot, @to) <= limit }
  across = x * run_y - y * run_x
  100 * across * across <= limit * length_squared
}

fn is_past(n: Coordinate, a: Coordinate, b: Coordinate, metres: Metres) -> Bool {
  10 * (n - max(a, b)) > metres.units or 10 * (min(a, b) - n) > metres.units
}

pub fn distance_squared(a: Spot, b: Spot) -> Int {
  (a.x - b.x) * (a.x - b.x) + (a.y - b.y) * (a.y - b.y)
}

// Any place, in metres, which needn't be the middle of a square or even on the quay.
pub data Point { x: F64, y: F64 }

pub fn Point.of(spot: Spot) -> Point { Point { x: F64(spot.x), y: F64(spot.y) } }

pub fn Point.distance_to(self, other: Point) -> F64 {
  ((@x - other.x) * (@x - other.x) + (@y - other.y) * (@y - other.y)).sqrt()
}

pub fn Point.moved(self, heading: F64, metres: F64) -> Point {
  Point { x: @x + metres * heading.cos(), y: @y + metres * heading.sin() }
}

// The square that a point is on, and those that touch it.
pub fn squares_round(point: Point) -> List<Spot> {
  (x, y) = (point.x.round().to_int_clamped(), point.y.round().to_int_clamped())
  var spots = List<Spot>()
  for row in max(0, y - 1)..=min(longest_side, y + 1) {
    for column in max(0, x - 1)..=min(longest_side, x + 1) {
      spots.push(Spot { x: column, y: row })
    }
  }

  spots
}

// A straight line between any two places.
pub data Segment { from: Point, to: Point }

pub fn Segment.of(span: Span) -> Segment {
  Segment { from: Point.of(span.from), to: Point.of(span.to) }
}

// The least area whose squares' middles have all of the line between them.
pub fn Segment.bounds(self) -> Area {
  Area {
    left: min(@from.x, @to.x).floor().to_int_clamped(),
    top: min(@from.y, @to.y).floor().to_int_clamped(),
    right: max(@from.x, @to.x).ceil().to_int_clamped(),
    bottom: max(@from.y, @to.y).ceil().to_int_clamped(),
  }
}

pub fn Segment.length(self) -> F64 { @from.distance_to(@to) }

pub fn Segment.heading(self) -> F64 { (@to.y - @from.y).atan2(@to.x - @from.x) }

// The point that's this share of the way along.
pub fn Segment.at(self, share: F64) -> Point {
  Point { x: @from.x + share * (@to.x - @from.x), y: @from.y + share * (@to.y - @from.y) }
}

// Both ends, and enough points between them that no two are more than `spacing` apart.
pub fn Segment.points(self, spacing: F64) -> List<Point> {
  steps = max(1, (@length() / spacing).ceil().to_int_clamped())
  List.filled_by(steps + 1, i => @at(F64(i) / F64(steps)))
}

pub fn Segment.nearest_to(self, point: Point) -> Point {
  (run_x, run_y) = (@to.x - @from.x, @to.y - @from.y)
  length_squared = run_x * run_x + run_y * run_y
  if length_squared == 0.0 { return @from }
  along = (point.x - @from.x) * run_x + (point.y - @from.y) * run_y
  @at((along / length_squared).clamp(0.0, 1.0))
}

pub fn Segment.distance_to(self, point: Point) -> F64 { @nearest_to(point).distance_to(point) }

// The line, moved this far to each side.
pub fn Segment.flanks(self, metres: F64) -> List<Segment> {
  [@heading() - pi / 2.0, @heading() + pi / 2.0].map(aside => {
    Segment { from: @from.moved(aside, metres), to: @to.moved(aside, metres) }
  })
}

// The sides of a polygon round the line, whose corners are all this far from it. Each of its two
// round ends has this many sides.
pub fn Segment.outline(self, radius: F64, sides: Int) -> List<Segment> {
  var corners = List<Point>()
  for (end, first) in [(@to, @heading() - pi / 2.0), (@from, @heading() + pi / 2.0)] {
    for i in 0..=sides {
      corners.push(end.moved(first + pi * F64(i) / F64(sides), radius))
    }
  }

  all = List.filled_by(corners.size, i => Segment {
    from: corners[i],
    to: corners[(i + 1) % corners.size],
  })

  all.filter(side => side.length() > radius / 1_000_000.0)
}

// A piece of ground whose sides run along and across the quay, in metres.
pub data Rectangle { left: F64, top: F64, right: F64, bottom: F64 }

// Its four sides, moved in by this many metres.
pub fn Rectangle.outline(self, inset: F64) -> List<Segment> {
  (left, top, right, bottom) = (@left + inset, @top + inset, @right - inset, @bottom - inset)
  corners =
    [(left, top), (right, top), (right, bottom), (left, bottom)].map(((x, y)) => Point { x, y })
  List.filled_by(4, i => Segment { from: corners[i], to: corners[(i + 1) % 4] })
}

pub fn Span.nearest_to(self, point: Point) -> Point { Segment.of(self).nearest_to(point) }

pub fn Span.distance_to(self, spot: Spot) -> F64 {
  claim 0.0 <= result <= 1000.0
  claim if spot == @from { result <= 0.000_01 }
  claim @bounds().widened(result.to_int_clamped() + 1).has(spot)

  proof is_near_its_bounds(self, spot)
  proof begins_on_itself(Segment.of(self))
  @nearest_to(Point.of(spot)).distance_to(Point.of(spot))
}

// The sign says which side of the line from a to b the point is on.
pub fn turn(a: Point, b: Point, point: Point) -> F64 {
  (b.x - a.x) * (point.y - a.y) - (b.y - a.y) * (point.x - a.x)
}

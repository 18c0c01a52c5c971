// The quay is divided into squares of one metre, and everything on it stands on those.
import json { Json }

pub const longest_side = 400

pub type Coordinate = Int where 0 <= it <= longest_side

// The middle of a square, in metres along the berth and back from the water.
pub data Spot { x: Coordinate, y: Coordinate }
pub Spot is Json

// The ways from a square to the four that share a side with it.
pub const steps = [(1, 0), (-1, 0), (0, 1), (0, -1)]

// A rectangle of squares, with its edges included.
pub data Area { left: Int, top: Int, right: Int, bottom: Int }

pub fn Area.has(self, spot: Spot) -> Bool {
  @left <= spot.x <= @right and @top <= spot.y <= @bottom
}

pub fn Area.overlaps(self, other: Area) -> Bool {
  @left <= other.right and other.left <= @right and @top <= other.bottom and other.top <= @bottom
}

pub fn Area.widened(self, by: Int) -> Area {
  Area { left: @left - by, top: @top - by, right: @right + by, bottom: @bottom + by }
}

pub fn Area.stretched_to(self, spot: Spot) -> Area {
  Area {
    left: min(@left, spot.x),
    top: min(@top, spot.y),
    right: max(@right, spot.x),
    bottom: max(@bottom, spot.y),
  }
}

// A straight line, such as a wall or the crest of a heap. Its two ends may be the same.
pub data Span { from: Spot, to: Spot }
pub Span is Json

pub fn Span.new(x1: Coordinate, y1: Coordinate, x2: Coordinate, y2: Coordinate) -> Span {
  Span { from: Spot { x: x1, y: y1 }, to: Spot { x: x2, y: y2 } }
}

pub fn Span.bounds(self) -> Area {
  Area {
    left: min(@from.x, @to.x),
    top: min(@from.y, @to.y),
    right: max(@from.x, @to.x),
    bottom: max(@from.y, @to.y),
  }
}

pub fn Span.middle(self) -> Spot { Spot { x: (@from.x + @to.x) / 2, y: (@from.y + @to.y) / 2 } }

pub fn Span.length(self) -> F64 { Point.of(@from).distance_to(Point.of(@to)) }

// Whether the spot is no further from the line than this many half metres. It's exact, since it
// compares the squares of the distances in whole numbers.
pub fn Span.is_within(self, spot: Spot, half_metres: Coordinate) -> Bool {
  (run_x, run_y) = (@to.x - @from.x, @to.y - @from.y)
  (x, y) = (spot.x - @from.x, spot.y - @from.y)
  length_squared = run_x * run_x + run_y * run_y
  along = x * run_x + y * run_y
  limit = half_metres * half_metres
  if along <= 0 { return 4 * distance_squared(spot, @from) <= limit }
  if along >= length_squared { return 4 * distance_squared(spot, @to) <= limit }
  across = x * run_y - y * run_x
  4 * across * across <= limit * length_squared
}

pub fn distance_squared(a: Spot, b: Spot) -> Int {
  (a.x - b.x) * (a.x - b.x) + (a.y - b.y) * (a.y - b.y)
}

// Any place, in metres, which needn't be the middle of a square or even on the quay.
pub data Point { x: F64, y: F64 }

pub fn Point.of(spot: Spot) -> Point { Point { x: F64(spot.x), y: F64(spot.y) } }

pub fn Point.distance_to(self, other: Point) -> F64 {
  ((@x - other.x) * (@x - other.x) + (@y - other.y) * (@y - other.y)).sqrt()
}

pub fn Span.nearest_to(self, point: Point) -> Point {
  start = Point.of(@from)
  (run_x, run_y) = (F64(@to.x - @from.x), F64(@to.y - @from.y))
  length_squared = run_x * run_x + run_y * run_y
  if length_squared == 0.0 { return start }
  along = (point.x - start.x) * run_x + (point.y - start.y) * run_y
  share = (along / length_squared).clamp(0.0, 1.0)
  Point { x: start.x + share * run_x, y: start.y + share * run_y }
}

// Whether the way from a to b passes from one side of this line to the other.
pub fn Span.is_between(self, a: Point, b: Point) -> Bool {
  (start, end) = (Point.of(@from), Point.of(@to))
  turn(start, end, a) * turn(start, end, b) < 0.0 and turn(a, b, start) * turn(a, b, end) <= 0.0
}

// The sign says which side of the line from a to b the point is on.
pub fn turn(a: Point, b: Point, point: Point) -> F64 {
  (b.x - a.x) * (point.y - a.y) - (b.y - a.y) * (point.x - a.x)
}

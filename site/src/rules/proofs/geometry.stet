// Why `Span.is_within` need only try one point of the line, and why rounding can't put
// `Span.distance_to` far out.
part of geometry

// As in `scaled_distance`, the line runs from (0, 0) to (u, v), and the spot is at (x, y).
spec fn is_nearest_within(u: Int, v: Int, x: Int, y: Int, limit: Int) -> Bool {
  if x * u + y * v <= 0 { return 100 * (x * x + y * y) <= limit }
  if x * u + y * v >= u * u + v * v {
    return 100 * ((x - u) * (x - u) + (y - v) * (y - v)) <= limit
  }

  100 * (x * v - y * u) * (x * v - y * u) <= limit * (u * u + v * v)
}

proof fn the_nearest_point_decides(line: Span, spot: Spot, metres: Metres) {
  spec u = line.to.x - line.from.x
  spec v = line.to.y - line.from.y
  spec x = spot.x - line.from.x
  spec y = spot.y - line.from.y
  spec limit = metres.units * metres.units
  claim passes_within(line, spot, metres) == is_nearest_within(u, v, x, y, limit)

  prove every share: Share {
    if is_near_at(line, share, spot, metres.units) { is_nearest_within(u, v, x, y, limit) }
  } by {
    none_is_nearer(u, v, x, y, share.parts, share.whole, limit)
  }

  if not is_nearest_within(u, v, x, y, limit) { return }
  (along, length_squared) = (x * u + y * v, u * u + v * v)
  if along <= 0 {
    one_point_will_do(line, Share { parts: 0, whole: 1 }, spot, metres)
  } else if along >= length_squared {
    one_point_will_do(line, Share { parts: 1, whole: 1 }, spot, metres)
  } else {
    the_foot_is_near(u, v, x, y, limit)
    one_point_will_do(line, Share { parts: along, whole: length_squared }, spot, metres)
  }
}

proof fn one_point_will_do(line: Span, share: Share, spot: Spot, metres: Metres) {
  require is_near_at(line, share, spot, metres.units)
  claim passes_within(line, spot, metres)
}

proof fn the_foot_is_near(u: Int, v: Int, x: Int, y: Int, limit: Int) {
  spec length_squared = u * u + v * v

  require 100 * (x * v - y * u) * (x * v - y * u) <= limit * length_squared

  claim 100 * scaled_distance(u, v, x, y, x * u + y * v, length_squared)
    <= limit * length_squared * length_squared
}

proof fn none_is_nearer(u: Int, v: Int, x: Int, y: Int, parts: Int, whole: Int, limit: Int) {
  require 0 <= parts <= whole, whole > 0
  require 100 * scaled_distance(u, v, x, y, parts, whole) <= limit * whole * whole
  claim is_nearest_within(u, v, x, y, limit)

  (along, length_squared) = (x * u + y * v, u * u + v * v)
  if along <= 0 {
    // The line leads away from the spot.
    the_start_is_nearest(u, v, x, y, parts, whole, limit)
  } else if along >= length_squared {
    // This is the same case, seen from the other end.
    prove scaled_distance(-u, -v, x - u, y - v, whole - parts, whole)
      == scaled_distance(u, v, x, y, parts, whole)
    the_start_is_nearest(-u, -v, x - u, y - v, whole - parts, whole, limit)
  } else {
    // By Pythagoras, the way to any point is the way across the line and the way along it.
    (across, beyond) = (x * v - y * u, whole * along - parts * length_squared)
    distance = scaled_distance(u, v, x, y, parts, whole)

    // This is the theorem itself.
    prove distance * length_squared == across * across * whole * whole + beyond * beyond
    scales(100 * distance, limit * whole * whole, length_squared)
    scales(0, beyond.abs(), beyond.abs())
    cancels(100 * across * across, limit * length_squared, whole * whole)
  }
}

proof fn the_start_is_nearest(u: Int, v: Int, x: Int, y: Int, parts: Int, whole: Int, limit: Int) {
  require parts >= 0, whole > 0, x * u + y * v <= 0
  require 100 * scaled_distance(u, v, x, y, parts, whole) <= limit * whole * whole
  claim 100 * (x * x + y * y) <= limit
}

proof fn is_near_each_way(line: Span, spot: Spot, metres: Metres) {
  spec is_far = is_past(spot.x, line.from.x, line.to.x, metres)
    or is_past(spot.y, line.from.y, line.to.y, metres)
  claim not (is_far and passes_within(line, spot, metres))

  (u, v) = (line.to.x - line.from.x, line.to.y - line.from.y)
  (x, y) = (spot.x - line.from.x, spot.y - line.from.y)
  prove every share: Share {
    if is_near_at(line, share, spot, metres.units) { not is_far }
  } by {
    is_near_along(u, v, x, y, share.parts, share.whole, metres.units)

    // Swapping x and y keeps the distance, so the same lemma serves across the quay.
    prove scaled_distance(v, u, y, x, share.parts, share.whole)
      == scaled_distance(u, v, x, y, share.parts, share.whole)
    is_near_along(v, u, y, x, share.parts, share.whole, metres.units)
  }
}

proof fn is_near_along(u: Int, v: Int, x: Int, y: Int, parts: Int, whole: Int, tenths: Int) {
  require 0 <= parts <= whole, whole > 0, tenths >= 0
  require 100 * scaled_distance(u, v, x, y, parts, whole) <= tenths * tenths * whole * whole
  claim 10 * (x - max(0, u)) <= tenths and 10 * (min(0, u) - x) <= tenths

  (aside, limit) = (10 * (whole * x - parts * u), tenths * whole)
  prove aside * aside <= limit * limit
  prove -limit <= aside <= limit
}

proof fn scales(a: Int, b: Int, by: Int) {
  require a <= b, by >= 0
  claim a * by <= b * by
}

proof fn cancels(a: Int, b: Int, by: Int) {
  require a * by <= b * by, by > 0
  claim a <= b
}

spec fn is_in_range(point: Point) -> Bool { -1.0 <= point.x <= 401.0 and -1.0 <= point.y <= 401.0 }

spec fn is_between(n: F64, a: F64, b: F64) -> Bool { min(a, b) - 0.0001 <= n <= max(a, b) + 0.0001 }

proof fn stays_between_its_ends(line: Segment, point: Point) {
  require is_in_range(line.from), is_in_range(line.to), is_in_range(point)

  spec nearest = line.nearest_to(point)
  claim is_between(nearest.x, line.from.x, line.to.x)
    and is_between(nearest.y, line.from.y, line.to.y)

  (run_x, run_y) = (line.to.x - line.from.x, line.to.y - line.from.y)
  length_squared = run_x * run_x + run_y * run_y
  if length_squared == 0.0 { return }
  along = (point.x - line.from.x) * run_x + (point.y - line.from.y) * run_y
  prove -1e6 <= along <= 1e6
  prove 0.0 < length_squared <= 1e6
  prove not (along / length_squared).is_nan()
  share = (along / length_squared).clamp(0.0, 1.0)
  mixes(line.from.x, line.to.x, share)
  mixes(line.from.y, line.to.y, share)
}

proof fn mixes(a: F64, b: F64, share: F64) {
  require -1.0 <= a <= 401.0, -1.0 <= b <= 401.0, 0.0 <= share <= 1.0
  claim is_between(a + share * (b - a), a, b)
}

proof fn is_as_far_as_each_way(a: Point, b: Point) {
  require is_in_range(a), is_in_range(b)
  claim 0.0 <= a.distance_to(b) <= 1000.0
  claim (a.x - b.x).abs() <= a.distance_to(b) + 0.0001
  claim (a.y - b.y).abs() <= a.distance_to(b) + 0.0001
}

proof fn is_near_its_bounds(line: Span, spot: Spot) {
  spec nearest = line.nearest_to(Point.of(spot))
  spec metres = nearest.distance_to(Point.of(spot))
  claim 0.0 <= metres <= 1000.0
  claim line.bounds().widened(metres.to_int_clamped() + 1).has(spot)

  stays_between_its_ends(Segment.of(line), Point.of(spot))
  is_as_far_as_each_way(nearest, Point.of(spot))
  is_near_one_way(line.from.x, line.to.x, spot.x, nearest.x, metres)
  is_near_one_way(line.from.y, line.to.y, spot.y, nearest.y, metres)
}

proof fn is_near_one_way(a: Coordinate, b: Coordinate, n: Coordinate, nearest: F64, metres: F64) {
  require is_between(nearest, F64(a), F64(b))
  require 0.0 <= metres <= 1000.0, (nearest - F64(n)).abs() <= metres + 0.0001

  spec whole = metres.to_int_clamped() + 1
  claim min(a, b) - whole <= n <= max(a, b) + whole

  prove 0 <= whole <= 1001 and metres <= F64(whole)
  if a <= b {
    prove F64(a) - 0.001 <= nearest <= F64(b) + 0.001
    prove F64(a) - F64(whole) - 0.5 <= F64(n) <= F64(b) + F64(whole) + 0.5
  } else {
    prove F64(b) - 0.001 <= nearest <= F64(a) + 0.001
    prove F64(b) - F64(whole) - 0.5 <= F64(n) <= F64(a) + F64(whole) + 0.5
  }
}

proof fn begins_on_itself(line: Segment) {
  require is_in_range(line.from), is_in_range(line.to)
  claim line.nearest_to(line.from).distance_to(line.from) <= 0.000_01

  (run_x, run_y) = (line.to.x - line.from.x, line.to.y - line.from.y)
  length_squared = run_x * run_x + run_y * run_y
  along = (line.from.x - line.from.x) * run_x + (line.from.y - line.from.y) * run_y
  prove along == 0.0
  prove if length_squared != 0.0 { along / length_squared == 0.0 }
  nearest = line.nearest_to(line.from)
  prove (nearest.x - line.from.x).abs() <= 1e-9 and (nearest.y - line.from.y).abs() <= 1e-9
}

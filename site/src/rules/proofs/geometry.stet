// Why `Span.is_within` need only try one point of the line.
part of geometry

// As in `scaled_distance`, the line runs from (0, 0) to (u, v), and the spot is at (x, y).
spec fn is_nearest_within(u: Int, v: Int, x: Int, y: Int, limit: Int) -> Bool {
  if x * u + y * v <= 0 { return 4 * (x * x + y * y) <= limit }
  if x * u + y * v >= u * u + v * v { return 4 * ((x - u) * (x - u) + (y - v) * (y - v)) <= limit }
  4 * (x * v - y * u) * (x * v - y * u) <= limit * (u * u + v * v)
}

proof fn the_nearest_point_decides(line: Span, spot: Spot, half_metres: Int) {
  spec u = line.to.x - line.from.x
  spec v = line.to.y - line.from.y
  spec x = spot.x - line.from.x
  spec y = spot.y - line.from.y
  spec limit = half_metres * half_metres
  claim passes_within(line, spot, half_metres) == is_nearest_within(u, v, x, y, limit)

  prove every share: Share {
    if is_near_at(line, share, spot, half_metres) { is_nearest_within(u, v, x, y, limit) }
  } by {
    none_is_nearer(u, v, x, y, share.parts, share.whole, limit)
  }

  if not is_nearest_within(u, v, x, y, limit) { return }
  (along, length_squared) = (x * u + y * v, u * u + v * v)
  if along <= 0 {
    one_point_will_do(line, Share { parts: 0, whole: 1 }, spot, half_metres)
  } else if along >= length_squared {
    one_point_will_do(line, Share { parts: 1, whole: 1 }, spot, half_metres)
  } else {
    the_foot_is_near(u, v, x, y, limit)
    one_point_will_do(line, Share { parts: along, whole: length_squared }, spot, half_metres)
  }
}

proof fn one_point_will_do(line: Span, share: Share, spot: Spot, half_metres: Int) {
  require is_near_at(line, share, spot, half_metres)
  claim passes_within(line, spot, half_metres)
}

proof fn the_foot_is_near(u: Int, v: Int, x: Int, y: Int, limit: Int) {
  spec length_squared = u * u + v * v

  require 4 * (x * v - y * u) * (x * v - y * u) <= limit * length_squared

  claim 4 * scaled_distance(u, v, x, y, x * u + y * v, length_squared)
    <= limit * length_squared * length_squared

  across = x * v - y * u
  prove scaled_distance(u, v, x, y, x * u + y * v, length_squared)
    == across * across * length_squared
  scales(4 * across * across, limit * length_squared, length_squared)
}

proof fn none_is_nearer(u: Int, v: Int, x: Int, y: Int, parts: Int, whole: Int, limit: Int) {
  require 0 <= parts <= whole, whole > 0
  require 4 * scaled_distance(u, v, x, y, parts, whole) <= limit * whole * whole
  claim is_nearest_within(u, v, x, y, limit)

  (along, length_squared) = (x * u + y * v, u * u + v * v)
  if along <= 0 {
    the_start_is_nearest(u, v, x, y, parts, whole, limit)
  } else if along >= length_squared {
    // This is the same case, seen from the other end.
    prove scaled_distance(-u, -v, x - u, y - v, whole - parts, whole)
      == scaled_distance(u, v, x, y, parts, whole)
    the_start_is_nearest(-u, -v, x - u, y - v, whole - parts, whole, limit)
  } else {
    // By Pythagoras, the way to any point is the way across the line and the way along it.
    (across, beyond) = (x * v - y * u, whole * along - parts * length_squared)
    distance = scaled_distance(u, v, x, y, parts, whole)
    prove distance * length_squared == across * across * whole * whole + beyond * beyond
    scales(4 * distance, limit * whole * whole, length_squared)
    scales(0, beyond.abs(), beyond.abs())
    cancels(4 * across * across, limit * length_squared, whole * whole)
  }
}

proof fn the_start_is_nearest(u: Int, v: Int, x: Int, y: Int, parts: Int, whole: Int, limit: Int) {
  require parts >= 0, whole > 0, x * u + y * v <= 0
  require 4 * scaled_distance(u, v, x, y, parts, whole) <= limit * whole * whole
  claim 4 * (x * x + y * y) <= limit

  scales(x * u + y * v, 0, whole * parts)
  scales(0, u * u + v * v, parts * parts)
  cancels(4 * (x * x + y * y), limit, whole * whole)
}

proof fn scales(a: Int, b: Int, by: Int) {
  require a <= b, by >= 0
  claim a * by <= b * by
}

proof fn cancels(a: Int, b: Int, by: Int) {
  require a * by <= b * by, by > 0
  claim a <= b
}

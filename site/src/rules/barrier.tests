import ./geometry { Span, Spot }

// These go by whole numbers, so they have no rounding.
fn side(line: Span, spot: Spot) -> Int {
  (line.to.x - line.from.x) * (spot.y - line.from.y)
    - (line.to.y - line.from.y) * (spot.x - line.from.x)
}

fn cross(a: Span, b: Span) -> Bool {
  side(a, b.from) * side(a, b.to) < 0 and side(b, a.from) * side(b, a.to) < 0
}

fn expect_blocked_by_the_wall_alone(wall: Span, way: Span) {
  barriers = of_walls([Wall { id: 1, line: wall, height: 4.0 }])
  is_open = is_clear(barriers, Point.of(way.from), Point.of(way.to))
  starts_inside = wall.is_within(way.from, 0.0) or wall.is_within(way.to, 0.0)
  meets_an_end = way.is_within(wall.from, 0.0) or way.is_within(wall.to, 0.0)
  comes_near = wall.is_within(way.from, 0.5)
    or wall.is_within(way.to, 0.5)
    or way.is_within(wall.from, 0.5)
    or way.is_within(wall.to, 0.5)
  if cross(wall, way) or starts_inside or meets_an_end {
    expect not is_open
  } else if not comes_near {
    expect is_open
  }
}

test "a way that crosses a wall is blocked, and one that keeps off it isn't" (
  wall: Span,
  way: Span,
) {
  expect_blocked_by_the_wall_alone(wall, way)
}

test "in a small corner of the quay, every way across a wall is blocked, and none that keeps off it" {
  spots = List.filled_by(16, i => Spot { x: 396 + i % 4, y: 196 + i / 4 })
  lines = spots.flat_map(from => spots.map(to => Span { from, to }))
  for wall in lines {
    for way in lines { expect_blocked_by_the_wall_alone(wall, way) }
  }
}

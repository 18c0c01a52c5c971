test "the exact test of distance agrees with a measurement" (
  span: Span,
  spot: Spot,
  half_metres: Coordinate,
) {
  measured = span.nearest_to(Point.of(spot)).distance_to(Point.of(spot))
  limit = F64(half_metres) / 2.0
  if not measured.is_near(limit, 0.000_001) {
    expect span.is_within(spot, half_metres) == (measured < limit)
  }
}

test "a spot at just the distance is within it" {
  wall = Span(10, 10, 20, 10)
  expect wall.is_within(Spot { x: 15, y: 12 }, 4)
  expect not wall.is_within(Spot { x: 15, y: 12 }, 3)
  expect wall.is_within(Spot { x: 23, y: 14 }, 10)
  expect not wall.is_within(Spot { x: 23, y: 14 }, 9)
}

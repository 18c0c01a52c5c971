test "the exact test of distance agrees with a measurement" (
  span: Span,
  spot: Spot,
  metres: Metres,
) {
  measured = span.nearest_to(Point.of(spot)).distance_to(Point.of(spot))
  limit = F64(metres.units) / 10.0
  if not measured.is_near(limit, 0.000_001) {
    expect span.is_within(spot, metres) == (measured < limit)
  }
}

test "a spot at just the distance is within it" {
  wall = Span(10, 10, 20, 10)
  expect wall.is_within(Spot { x: 15, y: 12 }, 2.0)
  expect not wall.is_within(Spot { x: 15, y: 12 }, 1.5)
  expect wall.is_within(Spot { x: 23, y: 14 }, 5.0)
  expect not wall.is_within(Spot { x: 23, y: 14 }, 4.5)
}

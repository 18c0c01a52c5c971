import ../rules/yard { Length, Width }

test "each corner of the quay is in the picture, and is found again from where it's drawn" (
  length: Length,
  width: Width,
) {
  camera = Camera(Yard { length, width }, each(overhead, tilted))
  for (x, y) in [(0, 0), (length, 0), (0, width), (length, width)] {
    corner = Point { x: F64(x), y: F64(y) }
    drawn = camera.project(corner)
    (across, down) =
      ((drawn.x - camera.left) / camera.width, (drawn.y - camera.top) / camera.height)
    expect 0.0 < across < 1.0 and 0.0 < down < 1.0
    expect camera.ground_at(across, down).distance_to(corner) < 0.000_001
  }
}

import ../rules/geometry { Span }
import ../rules/height { Height }
import ../rules/ideal { Ideal, Scene, height_near, solids }
import ../rules/samples { cone }
import ../rules/yard { Yard }
import ./camera { Camera, overhead, tilted }

fn painted_square_metres(picture: Frame) -> F64 {
  F64(picture.rgba.chunks(4).filter(pixel => pixel[3] > 0).size) / (picture.scale * picture.scale)
}

test "a cone of 10 m radius is painted over 314 m², and a quarter of that when it's half as high" {
  (sunk, area) = each((0, 314.2), (5000, 78.5))
  var picture = Frame(Camera(Yard {}, overhead))
  paint_heap(edit picture, Stockpile(Yard {}, cone(100, 40)), sunk)
  expect painted_square_metres(picture).is_near(area, 1.5)
}

test "a wall's face is painted as high as the wall is" {
  var picture = Frame(Camera(Yard {}, tilted))
  paint_walls(edit picture, [Wall { id: 1, line: Span(50, 40, 149, 40), height: 5.0 }])
  expect painted_square_metres(picture).is_near(100.0 * (5.0 * 0.8 + 1.1 * 0.74), 20.0)
}

type Modest = Height where it <= 12.0

test "every wall and joint is painted as high as it is, in plan and in 3D, and nothing else is" (
  scene: Scene,
  heights: (Modest, Modest, Modest),
  is_tilted: Bool,
) {
  set_time_limit(2m)
  yard = scene.with_heights(heights)
  var picture = Frame(Camera(Yard {}, if is_tilted { tilted } else { overhead }))
  paint_walls(edit picture, yard.walls)
  all = solids(yard)
  for i in 0..20 * 20 {
    for_each_pixel(picture.camera, Point { x: F64(20 + i % 20), y: F64(20 + i / 20) }, point => {
      height = height_near(all, point, 0.5)
      painted = F64(picture.heights[pixel_at(picture, point, height - 0.001)])

      // In 3D, a top that's right on a pixel's edge may go to the pixel above.
      expect painted
        >= height - 0.001 - if is_tilted { 1.0 / (tilted.lift * picture.scale) } else { 0.0 }

      // Walls are painted 5 cm too thick on each side. In 3D, another may stand in front.
      if not is_tilted { expect painted <= height_near(all, point, 0.551) + 0.001 }
    })
  }
}

test "beside a wall, cargo is painted where it has run to, and nowhere else" (scene: Scene) {
  set_time_limit(2m)
  heap = Stockpile(scene.yard(), scene.cargo(tons: 300))
  ideal = Ideal(scene.yard(), heap.cargo.crest)
  var picture = Frame(Camera(Yard {}, overhead))
  paint_heap(edit picture, heap, 0)

  // The surface is blended between the squares' middles, so the toe can be a square's diagonal out,
  // and a crack between two walls may be left bare.
  for square in scene.yard().walls.flat_map(wall => squares_beside(wall)) {
    for_each_pixel(picture.camera, Point.of(square), point => {
      past_toe = ideal.run_to(point) - F64(heap.peak) / 1000.0
      if ideal.is_open(point) and past_toe > 1.5 { expect not is_painted(picture, point) }
      if past_toe < -1.5 and scene.yard().walls.size == 1 { expect is_painted(picture, point) }
    })
  }
}

fn squares_beside(wall: Wall) -> List<Spot> {
  all = List.filled_by(60 * 60, i => Spot { x: i % 60, y: i / 60 })
  all.filter(spot => wall.is_beside(spot))
}

fn pixel_at(picture: Frame, ground: Point, height: F64 = 0.0) -> Int {
  point = picture.camera.project(ground, height)
  column = ((point.x - picture.camera.left) * picture.scale).to_int_clamped()
  row = ((point.y - picture.camera.top) * picture.scale).to_int_clamped()
  row * frame.pixels_across + column
}

fn is_painted(picture: Frame, point: Point) -> Bool {
  picture.rgba[pixel_at(picture, point) * 4 + 3] > 0
}

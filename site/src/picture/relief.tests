import ../rules/geometry { Span }
import ../rules/samples { cone }
import ../rules/yard { Yard }
import ./camera { Camera, overhead, tilted }

fn painted_square_metres(picture: Frame) -> F64 {
  F64(picture.rgba.chunks(4).filter(pixel => pixel[3] > 0).size) / (picture.scale * picture.scale)
}

test "a cone of 10 m radius is painted over 314 m², and a quarter of that when it's half as high" {
  (sunk, area) = each((0, 314.2), (5000, 78.5))
  var picture = Frame(Camera(Yard {}, overhead))
  paint_heap(edit picture, Stockpile(Yard {}, cone(100, 40)), sunk)
  expect painted_square_metres(picture).is_near(area, 1.5)
}

test "a wall's face is painted as high as the wall is" {
  var picture = Frame(Camera(Yard {}, tilted))
  paint_wall(edit picture, Wall { id: 1, line: Span(50, 40, 149, 40), height: 5.0 })
  expect painted_square_metres(picture).is_near(100.0 * (5.0 * 0.8 + 1.1 * 0.74), 20.0)
}

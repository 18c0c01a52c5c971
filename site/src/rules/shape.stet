// The shape of a heap, which is the same at any size: the squares that cargo can run to, and how
// far below the peak it lies on each.
import ./cargo { Cargo, Gradient }
import ./geometry { Point, Segment, Span, Spot }
import ./height { millimetres }
import ./limits { is_no_higher }
import ./spread { Spread }
import ./yard { FloorArea, Yard }

pub type Drop = Int where it >= 0

// A quarter's drop and a limit's are each rounded to the nearest millimetre. Weighing a heap as if
// it were this many lower covers both.
const rounding = 2

// A heap of any size has the same shape: at this square's middle, it's `drop` millimetres below its
// peak. Over each quarter of the square, it's on average no further below than `quarters` says.
pub data Square {
  spot: Spot,
  drop: Drop,
  quarters: (Drop, Drop, Drop, Drop),
  floor_area: FloorArea,
}

pub fn Square.depth(self, peak: Int) -> Int { max(0, peak - @drop) }

// The depths of its four quarters, added up.
pub fn Square.quarter_depths(self, peak: Int) -> Int {
  (a, b, c, d) = @quarters
  max(0, peak - a) + max(0, peak - b) + max(0, peak - c) + max(0, peak - d)
}

// They're just the squares that cargo runs to, and each is lower by its run times the gradient.
pub spec fn are_squares_of(spread: Spread, crest: Span, gradient: F64, squares: [Square]) -> Bool {
  (every square in squares {
    spread.run_to(square.spot) is some(metres)
      and square.drop == fall(metres, gradient)
      and square.quarters == quarters_of(square.spot, metres, crest, gradient)
      and square.floor_area == spread.yard.floor_area(square.spot)
  })
    and every spot: Spot {
      if spread.run_to(spot) is not none {
        any square in squares { square.spot == spot }
      }
    }
}

// On a quay with no walls, the heap is a cone or a ridge. It has every square that the tallest heap
// could cover.
pub spec fn lie_round_the_crest(yard: Yard, cargo: Cargo, squares: [Square]) -> Bool {
  (every square in squares {
    square.drop == fall(cargo.crest.distance_to(square.spot), cargo.gradient())
      and square.floor_area == 100
  })
    and every spot: Spot {
      drop = fall(cargo.crest.distance_to(spot), cargo.gradient())
      if spot.x <= yard.length
          and spot.y <= yard.width
          and is_no_higher(drop, yard.stacker_height) {
        any square in squares { square.spot == spot }
      }
    }
}

pub fn squares_of(spread: Spread, crest: Span, gradient: F64) -> List<Square> {
  claim are_squares_of(spread, crest, gradient, result)
  claim result.all_distinct(square => square.spot)

  spread.runs().map(run => Square {
    spot: run.spot,
    drop: fall(run.metres, gradient),
    quarters: quarters_of(run.spot, run.metres, crest, gradient),
    floor_area: spread.yard.floor_area(run.spot),
  })
}

// A cone or a ridge never sags between two points, so the average of a quarter's four corners is
// never above its real surface. Any way round a wall adds the same to all of a square's corners.
fn quarters_of(spot: Spot, run: F64, crest: Span, gradient: F64) -> (Drop, Drop, Drop, Drop) {
  (line, x, y) = (Segment.of(crest), F64(spot.x), F64(spot.y))
  (top_left, top, top_right) = distances_along(line, x, y - 0.5)
  (left, middle, right) = distances_along(line, x, y)
  (bottom_left, bottom, bottom_right) = distances_along(line, x, y + 0.5)
  detour = run - middle
  (
    fall(detour + (top_left + top + left + middle) / 4.0, gradient) + rounding,
    fall(detour + (top_right + top + right + middle) / 4.0, gradient) + rounding,
    fall(detour + (bottom_left + bottom + left + middle) / 4.0, gradient) + rounding,
    fall(detour + (bottom_right + bottom + right + middle) / 4.0, gradient) + rounding,
  )
}

// How far the crest is from a point, and from those half a metre to its left and right.
fn distances_along(crest: Segment, x: F64, y: F64) -> (F64, F64, F64) {
  (
    crest.distance_to(Point { x: x - 0.5, y }),
    crest.distance_to(Point { x, y }),
    crest.distance_to(Point { x: x + 0.5, y }),
  )
}

// Covers the tallest heap that the stacker could build, and a little more, so that its toe is
// inside.
pub fn spread_of(yard: Yard, cargo: Cargo) -> Spread {
  claim result.yard == yard
  claim if yard.walls.is_empty() { result.is_open_round(cargo.crest) }

  // Whatever is beyond the radius would be past the toe of any heap that the stacker could build.
  claim every metres: F64 {
    if result.radius < metres <= 1000.0 {
      not is_no_higher(fall(metres, cargo.gradient()), yard.stacker_height)
    }
  }

  (height, gradient) = (millimetres(yard.stacker_height), cargo.gradient())
  radius = F64(height) / gradient + 3.0
  prove 0.0 <= radius <= 1000.0
  prove every metres: F64 {
    if radius < metres <= 1000.0 { fall(metres, gradient) > height }
  } by {
    falls_further(height, gradient, metres)
  }

  Spread(yard, cargo.crest, radius)
}

proof fn falls_further(height: Int, gradient: Gradient, metres: F64) {
  require 0 <= height <= 30_000, F64(height) / gradient + 3.0 < metres <= 1000.0
  claim fall(metres, gradient) > height

  prove F64(height) + 100.0 <= metres * gradient <= 2e6
}

// How many millimetres a heap's side falls in a run of this many metres.
pub fn fall(metres: F64, gradient: F64) -> Drop {
  claim if 0.0 <= metres * gradient <= 1e7 { (F64(result) - metres * gradient).abs() <= 0.501 }

  (metres * gradient).round().to_int_clamped(low: 0)
}

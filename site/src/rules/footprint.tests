import math { pi }
import ./cargo { Cargo, Slope }
import ./geometry { Point, Segment, Span }
import ./ideal { Cover, Ideal, Scene, apart }
import ./samples { FewTons, cone, cone_radius, walled }
import ./yard { Density, Yard }

fn footprint(x: Int, y: Int, tons: Int, yard: Yard = Yard { width: 100 }) -> Footprint {
  Footprint(Stockpile(yard, cone(x, y, tons: tons)))
}

type Shift = Int where 0 <= it <= 22

test "two cones are never said to be further apart than they are, and seldom much nearer" (
  dx: Shift,
  dy: Shift,
  first: FewTons,
  second: FewTons,
) {
  (a, b) = (footprint(50, 40, first), footprint(50 + dx, 40 + dy, second))
  truth = 100.0 * (F64(dx).hypot(F64(dy)) - cone_radius(first) - cone_radius(second))
  found = approach(a, b, 4000) else panic("they're within 40 m")
  expect F64(found.centimetres()) >= truth - 63.0
  if truth >= 100.0 { expect F64(found.centimetres()) <= truth }

  // The least gap that can be set is a metre.
  if truth < 100.0 { expect approach(a, b, 100) is not none }
}

// A ridge of length L, with r = h / tan(slope), has a volume of Lrh + πr²h/3.
fn reach_by_formula(cargo: Cargo, tons: Int) -> F64 {
  volume = F64(tons) * 1000.0 / F64(cargo.density)
  tangent = (F64(cargo.slope.units) / 10.0).to_radians().tan()
  var low = 0.0, high = 200.0
  while high - low > 0.001 {
    r = (low + high) / 2.0
    if (cargo.crest.length() + pi * r / 3.0) * r * r * tangent < volume {
      low = r
    } else {
      high = r
    }
  }

  high
}

// It's seen from places that are this many metres from the toe.
fn expect_marked_all_round(cargo: Cargo, distance: Int) {
  heap = Stockpile(Yard { length: 400, width: 200 }, cargo)
  toe = Footprint(heap).toe.map(mark => Point { x: F64(mark.x) / 100.0, y: F64(mark.y) / 100.0 })
  reach = reach_by_formula(cargo, heap.heaped)
  for side in Segment.of(cargo.crest).outline(reach + F64(distance), 40) {
    for place in side.points(0.7) {
      truth = apart(cargo.crest.nearest_to(place), place) - reach
      marked = toe.map(mark => apart(mark, place)).min() else F64.infinity()
      expect truth - 0.5 <= marked <= truth
    }
  }
}

type ShortStretch = Int where -30 <= it <= 30
type Distance = Int where 1 <= it <= 30

test "any cargo's ridge on open ground is marked all round, and at most half a metre out" (
  stretch: (ShortStretch, ShortStretch),
  tons: u16,
  density: Density,
  slope: Slope,
  distance: Distance,
) {
  set_time_limit(2m)
  crest = Span(200, 100, 200 + stretch.0, 100 + stretch.1)
  cargo = Cargo { ..cone(0, 0, tons: Int(tons) + 1), density, slope, crest }
  expect_marked_all_round(cargo, distance)
}

test "a heap of under 2 m radius is marked all round, though squares would mark it 2 cm short" {
  expect_marked_all_round(
    Cargo { ..cone(0, 0, tons: 20), density: 1496, slope: 53.1, crest: Span(200, 100, 200, 101) },
    1,
  )
}

test "two slanting ridges are within a distance just when their nearest marks are" (
  stretch: (ShortStretch, ShortStretch),
  dx: Shift,
  tons: FewTons,
) {
  [a, b] = [100, 112 + dx].map(x => {
    crest = Span(x, 50, x + stretch.0, 50 + stretch.1)
    Footprint(Stockpile(Yard { width: 100 }, Cargo { ..cone(0, 0, tons: tons), crest }))
  }) else panic("there are two")

  least = approach(a, b, 4000)?.centimetres() else panic("they're within 40 m")
  expect are_within(a, b, least + 1) and (least == 0 or not are_within(a, b, least))
}

test "a small heap that's buried in a large one touches it" {
  expect approach(footprint(50, 40, 2000), footprint(52, 40, 5), 100)?.is_touching() == true
}

test "the gap is measured straight through a wall" {
  yard = walled([Span(60, 10, 60, 69)], height: 9.0)
  (a, b) = (footprint(56, 40, 500, yard), footprint(64, 40, 500, yard))
  expect approach(a, b, 200)?.centimetres() == 100
  expect approach(a, b, 100) is none
}

test "a cargo with no heap is near nothing" {
  expect approach(footprint(50, 40, 0), footprint(50, 40, 500), 4000) is none
  expect approach(footprint(50, 40, 500), footprint(50, 40, 0), 4000) is none
}

test "a heap that covers just one square has a toe on its diagonals too" {
  // Their middles are 3.61 m apart, and each has a radius of 0.98 m.
  expect approach(footprint(50, 40, 1), footprint(53, 42, 1), 164) is not none
}

// How much nearer than the cargo its marks are, at the least and the most, as seen from places all
// round it. Two heaps are said to be nearer by the sum of what each one's marks are. The least is
// for the real heap, and the most for the one that's drawn if that's larger.
fn earliness(heap: Stockpile) -> (F64, F64) {
  ideal = Ideal(heap.position.yard, heap.cargo.crest)
  reach = ideal.reach_for(F64(heap.heaped) * 1000.0 / F64(heap.cargo.density))
  (real, larger) = (Cover(ideal, reach), Cover(ideal, max(reach, F64(heap.peak) / 1000.0)))
  marks =
    Footprint(heap).marks.map(mark => Point { x: F64(mark.x) / 100.0, y: F64(mark.y) / 100.0 })
  var least = F64.infinity(), most = 0.0
  for i in 0..60 * 60 {
    place = Point { x: 8.0 + F64(i % 60) * 0.73, y: 8.0 + F64(i / 60) * 0.73 }
    distance = larger.distance_to(place)
    if 0.8 <= distance <= 6.0 and ideal.is_open(place) {
      marked = marks.map(mark => apart(mark, place)).min() else F64.infinity()
      (least, most) = (min(least, real.distance_to(place) - marked), max(most, distance - marked))
    }
  }

  (least, most)
}

test "a heap among walls is never marked further off than it is, or over half a metre nearer" (
  scene: Scene,
  tons: FewTons,
) {
  set_time_limit(2m)
  heap = Stockpile(scene.yard(), scene.cargo(tons: tons))
  if heap.heaped == 0 { return }
  (least, most) = earliness(heap)

  // Marks are whole centimetres.
  expect least >= -0.01
  expect most <= 0.5 or fills_a_crack(heap)
}

type Light = Int where 1 <= it <= 12
type Heavy = Density where it >= 1000

test "a heap of a few cubic metres among walls is marked outside its toe, within half a metre" (
  scene: Scene,
  tons: Light,
  density: Heavy,
) {
  set_time_limit(2m)
  heap = Stockpile(scene.yard(), Cargo { ..scene.cargo(tons: tons), density })
  if heap.heaped == 0 { return }
  (least, most) = earliness(heap)
  expect least >= -0.01
  expect most <= 0.5 or fills_a_crack(heap)
}

// Where just one square fits between two walls, the squares can't tell how much room there is.
fn fills_a_crack(heap: Stockpile) -> Bool {
  surface = heap.surface()
  heap.columns().any(column => {
    Spot { x, y } = column.spot
    [(1, 0), (0, 1)].any(((dx, dy)) => {
      surface.at(x + dx, y + dy) is none and surface.at(x - dx, y - dy) is none
    })
  })
}

// Whole squares have too much room there, or too little.
test "a heap in a slanting passage is marked outside its toe, within half a metre" {
  set_time_limit(2m)
  (first, second) = each(
    (Span(15, 15, 45, 45), Span(18, 15, 48, 45)),
    (Span(15, 15, 45, 45), Span(21, 15, 51, 45)),
    (Span(10, 19, 50, 39), Span(10, 22, 50, 42)),
  )
  (least, most) =
    earliness(Stockpile(walled([first, second], height: 20.0), cone(32, 31, tons: 130)))
  expect least >= -0.01 and most <= 0.5
}

// Long searches found these.
test "small heaps in tight corners are marked outside their toes, within half a metre" {
  set_time_limit(2m)
  (walls, crest, tons) = each(
    (
      [Span(33, 30, 34, 29), Span(31, 28, 30, 27), Span(34, 26, 29, 33)].list(),
      Span(32, 30, 33, 29),
      1,
    ),
    ([Span(25, 36, 35, 24), Span(30, 32, 30, 36)].list(), Span(29, 32, 35, 24), 1),
    (
      [Span(30, 28, 31, 28), Span(32, 32, 32, 29), Span(30, 31, 28, 28)].list(),
      Span(31, 29, 31, 29),
      5,
    ),
    ([Span(28, 32, 34, 26)].list(), Span(31, 34, 32, 33), 2),
    ([Span(22, 22, 22, 22), Span(22, 30, 36, 22)].list(), Span(35, 23, 22, 22), 1),
  )
  (least, most) =
    earliness(Stockpile(walled(walls, height: 20.0), Cargo { ..cone(0, 0, tons: tons), crest }))
  expect least >= -0.01 and most <= 0.5
}

test "heaps that lean on the two sides of a wall are a metre apart, whatever its angle" {
  (x, y) = each((30, 1), (30, 7), (30, 15), (20, 20), (-9, 25), (1, 25))
  yard = walled([Span(60 - x, 40 - y, 60 + x, 40 + y)], height: 20.0)
  (dx, dy) = if x > y { (0, 3) } else { (3, 0) }
  (a, b) = (footprint(60 - dx, 40 - dy, 300, yard), footprint(60 + dx, 40 + dy, 300, yard))
  expect 90 <= (approach(a, b, 200)?.centimetres() else 200) <= 100
}

test "with a gap of a metre, cargoes can share walls that run along or across the quay" {
  yard = walled([Span(60, 20, 60, 40), Span(60, 40, 60, 60), Span(40, 61, 80, 61)], height: 20.0)
  (a, b) = (footprint(57, 50, 1500, yard), footprint(63, 50, 1500, yard))
  expect approach(a, b, 110)?.centimetres() == 100
  expect approach(a, b, 100) is none
}

test "a ridge that's too thin to cover the squares under it is marked all along" {
  ridge =
    Footprint(Stockpile(Yard {}, Cargo { ..cone(0, 0, tons: 4), crest: Span(50, 40, 150, 41) }))
  expect approach(ridge, footprint(100, 40, 30), 100)?.is_touching() == true
}

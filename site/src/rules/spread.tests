import ./ideal { Ideal, Scene }
import ./samples { walled }

fn runs(yard: Yard, crest: Span, radius: F64) -> List<Run> { Spread(yard, crest, radius).runs() }

fn run_to(found: [Run], x: Int, y: Int) -> F64? {
  found.first_where(run => run.spot == Spot { x, y })?.metres
}

type RoundCrest = Int where 20 <= it <= 40

test "on open ground, each square in range is listed once, at its straight distance" (
  x1: RoundCrest,
  y1: RoundCrest,
  x2: RoundCrest,
  y2: RoundCrest,
) {
  crest = Span(x1, y1, x2, y2)
  found = runs(Yard {}, crest, 6.3)
  var expected = Map<Spot, F64>()
  for x in 10..50 {
    for y in 10..50 {
      point = Point.of(Spot { x, y })
      metres = crest.nearest_to(point).distance_to(point)
      if metres <= 6.3 { expected[Spot { x, y }] = metres }
    }
  }

  expect found.size == expected.size
  expect Map.of(found, run => (run.spot, run.metres)) == expected
}

test "cargo goes round a wall, and not through it" {
  found = runs(walled([Span(34, 27, 34, 33)]), Span(30, 30, 30, 30), 20.0)
  expect run_to(found, 33, 30) == 3.0
  expect run_to(found, 34, 30) is none

  // Two legs of 4.975 m, and 85° of the wall's round end, make 10.69 m. Its flat sides save 2 cm.
  expect (run_to(found, 38, 30) else 0.0).is_near(10.67, 0.01)
}

test "no cargo leaks from a closed bay, whatever the angles of its walls" (
  a: RoundCrest,
  b: RoundCrest,
) {
  bay = walled([Span(a, 15, 45, b), Span(45, b, b, 45), Span(b, 45, 15, a), Span(15, a, a, 15)])
  for run in runs(bay, Span(30, 30, 30, 30), 40.0) {
    expect not bay.walls.any(wall => {
      (from, to) = (Point.of(wall.line.from), Point.of(wall.line.to))
      wall.stands_on(run.spot) or geometry.turn(from, to, Point.of(run.spot)) <= 0.0
    })
  }
}

test "no cargo slips between walls whose squares touch, but it does past an open square" {
  (second, is_sealed) = each(
    (Span(34, 31, 34, 60), true),
    (Span(35, 31, 35, 60), true),
    (Span(35, 0, 35, 60), true),
    (Span(34, 32, 34, 60), false),
  )
  found = runs(walled([Span(34, 0, 34, 30), second]), Span(30, 30, 30, 30), 20.0)
  expect (run_to(found, 38, 30) is none) == is_sealed
}

test "a wall never shortens a run, or has a square listed twice" (
  x1: RoundCrest,
  y1: RoundCrest,
  x2: RoundCrest,
  y2: RoundCrest,
) {
  crest = Span(28, 30, 33, 32)
  found = runs(walled([Span(x1, y1, x2, y2)]), crest, 12.0)
  expect Set.of(found.map(run => run.spot)).size == found.size
  for run in found {
    point = Point.of(run.spot)
    expect run.metres >= crest.nearest_to(point).distance_to(point) - 0.000_001
  }
}

test "nothing spreads from a crest that's on a wall or off the quay" {
  expect runs(walled([Span(20, 30, 40, 30)]), Span(30, 30, 30, 30), 9.0).is_empty()
  expect runs(Yard {}, Span(300, 30, 300, 30), 9.0).is_empty()
}

test "nothing spreads from a crest that runs along inside a wall, or only crosses a crack" {
  expect runs(walled([Span(10, 30, 50, 31)]), Span(12, 30, 48, 31), 9.0).is_empty()
  crack = walled([Span(10, 30, 50, 30), Span(10, 30, 50, 34)])
  expect runs(crack, Span(21, 30, 21, 31), 30.0).is_empty()
}

test "a crest tips between two walls that are about a metre apart" {
  found = runs(walled([Span(22, 24, 33, 25), Span(32, 28, 24, 22)]), Span(24, 37, 32, 22), 9.0)
  expect (run_to(found, 31, 26) else 0.0).is_near(1.0, 0.001)
}

test "a crest that grazes a wall's round end tips nothing there" {
  yard = walled([Span(27, 23, 22, 26), Span(23, 26, 22, 23)])
  crest = Span(24, 27, 22, 26)

  // The crest passes 0.447 m from (23, 26), and comes to its curve 1.118 m from (24, 27).
  tips = Spread(yard, crest, 9.0).tips
  expect tips.size == 1 and tips[0].length().is_near(1.118, 0.001)
}

test "cargo gets to no square sooner than it could by going round the walls" (scene: Scene) {
  set_time_limit(2m)
  (yard, crest) = (scene.yard(), scene.cargo().crest)
  ideal = Ideal(yard, crest)
  for run in runs(yard, crest, 12.0) {
    expect run.metres >= ideal.run_to(Point.of(run.spot)) - 0.25
  }
}

test "cargo gets to every square as soon as it could by going round the walls" (scene: Scene) {
  set_time_limit(2m)
  (yard, crest) = (scene.yard(), scene.cargo().crest)
  ideal = Ideal(yard, crest)
  found = Map.of(runs(yard, crest, 12.0), run => (run.spot, run.metres))
  for x in 10..=50 {
    for y in 10..=50 {
      metres = ideal.run_to(Point.of(Spot { x, y }))
      if metres < 11.99 {
        expect (found.get(Spot { x, y }) else F64.infinity()) <= metres + 0.000_001
      }
    }
  }
}

fn expect_no_wall_met_too_soon(scene: Scene) {
  (yard, crest) = (scene.yard(), scene.cargo().crest)
  (spread, ideal) = (Spread(yard, crest, 12.0), Ideal(yard, crest))
  for wall in yard.walls {
    contact = spread.first_contact(wall) else continue

    // Only a sliver of the wall may show, which the model could miss at any one distance.
    expect [0.011, 0.06].any(off => contact.metres >= ideal.run_to_face(wall, yard, off) - 0.25)
  }
}

test "cargo comes to no wall sooner than it could by going round the others" (scene: Scene) {
  set_time_limit(2m)
  expect_no_wall_met_too_soon(scene)
}

test "cargo comes to no wall too soon where a joint only just shows at the tip of a wedge" {
  more = (some((31, 37, 23, 22)), some((38, 34, 30, 38)))
  expect_no_wall_met_too_soon(Scene {
    wall: (31, 38, 23, 32),
    more,
    line: (27, 25, 23, 32),
    tipping: :ridge,
  })
}

type Across = Int where 60 <= it <= 340

test "no cargo gets behind a wall that shuts off the quay, whatever its angle" (
  ends: (Across, Across),
  offsets: (RoundCrest, RoundCrest),
) {
  wall = Span(ends.0, 0, ends.1, 200)
  yard = Yard { ..walled([wall]), length: 400, width: 200 }

  // The crest ends on the wall, or just short of it.
  middle = Spot { x: (ends.0 + ends.1) / 2, y: 100 }
  crest = Span { from: Spot { x: middle.x - offsets.0, y: 100 }, to: middle }
  found = runs(yard, crest, F64(offsets.1))
  expect not found.is_empty()
  for run in found {
    expect (ends.1 - ends.0) * run.spot.y - 200 * (run.spot.x - ends.0) > 0
  }
}

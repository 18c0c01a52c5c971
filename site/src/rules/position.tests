import math { pi }
import ./geometry { Span }
import ./height { Height }
import ./ideal { Ideal, Line, Near, Scene }
import ./samples { Weak, cone, is_just_under, is_within_percent, walled, walls_along }
import ./wall { Wall }
import ./yard { Apron, LoadLimit, Patch }

test "an open cone holds what the formula for a cone says, up to the stacker's height" {
  position = Position(Yard {}, Cargo { ..cone(100, 40), density: 1200, slope: 32.0 })
  radius = 14.0 / 32.0.to_radians().tan()
  expect is_just_under(position.capacity(), pi * radius * radius * 14.0 / 3.0 * 1.2, 0.1)
  expect position.pinch?.limit == some(:stacker)
}

test "a ridge holds a prism and a cone, whichever way it lies" {
  crest = each(Span(60, 40, 110, 40), Span(60, 24, 100, 54))
  position = Position(Yard {}, Cargo { ..cone(0, 0), crest })
  expect is_just_under(position.capacity(), 50.0 * 196.0 + pi * 2744.0 / 3.0, 0.1)
}

test "dense cargo stops when the ground under its peak is at the limit" {
  position = Position(Yard {}, Cargo { ..cone(100, 40), density: 2500 })
  expect position.highest_peak == 8000
  expect position.pinch
    == Pinch { spot: Spot { x: 100, y: 40 }, depth: 8000, limit: :ground(20_000_000) }
}

test "weak ground under a heap's side limits it too" {
  yard = Yard { patches: [Patch { id: 1, diagonal: Span(106, 0, 120, 70), limit: 3.0 }] }
  position = Position(yard, cone(100, 40))
  expect position.highest_peak == 5500 + 3000 and position.pinch?.spot == Spot { x: 106, y: 40 }
}

test "a cone against a long wall is half a cone, as high as the wall" {
  yard = Yard { walls: [Wall { id: 7, line: Span(101, 10, 101, 69), height: 10.0 }] }
  position = Position(yard, cone(100, 40))
  expect position.highest_peak == 10_000 and position.pinch?.limit == some(:wall(7, 10.0))

  // The peak is half a metre from the wall's face, which adds a slice of 100 m² to the half cone.
  expect is_within_percent(position.capacity(), pi * 1000.0 / 6.0 + 50.0, 0.3)
}

test "a wall along the edge lets a heap hold more" {
  open = Position(Yard {}, cone(100, 62))
  expect open.highest_peak == 8000 and open.pinch?.limit == some(:edge)
  yard = walled([Span(70, 69, 130, 69)], height: 5.0)
  expect Position(yard, cone(100, 62)).highest_peak == 6000 + 5000
}

test "a heap that runs along a slanting wall stops where that wall's face meets the apron" {
  yard = walled([Span(79, 10, 141, 6)], height: 30.0)

  // The face is 0.1 mm onto the apron at x = 117.768, and the nearest open square is at x = 118.
  position = Position(yard, cone(110, 9))
  expect position.highest_peak == 7832 and position.pinch?.limit == some(:apron)
}

// Cargo runs 10.11 m to the wall's end, and 0.77 m round it. The next square is 0.35 m further.
test "a heap stops where it comes round the end of a wall, on each side of the storage ground" {
  (line, x, y, limit) = each(
    (Span(0, 10, 0, 40), 2, 30, Limit.edge),
    (Span(200, 10, 200, 40), 198, 30, Limit.edge),
    (Span(70, 70, 100, 70), 90, 68, Limit.edge),
    (Span(70, 8, 100, 8), 90, 10, Limit.apron),
  )
  position = Position(walled([line], height: 30.0), cone(x, y))
  expect position.highest_peak == 10_877 and position.pinch?.limit == some(limit)
}

test "there's no room on a wall, on the apron or off the quay" {
  yard = walled([Span(90, 40, 110, 40)], height: 5.0)
  expect Position(yard, each(cone(100, 40), cone(50, 4), cone(300, 40))).capacity() == 0
}

type Low = Height where it <= 6.0

test "a limit that the full heap doesn't reach makes no difference to what it holds" (
  scene: Scene,
  height: Low,
) {
  set_time_limit(2m)
  yard = scene.yard(height: height)
  position = Position(yard, scene.cargo())
  peak = position.highest_peak
  reached = position.squares.filter(square => square.drop <= peak)

  // The cargo is a ton to the cubic metre, so these are just over its depth and its load.
  tenths = max(5, peak / 100 + 1)
  var others = [Yard { ..yard, load_limit: LoadLimit.units(tenths) }].list()
  if tenths <= 140 {
    others.push(Yard { ..yard, stacker_height: Height.units(tenths) })
    others.push(Yard { ..yard, stacker_height: 30.0 })
  }

  for i, wall in yard.walls {
    Span { from, to } = wall.line
    more = Span(to.x, to.y, 2 * to.x - from.x, 2 * to.y - from.y)
    is_clear = reached.all(square => not more.is_within(square.spot, 4.0))

    // A wall's end may be joined to another wall, under a part of the crest that then tips nothing.
    if peak > 0 and is_clear and not scene.cargo().crest.is_within(to, 3.0) {
      var longer = copy yard
      longer.walls[i].line.to = more.to
      others.push(longer)
    }
  }

  for other in others {
    expect Position(other, scene.cargo()).capacity() == position.capacity()
  }
}

// Both ends of this crest are on walls, and it passes half a metre from the only square between.
const between_squares = Cargo { ..cone(0, 0), crest: Span(100, 40, 102, 41) }

const passage = walled([Span(100, 10, 100, 69), Span(102, 10, 102, 69)], height: 30.0)

test "a crest that's over no square's middle is still under the stacker and the load limit" {
  (yard, limit) = each(
    (Yard { ..passage, stacker_height: 5.0 }, Limit.stacker),
    (Yard { ..passage, load_limit: 5.0 }, Limit.ground(5_000_000)),
  )
  position = Position(yard, between_squares)
  expect position.squares[0].drop == 447
  expect position.highest_peak == 5000 and position.pinch?.limit == some(limit)
}

test "a crest that passes over any part of a patch is no heavier than the patch bears" {
  // At x = 104.5 to 105.5, the crest runs from y = 40.45 to 40.55, which is 0.945 m from the
  // nearest corner of the next patch each way.
  (y, peak) = each((39, 3000 + 945), (40, 3000), (41, 3000), (42, 3000 + 945))
  yard = Yard { patches: [Patch { id: 1, diagonal: Span(105, y, 105, y), limit: 3.0 }] }
  position = Position(yard, Cargo { ..cone(0, 0), crest: Span(100, 40, 110, 41) })
  expect position.highest_peak == peak
  expect position.pinch
    == Pinch { spot: Spot { x: 105, y }, depth: 3000, limit: :ground(3_000_000) }
}

test "no ground under a crest is overloaded, among any walls and a patch" (
  scene: Scene,
  corners: Line,
) {
  (x1, y1, x2, y2) = corners
  patch = Patch { id: 1, diagonal: Span(x1, y1, x2, y2), limit: 2.0 }
  yard = Yard { ..scene.yard(), load_limit: 4.0, patches: [patch] }
  peak = Position(yard, scene.cargo()).highest_peak
  for point in Ideal(yard, scene.cargo().crest).crest() {
    is_on_patch = F64(min(x1, x2)) - 0.499 < point.x < F64(max(x1, x2)) + 0.499
      and F64(min(y1, y2)) - 0.499 < point.y < F64(max(y1, y2)) + 0.499
    expect peak <= if is_on_patch { 2000 } else { 4000 }
  }
}

// How far cargo runs to get this many metres inside the patch's edge, as that's drawn.
fn run_into(patch: Patch, ideal: Ideal, metres: F64) -> F64 {
  (area, out) = (patch.diagonal.bounds(), 0.5 - metres)
  low = Point { x: F64(area.left) - out, y: F64(area.top) - out }
  ideal.run_onto(low, Point { x: F64(area.right) + out, y: F64(area.bottom) + out })
}

test "a full heap overloads no part of a patch, and stops for it only when it has to" (
  scene: Scene,
  corners: Line,
  limit: Weak,
) {
  set_time_limit(2m)
  patch = Patch { id: 1, diagonal: Span(corners.0, corners.1, corners.2, corners.3), limit }
  yard = Yard { ..scene.yard(), patches: [patch] }
  (position, ideal) = (Position(yard, scene.cargo()), Ideal(yard, scene.cargo().crest))

  // At 45° and a ton to the cubic metre, this is the shortest run that would be safe.
  safe = F64(position.highest_peak) / 1000.0 - F64(limit.units) / 10.0
  expect run_into(patch, ideal, 0.001) >= safe - 0.001

  // The planner's walls have flat sides at their ends, up to 4 cm inside the model's.
  if position.highest_peak < Position(scene.yard(), scene.cargo()).highest_peak {
    expect [0.001, -0.06].any(inside => run_into(patch, ideal, inside) <= safe + 0.25)
  }
}

type Wide = Apron where it >= 20

test "no part of a full heap is on the apron or over an edge, among any walls" (
  scene: Scene,
  apron: Wide,
) {
  set_time_limit(2m)
  yard = Yard { ..scene.yard(), length: 40, width: 38, apron }
  (position, ideal) = (Position(yard, scene.cargo()), Ideal(yard, scene.cargo().crest))
  for (left, top, right, bottom) in [
    (15.0, 15.0, 45.0, F64(apron) - 0.001),
    (15.0, 38.001, 45.0, 45.0),
    (40.001, 15.0, 45.0, 45.0),
  ] {
    run = ideal.run_onto(Point { x: left, y: top }, Point { x: right, y: bottom })
    expect run >= F64(position.highest_peak) / 1000.0 - 0.001
  }
}

test "a wall whose face is on a patch's edge keeps the heap off it, as far as the wall's end" {
  road = Patch { id: 1, diagonal: Span(105, 0, 110, 70), limit: 0.0 }
  (end, peak) = each((69, 4000 + 9000), (44, 6021))
  wall = Wall { id: 1, line: Span(105, 10, 105, end), height: 9.0 }
  expect Position(Yard { walls: [wall], patches: [road] }, cone(100, 40)).highest_peak == peak
}

test "a ridge that meets a wall between two squares is no higher than the wall" {
  yard = Yard { walls: [Wall { id: 7, line: Span(100, 10, 100, 69), height: 4.0 }] }

  // It comes to the face at y = 40.53, and is 0.43 m from the nearest square that's beside it.
  position = Position(yard, Cargo { ..cone(0, 0), crest: Span(90, 39, 121, 44) })
  expect position.highest_peak == 4000 and position.pinch?.limit == some(:wall(7, 4.0))
}

test "a ridge is no higher than a wall's round end that it grazes" {
  yard = Yard { walls: [Wall { id: 7, line: Span(100, 10, 100, 40), height: 4.0 }] }
  expect Position(yard, Cargo { ..cone(0, 0), crest: Span(90, 40, 112, 41) }).highest_peak == 4000
}

test "the joint between two walls is as low as the lower one" {
  low = Wall { id: 1, line: Span(100, 10, 100, 40), height: 2.0 }
  tall = Wall { id: 2, line: Span(101, 41, 101, 69), height: 9.0 }

  // It ends against the joint, at (100.15, 40.86).
  crest = Span(95, 46, 101, 40)
  expect Position(Yard { walls: [low, tall] }, Cargo { ..cone(0, 0), crest }).highest_peak == 2000
}

test "a low wall that ends against the back of a tall one doesn't limit a heap in front" {
  tall = Wall { id: 1, line: Span(100, 10, 100, 69), height: 9.0 }
  low = Wall { id: 2, line: Span(101, 40, 120, 40), height: 2.0 }
  expect Position(Yard { walls: [tall, low] }, cone(99, 40)).highest_peak == 9000
}

// The last two have a joint that runs along inside the tall wall, from its end to the divider.
test "a low wall that's buried in a tall one, or whose joint is, doesn't limit a heap" {
  (lines, low) = each(
    ([Span(20, 40, 180, 40)].list(), Span(90, 40, 110, 40)),
    ([Span(20, 40, 180, 40)].list(), Span(20, 40, 180, 40)),
    ([Span(20, 40, 180, 40)].list(), Span(60, 40, 190, 40)),
    ([Span(20, 40, 100, 40), Span(100, 40, 180, 40)].list(), Span(101, 40, 101, 69)),
    ([Span(20, 40, 100, 40), Span(101, 40, 180, 40)].list(), Span(100, 40, 100, 69)),
  )
  talls = walls_along(lines, 8.0)
  walls = [Wall { id: 9, line: low, height: 2.0 }].list() + talls
  expect Position(Yard { walls }, cone(100, 37)).highest_peak == 2000 + 8000
}

test "a low wall that goes on from the end of a tall one limits the squares beside that end" {
  tall = Wall { id: 1, line: Span(20, 40, 100, 40), height: 8.0 }
  low = Wall { id: 2, line: Span(100, 40, 180, 40), height: 2.0 }
  expect Position(Yard { walls: [tall, low] }, cone(96, 35)).pinch
    == Pinch { spot: Spot { x: 99, y: 39 }, depth: 2000, limit: :wall(2, 2.0) }
}

type EndRow = Int where 5 <= it <= 55
type Back = Int where 0 <= it <= 2

// A wall that begins on or just behind a line of tall ones, and ends further behind.
data Divider { xs: (Near, Near), back: (Back, Back), height: Height }

// The first row that's on or behind all of these lines, at this place along the quay.
fn row_behind(lines: [Span], x: Int) -> Int {
  rows = lines.map(line => {
    Span { from, to } = line
    from.y + ((to.y - from.y) * (x - from.x)).ceil_div(to.x - from.x)
  })

  rows.max() else panic("there's a line")
}

test "no wall that's shut off behind tall ones makes a difference, however high it is" (
  sides: (EndRow, EndRow),
  is_bent: Bool,
  dividers: (Divider, Divider?),
  crest: (Near, Near, Back, Back),
) {
  set_time_limit(2m)
  lines: List<Span> = if is_bent {
    [Span(0, sides.0, 30, 30), Span(30, 30, 60, sides.1)]
  } else {
    [Span(0, sides.0, 60, 60 - sides.0)]
  }

  talls = walls_along(lines, 6.0)
  hidden = [some(dividers.0), dividers.1].filter_map(it => it).map(divider => {
    (x1, x2) = divider.xs
    (y1, y2) = (row_behind(lines, x1), row_behind(lines, x2))
    line = Span(x1, y1 + divider.back.0 / 2, x2, y2 + 1 + 4 * divider.back.1)
    Wall { id: 9, line, height: divider.height }
  })

  in_front = [(crest.0, crest.2), (crest.1, crest.3)].map(((x, rows)) => {
    Spot { x, y: (lines.map(line => row_behind([line], x)).min() else 0) - 1 - 2 * rows }
  })

  cargo = Cargo { ..cone(0, 0), crest: Span { from: in_front[0], to: in_front[1] } }
  yard = Yard { length: 60, width: 60, apron: 0, walls: hidden + talls }
  position = Position(yard, cargo)
  for height in [Height.units(5), Height.units(60), Height.units(300)] {
    other = Position(Yard { ..yard, walls: hidden.map(it => Wall { ..it, height }) + talls }, cargo)
    expect (other.capacity(), other.pinch) == (position.capacity(), position.pinch)
  }

  // Round a bend, a divider's end can lengthen the way by a centimetre or two.
  if not is_bent {
    expect position.capacity() == Position(Yard { ..yard, walls: talls }, cargo).capacity()
  }
}

test "a heap stops for a wall only where it gets to that wall, near its top" (
  scene: Scene,
  heights: (Low, Low, Low),
) {
  set_time_limit(2m)
  position = Position(scene.with_heights(heights), scene.cargo())
  some(:wall(id, height)) = position.pinch?.limit else return
  (yard, ideal) = (scene.yard(), Ideal(scene.yard(), scene.cargo().crest))

  // At 45°, this is how far cargo runs to come down to the wall's top. A square that's a diagonal
  // step from the wall is kept under it too, and a way round a wall's end is a little short.
  run = F64(position.highest_peak) / 1000.0 - F64(height.units) / 10.0
  expect [0.011, 0.06].any(
    off => ideal.run_to_face(yard.walls[id - 1], yard, off) <= run + 1.45 + 0.25
  )
}

// The most that a full heap stands above any wall's face, in millimetres, at 45°.
fn overtopping(scene: Scene, heights: (Low, Low, Low)) -> F64 {
  yard = scene.with_heights(heights)
  peak = F64(Position(yard, scene.cargo()).highest_peak)
  ideal = Ideal(yard, scene.cargo().crest)
  excesses = yard.walls.map(wall => {
    peak - 1000.0 * ideal.run_to_face(wall, yard, off: 0.001) - 100.0 * F64(wall.height.units)
  })

  excesses.max() else panic("a scene has a wall")
}

test "a full heap is above no wall anywhere on its face" (scene: Scene, heights: (Low, Low, Low)) {
  set_time_limit(2m)

  // Depths are whole millimetres.
  expect overtopping(scene, heights) <= 1.0
}

test "a crest that tips only in the very tip of a wedge is above neither wall" {
  more: (Line?, Line?) = (none, some((32, 28, 28, 32)))
  scene = Scene { wall: (28, 31, 29, 28), more, line: (29, 31, 28, 30), tipping: :ridge }
  expect overtopping(scene, (0.5, 0.5, 0.5)) <= 1.0
}

// A square in a tight corner counts whole or not at all, which is up to 4 t here.
test "among walls of 4 m, a capacity is within 10 t and 5% of what the slow model holds" (
  scene: Scene,
) {
  set_time_limit(2m)
  yard = scene.yard(height: 4.0)
  position = Position(yard, scene.cargo())
  volume = Ideal(yard, scene.cargo().crest).volume_at(F64(position.highest_peak) / 1000.0)
  expect F64(position.capacity()).is_near(volume, 10.0 + 0.05 * volume)
}

// The walls' faces are 1.83 m apart. A slice is 6.48 m² and the crest is 84.85 m long, and the two
// ends add 28 m³.
test "a ridge between walls at 45° holds what there's room for between their faces" {
  walls = walls_along([Span(20, 20, 160, 160), Span(24, 20, 164, 160)], 4.0)
  ridge = Cargo { ..cone(0, 0), crest: Span(62, 60, 122, 120) }
  position = Position(Yard { width: 200, walls }, ridge)
  expect position.highest_peak == 4000 and is_just_under(position.capacity(), 577.4, 3.0)
}

// The cubic metres of a ridge at 45°, whose crest is parallel to two faces that are this far off.
fn volume_between(faces: (F64, F64), length: F64, peak: F64) -> F64 {
  slice_width = (faces.0 + faces.1) / 200.0
  var volume = 0.0
  for slice in 0..200 {
    aside = (F64(slice) + 0.5) * slice_width - faces.0
    ends =
      List.filled_by(300, i => max(0.0, peak - aside.hypot((F64(i) + 0.5) / 20.0))).sum() / 10.0
    volume += (max(0.0, peak - aside.abs()) * length + ends) * slice_width
  }

  volume
}

type Stride = Int where 1 <= it <= 12
type Slant = Int where -12 <= it <= 12
type Rows = Int where 1 <= it <= 8

// At 45°, a capacity is over the formula's by at most 0.2 m³ for each metre of crest, and under it
// by at most 0.5 m³.
test "a long ridge between walls at any angle holds what fits there, and that tops neither wall" (
  along: Stride,
  across: Slant,
  rows: (Rows, Rows),
  height: Low,
) {
  set_time_limit(2m)

  // The walls go on for half the crest's length past each of its ends.
  steps = 24 / max(along, across.abs())
  (dx, dy) = (steps * along, steps * across)
  crest = Span(100 - dx, 100 - dy, 100 + dx, 100 + dy)
  walls = [-rows.0, rows.1].map(row => {
    (x, y) = if along > across.abs() { (100, 100 + row) } else { (100 + row, 100) }
    Wall { id: row, line: Span(x - 2 * dx, y - 2 * dy, x + 2 * dx, y + 2 * dy), height }
  })

  position = Position(Yard { width: 200, walls }, Cargo { ..cone(0, 0), crest })
  (tons, length) = (F64(position.capacity()), crest.length())
  row_metres = F64(max(along, across.abs())) / F64(along).hypot(F64(across))
  faces = (F64(rows.0) * row_metres - 0.5, F64(rows.1) * row_metres - 0.5)
  expect tons <= volume_between(faces, length, F64(height.units) / 10.0 + min(faces.0, faces.1))

  // The squares fit exactly between walls that run along or across the quay.
  volume = volume_between(faces, length, F64(position.highest_peak) / 1000.0)
  expect tons <= volume + if across == 0 { 0.0 } else { 0.2 * length }

  // A crack that's under a metre wide has rows with no square's middle, which count for nothing.
  expect tons >= volume - 0.5 * length or faces.0 + faces.1 < 1.0
}

test "a low ridge that leans on a wall along the quay holds no more than fits" (
  rows: Rows,
  height: Low,
  limit: Weak,
) {
  wall = Wall { id: 1, line: Span(20, 40 - rows, 180, 40 - rows), height }
  ridge = Cargo { ..cone(0, 0), crest: Span(50, 40, 150, 40) }
  position = Position(Yard { load_limit: limit, walls: [wall] }, ridge)
  volume = volume_between((F64(rows) - 0.5, 4.5), 100.0, F64(position.highest_peak) / 1000.0)
  expect volume - 12.0 <= F64(position.capacity()) <= volume
}

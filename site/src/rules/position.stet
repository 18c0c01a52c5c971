// The shape that a cargo would take at one place on the quay, and the most that it could hold
// there.
import ./cargo { Cargo, Gradient }
import ./geometry { Point, Segment, Span, Spot }
import ./height { millimetres }
import ./limits { allows, is_no_heavier, is_no_higher, is_on_wall }
import ./probe { Strip }
import ./spread { Spread }
import ./wall { Wall }
import ./yard {
  Ceiling, Density, FloorArea, Limit, LoadLimit, Margin, Patch, Yard, ceiling_beside,
  centigrams_per_ton, grams,
}

type Drop = Int where it >= 0

// A quarter's drop and a limit's are each rounded to the nearest millimetre. Weighing a heap as if
// it were this many lower covers both.
const rounding = 2

// A heap of any size has the same shape: at this square's middle, it's `drop` millimetres below its
// peak. Over each quarter of the square, it's on average no further below than `quarters` says.
pub data Square {
  spot: Spot,
  drop: Drop,
  quarters: (Drop, Drop, Drop, Drop),
  floor_area: FloorArea,
}

pub fn Square.depth(self, peak: Int) -> Int { max(0, peak - @drop) }

// The depths of its four quarters, added up.
fn Square.quarter_depths(self, peak: Int) -> Int {
  (a, b, c, d) = @quarters
  max(0, peak - a) + max(0, peak - b) + max(0, peak - c) + max(0, peak - d)
}

// The place where a heap is deepest on a patch, `drop` millimetres below its peak.
pub data Crossing { point: Point, patch: Patch, drop: Drop }

// The place where a heap is highest against a wall's face, `drop` millimetres below its peak.
pub data Lean { point: Point, wall: Wall, drop: Drop }

// The place where a heap would first run onto the apron or over an edge, once it's `drop` high.
pub data Spill { point: Point, margin: Margin, drop: Drop }

// The place where a growing heap first meets a limit.
pub data Pinch { spot: Spot, depth: Int, limit: Limit }

pub type Position {
  pub readonly yard: Yard,
  pub readonly density: Density,
  pub readonly squares: List<Square>,
  pub readonly crossings: List<Crossing>,
  pub readonly leans: List<Lean>,
  pub readonly spills: List<Spill>,
  pub readonly highest_peak: Int,
  // This is none if there's no ground under the crest.
  pub readonly pinch: Pinch?,
  crest: Span,
  gradient: Gradient,
  spread: Spread,
}
  // No square is counted twice, or is off the quay or on a wall.
  claim @squares.all_distinct(square => square.spot)
  claim every square in @squares {
    square.spot.x <= @yard.length
      and square.spot.y <= @yard.width
      and every wall in @yard.walls { not is_on_wall(square.spot, wall) }
  }
  claim @highest_peak >= 0
  claim (@pinch is none) == @squares.is_empty()
  // At its highest, the heap keeps every limit, and one more millimetre would break one.
  claim @is_safe_at(@highest_peak)
  claim @squares.is_empty() or not @is_safe_at(@highest_peak + 1)

pub spec fn Position.is_safe_at(self, peak: Int) -> Bool {
  is_safe(@yard, @density, @squares, @crossings, @leans, @spills, peak)
}

// What it means for a heap to be safe with its peak this high. It can be higher between the
// squares' middles than on them, so its crest, the walls' faces and the edges of the patches and
// of the storage ground are judged too.
spec fn is_safe(
  yard: Yard,
  density: Density,
  squares: [Square],
  crossings: [Crossing],
  leans: [Lean],
  spills: [Spill],
  peak: Int,
) -> Bool {
  (every square in squares { allows(yard, square.spot, peak - square.drop, density) })
    and is_no_higher(peak, yard.stacker_height)
    and is_no_heavier(peak * density, yard.load_limit)
    and (every crossing in crossings {
      is_no_heavier((peak - crossing.drop) * density, crossing.patch.limit)
    })
    and (every lean in leans { is_no_higher(peak - lean.drop, lean.wall.height) })
    and (every spill in spills { peak <= spill.drop })
}

// A place whose ceiling holds the peak down, where the heap is `drop` millimetres below that.
data Bound { point: Point, drop: Drop, ceiling: Ceiling }

fn Bound.peak(self) -> Int { @drop + @ceiling.depth }

pub fn Position.new(yard: Yard, cargo: Cargo) -> Position {
  claim result.yard == yard and result.density == cargo.density
  claim are_squares_of(spread_of(yard, cargo), cargo.crest, cargo.gradient(), result.squares)
  claim are_crossings_of(spread_of(yard, cargo), cargo.gradient(), result.crossings)
  claim are_leans_of(spread_of(yard, cargo), cargo.gradient(), result.leans)
  claim are_spills_of(spread_of(yard, cargo), cargo.gradient(), result.spills)
  claim if yard.walls.is_empty() { lie_round_the_crest(yard, cargo, result.squares) }

  // With no walls, a crest that's on the quay always has ground under it.
  spec start = cargo.crest.from
  claim if yard.walls.is_empty() and start.x <= yard.length and start.y <= yard.width {
    any square in result.squares {
      square.spot == start and square.drop == 0 and square.floor_area == 100
    }
  }

  prove fall(cargo.crest.distance_to(start), cargo.gradient()) == 0
  (density, gradient, spread) = (cargo.density, cargo.gradient(), spread_of(yard, cargo))
  squares = squares_of(spread, cargo.crest, gradient)
  (crossings, leans) = (crossings_of(spread, gradient), leans_of(spread, gradient))
  spills = spills_of(spread, gradient)
  first = first_bound(yard, density, squares, crossings, leans, spills)
  Position {
    yard,
    density,
    squares,
    crossings,
    leans,
    spills,
    highest_peak: first?.peak() else 0,
    pinch: if first is some(bound) { pinch_at(bound, squares) } else { none },
    crest: cargo.crest,
    gradient,
    spread,
  }
}

// No part of this square is nearer the peak than this, since none is 0.71 m from its middle.
pub fn Position.least_drop(self, spot: Spot) -> Int {
  claim result >= 0

  fall(@crest.distance_to(spot) - 0.71, @gradient)
}

// How far the heap is below its peak where it's deepest on a strip, if cargo can get there.
pub fn Position.drop_at(self, strip: Strip) -> Int? {
  claim if result is some(drop) { drop >= @least_drop(strip.edge.spot) }

  contact = try @spread.first_onto(strip.rectangle())
  max(@least_drop(strip.edge.spot), fall(contact.metres, @gradient))
}

// They're just the squares that cargo runs to, and each is lower by its run times the gradient.
spec fn are_squares_of(spread: Spread, crest: Span, gradient: F64, squares: [Square]) -> Bool {
  (every square in squares {
    spread.run_to(square.spot) is some(metres)
      and square.drop == fall(metres, gradient)
      and square.quarters == quarters_of(square.spot, metres, crest, gradient)
      and square.floor_area == spread.yard.floor_area(square.spot)
  })
    and every spot: Spot {
      if spread.run_to(spot) is not none {
        any square in squares { square.spot == spot }
      }
    }
}

// On a quay with no walls, the heap is a cone or a ridge. It has every square that the tallest heap
// could cover.
spec fn lie_round_the_crest(yard: Yard, cargo: Cargo, squares: [Square]) -> Bool {
  (every square in squares {
    square.drop == fall(cargo.crest.distance_to(square.spot), cargo.gradient())
      and square.floor_area == 100
  })
    and every spot: Spot {
      drop = fall(cargo.crest.distance_to(spot), cargo.gradient())
      if spot.x <= yard.length
          and spot.y <= yard.width
          and is_no_higher(drop, yard.stacker_height) {
        any square in squares { square.spot == spot }
      }
    }
}

fn squares_of(spread: Spread, crest: Span, gradient: F64) -> List<Square> {
  claim are_squares_of(spread, crest, gradient, result)
  claim result.all_distinct(square => square.spot)

  spread.runs().map(run => Square {
    spot: run.spot,
    drop: fall(run.metres, gradient),
    quarters: quarters_of(run.spot, run.metres, crest, gradient),
    floor_area: spread.yard.floor_area(run.spot),
  })
}

// A cone or a ridge never sags between two points, so the average of a quarter's four corners is
// never above its real surface. Any way round a wall adds the same to all of a square's corners.
fn quarters_of(spot: Spot, run: F64, crest: Span, gradient: F64) -> (Drop, Drop, Drop, Drop) {
  (line, x, y) = (Segment.of(crest), F64(spot.x), F64(spot.y))
  (top_left, top, top_right) = distances_along(line, x, y - 0.5)
  (left, middle, right) = distances_along(line, x, y)
  (bottom_left, bottom, bottom_right) = distances_along(line, x, y + 0.5)
  detour = run - middle
  (
    fall(detour + (top_left + top + left + middle) / 4.0, gradient) + rounding,
    fall(detour + (top_right + top + right + middle) / 4.0, gradient) + rounding,
    fall(detour + (bottom_left + bottom + left + middle) / 4.0, gradient) + rounding,
    fall(detour + (bottom_right + bottom + right + middle) / 4.0, gradient) + rounding,
  )
}

// How far the crest is from a point, and from those half a metre to its left and right.
fn distances_along(crest: Segment, x: F64, y: F64) -> (F64, F64, F64) {
  (
    crest.distance_to(Point { x: x - 0.5, y }),
    crest.distance_to(Point { x, y }),
    crest.distance_to(Point { x: x + 0.5, y }),
  )
}

// They have just the patches that cargo comes onto, where it first does.
spec fn are_crossings_of(spread: Spread, gradient: F64, crossings: [Crossing]) -> Bool {
  (every crossing in crossings {
    spread.yard.patches.has(crossing.patch)
      and spread.first_onto(crossing.patch.rectangle()) is some(contact)
      and crossing.drop == fall(contact.metres, gradient)
  })
    and every patch in spread.yard.patches {
      if spread.first_onto(patch.rectangle()) is not none {
        any crossing in crossings { crossing.patch == patch }
      }
    }
}

fn crossings_of(spread: Spread, gradient: F64) -> List<Crossing> {
  claim are_crossings_of(spread, gradient, result)

  spread.yard.patches.filter_map(patch => {
    contact = try spread.first_onto(patch.rectangle())
    Crossing { point: contact.point, patch, drop: fall(contact.metres, gradient) }
  })
}

// They have just the walls that cargo comes to, where it first does.
spec fn are_leans_of(spread: Spread, gradient: F64, leans: [Lean]) -> Bool {
  (every lean in leans {
    spread.yard.walls.has(lean.wall)
      and spread.first_contact(lean.wall) is some(contact)
      and lean.drop == fall(contact.metres, gradient)
  })
    and every wall in spread.yard.walls {
      if spread.first_contact(wall) is not none {
        any lean in leans { lean.wall == wall }
      }
    }
}

fn leans_of(spread: Spread, gradient: F64) -> List<Lean> {
  claim are_leans_of(spread, gradient, result)

  spread.yard.walls.filter_map(wall => {
    contact = try spread.first_contact(wall)
    Lean { point: contact.point, wall, drop: fall(contact.metres, gradient) }
  })
}

// They have just the margins that cargo comes onto, where it first does.
spec fn are_spills_of(spread: Spread, gradient: F64, spills: [Spill]) -> Bool {
  (every spill in spills {
    (any margin in spread.yard.margins() { identical(spill.margin, margin) })
      and spread.first_onto(spill.margin.rectangle) is some(contact)
      and spill.drop == fall(contact.metres, gradient)
  })
    and every margin in spread.yard.margins() {
      if spread.first_onto(margin.rectangle) is not none {
        any spill in spills { identical(spill.margin, margin) }
      }
    }
}

fn spills_of(spread: Spread, gradient: F64) -> List<Spill> {
  claim are_spills_of(spread, gradient, result)

  spread.yard.margins().filter_map(margin => {
    contact = try spread.first_onto(margin.rectangle)
    Spill { point: contact.point, margin, drop: fall(contact.metres, gradient) }
  })
}

// The bound that a growing heap meets first. If there's a tie, it's a square's.
fn first_bound(
  yard: Yard,
  density: Density,
  squares: [Square],
  crossings: [Crossing],
  leans: [Lean],
  spills: [Spill],
) -> Bound? {
  claim (result is none) == squares.is_empty()
  claim if result is some(bound) {
    bound.peak() >= 0
      and is_safe(yard, density, squares, crossings, leans, spills, bound.peak())
      and not is_safe(yard, density, squares, crossings, leans, spills, bound.peak() + 1)
  }

  tightest = try squares.min_by(square => square.drop + yard.ceiling(square.spot, density).depth)
  on_square = Bound {
    point: Point.of(tightest.spot),
    drop: tightest.drop,
    ceiling: yard.ceiling(tightest.spot, density),
  }

  on_crest = on_ground(Point.of(squares[0].spot), 0, yard.load_limit, yard, density)
  var bounds = [on_square, on_crest].list()
  bounds.append(crossings.map(it => on_ground(it.point, it.drop, it.patch.limit, yard, density)))
  bounds.append(leans.map(it => Bound {
    point: it.point,
    drop: it.drop,
    ceiling: ceiling_beside(it.wall),
  }))

  bounds.append(spills.map(it => Bound {
    point: it.point,
    drop: it.drop,
    ceiling: Ceiling { depth: 0, limit: it.margin.limit },
  }))

  bounds.min_by(bound => bound.peak())
}

fn on_ground(point: Point, drop: Drop, limit: LoadLimit, yard: Yard, density: Density) -> Bound {
  claim result.drop == drop and result.ceiling.depth >= 0
  claim every depth: Int {
    (depth <= result.ceiling.depth)
      == (is_no_higher(depth, yard.stacker_height) and is_no_heavier(depth * density, limit))
  }

  Bound { point, drop, ceiling: yard.ceiling_over(grams(limit), density) }
}

// Covers the tallest heap that the stacker could build, and a little more, so that its toe is
// inside.
fn spread_of(yard: Yard, cargo: Cargo) -> Spread {
  claim result.yard == yard
  claim if yard.walls.is_empty() { result.is_open_round(cargo.crest) }

  // Whatever is beyond the radius would be past the toe of any heap that the stacker could build.
  claim every metres: F64 {
    if result.radius < metres <= 1000.0 {
      not is_no_higher(fall(metres, cargo.gradient()), yard.stacker_height)
    }
  }

  (height, gradient) = (millimetres(yard.stacker_height), cargo.gradient())
  radius = F64(height) / gradient + 3.0
  prove 0.0 <= radius <= 1000.0
  prove every metres: F64 {
    if radius < metres <= 1000.0 { fall(metres, gradient) > height }
  } by {
    falls_further(height, gradient, metres)
  }

  Spread(yard, cargo.crest, radius)
}

proof fn falls_further(height: Int, gradient: Gradient, metres: F64) {
  require 0 <= height <= 30_000, F64(height) / gradient + 3.0 < metres <= 1000.0
  claim fall(metres, gradient) > height

  prove F64(height) + 100.0 <= metres * gradient <= 2e6
}

// How many millimetres a heap's side falls in a run of this many metres.
fn fall(metres: F64, gradient: F64) -> Drop {
  claim if 0.0 <= metres * gradient <= 1e7 { (F64(result) - metres * gradient).abs() <= 0.501 }

  (metres * gradient).round().to_int_clamped(low: 0)
}

// It's shown on the nearest square.
fn pinch_at(bound: Bound, squares: [Square]) -> Pinch? {
  claim (result is none) == squares.is_empty()

  var nearest = try squares.first(), least = F64.infinity()
  for square in squares {
    metres = Point.of(square.spot).distance_to(bound.point)
    if metres < least { (nearest, least) = (square, metres) }
    if least == 0.0 { break }
  }

  Pinch { spot: nearest.spot, depth: bound.ceiling.depth, limit: bound.ceiling.limit }
}

// Whether the heap weighs at least this many tons, both by its squares' quarters, which never make
// too much of a crest, and by their middles, from which it's drawn and marked. A millimetre on a
// hundredth of a square metre is a hundredth of a litre, there are 1,000 litres in a cubic metre,
// and 1,000 kg in a ton.
pub spec fn Position.weighs(self, peak: Int, tons: Int) -> Bool {
  volume_by_quarters(@squares, peak) / 4 * @density >= 100 * 1000 * 1000 * tons
    and volume_by_middles(@squares, peak) * @density >= 100 * 1000 * 1000 * tons
}

// In quarters of a centilitre.
spec fn volume_by_quarters(squares: [Square], peak: Int) -> Int {
  claim result >= 0

  squares.sum(square => {
    (a, b, c, d) = square.quarters
    (max(0, peak - a) + max(0, peak - b) + max(0, peak - c) + max(0, peak - d)) * square.floor_area
  })
}

spec fn volume_by_middles(squares: [Square], peak: Int) -> Int {
  claim result >= 0

  squares.sum(square => max(0, peak - square.drop) * square.floor_area)
}

pub fn Position.centilitres(self, peak: Int) -> Int {
  claim result == min(volume_by_quarters(@squares, peak) / 4, volume_by_middles(@squares, peak))

  var by_quarters = 0, by_middles = 0
  for at, square in @squares {
    invariant by_quarters == volume_by_quarters(@squares[..at], peak)
    invariant by_middles == volume_by_middles(@squares[..at], peak)

    by_quarters += square.quarter_depths(peak) * square.floor_area
    by_middles += square.depth(peak) * square.floor_area
  }

  min(by_quarters / 4, by_middles)
}

fn Position.centigrams(self, peak: Int) -> Int { @centilitres(peak) * @density }

// The most whole tons that fit.
pub fn Position.capacity(self) -> Int {
  claim result >= 0
  claim @weighs(@highest_peak, result) and not @weighs(@highest_peak, result + 1)

  @centigrams(@highest_peak) / centigrams_per_ton
}

pub proof fn more_weighs_more(position: Position, low: Int, high: Int, fewer: Int, tons: Int) {
  require low <= high, fewer <= tons, position.weighs(low, tons)
  claim position.weighs(high, fewer)

  prove volume_by_quarters(position.squares, low) <= volume_by_quarters(position.squares, high)
  prove volume_by_middles(position.squares, low) <= volume_by_middles(position.squares, high)
}

// The lowest peak, up to this one, at which the heap weighs that much.
pub spec fn Position.least_peak(self, tons: Int, high: Int) -> Int {
  require high >= 0
  claim 0 <= result <= high
  claim result == high or @weighs(result, tons)
  claim result == 0 or not @weighs(result - 1, tons)

  if high > 0 and @weighs(high - 1, tons) { @least_peak(tons, high - 1) } else { high }
}

// The peak at which the heap comes to weigh this much.
pub fn Position.peak_for(self, tons: Int) -> Int {
  require 0 <= tons <= @capacity()
  claim 0 <= result <= @highest_peak
  claim @weighs(result, tons)
  claim result == 0 or not @weighs(result - 1, tons)

  wanted = tons * centigrams_per_ton
  var low = 0, high = @highest_peak, guess = @highest_peak, tries = 0
  while low < high {
    peak = if tries < most_guesses { guess.clamp(low, high - 1) } else { (low + high) / 2 }
    weight = @centigrams(peak)
    if weight >= wanted { high = peak } else { low = peak + 1 }
    (guess, tries) = (scaled(peak, weight, wanted), tries + 1)
  }

  high
}

// Guessing usually finds a peak in five or six tries. If it hasn't after this many, halving does.
const most_guesses = 10

// A ridge's weight goes with the square of its height, and a cone's with the cube.
fn scaled(peak: Int, weight: Int, wanted: Int) -> Int {
  (F64(peak) * (F64(wanted) / F64(max(1, weight))).pow(0.4)).to_int_clamped()
}

// A cargo's heap at one place on the quay: how high it can grow there, and which limit stops it.
import ./cargo { Cargo, Gradient }
import ./geometry { Point, Span, Spot }
import ./limits { allows, is_no_heavier, is_no_higher, is_on_wall }
import ./probe { Strip }
import ./shape { Drop, Square, are_squares_of, fall, lie_round_the_crest, spread_of, squares_of }
import ./spread { Spread }
import ./wall { Wall }
import ./yard {
  Ceiling, Density, Limit, LoadLimit, Margin, Patch, Yard, ceiling_beside, centigrams_per_ton,
  grams,
}

part position/peak
part position/weight

// The place where a heap is deepest on a patch, `drop` millimetres below its peak.
pub data Crossing { point: Point, patch: Patch, drop: Drop }

// The place where a heap is highest against a wall's face, `drop` millimetres below its peak.
pub data Lean { point: Point, wall: Wall, drop: Drop }

// The place where a heap would first run onto the apron or over an edge, once it's `drop` high.
pub data Spill { point: Point, margin: Margin, drop: Drop }

// The place where a growing heap first meets a limit.
pub data Pinch { spot: Spot, depth: Int, limit: Limit }

pub type Position {
  pub readonly yard: Yard,
  pub readonly density: Density,
  pub readonly squares: List<Square>,
  pub readonly crossings: List<Crossing>,
  pub readonly leans: List<Lean>,
  pub readonly spills: List<Spill>,
  pub readonly highest_peak: Int,
  // This is none if there's no ground under the crest.
  pub readonly pinch: Pinch?,
  crest: Span,
  gradient: Gradient,
  spread: Spread,
}
  // No square is counted twice, or is off the quay or on a wall.
  claim @squares.all_distinct(square => square.spot)
  claim every square in @squares {
    square.spot.x <= @yard.length
      and square.spot.y <= @yard.width
      and every wall in @yard.walls { not is_on_wall(square.spot, wall) }
  }
  claim @highest_peak >= 0
  claim (@pinch is none) == @squares.is_empty()
  // At its highest, the heap keeps every limit, and one more millimetre would break one.
  claim @is_safe_at(@highest_peak)
  claim @squares.is_empty() or not @is_safe_at(@highest_peak + 1)

pub spec fn Position.is_safe_at(self, peak: Int) -> Bool {
  is_safe(@yard, @density, @squares, @crossings, @leans, @spills, peak)
}

// What it means for a heap to be safe with its peak this high. It can be higher between the
// squares' middles than on them, so its crest, the walls' faces and the edges of the patches and
// of the storage ground are judged too.
spec fn is_safe(
  yard: Yard,
  density: Density,
  squares: [Square],
  crossings: [Crossing],
  leans: [Lean],
  spills: [Spill],
  peak: Int,
) -> Bool {
  (every square in squares { allows(yard, square.spot, peak - square.drop, density) })
    and is_no_higher(peak, yard.stacker_height)
    and is_no_heavier(peak * density, yard.load_limit)
    and (every crossing in crossings {
      is_no_heavier((peak - crossing.drop) * density, crossing.patch.limit)
    })
    and (every lean in leans { is_no_higher(peak - lean.drop, lean.wall.height) })
    and (every spill in spills { peak <= spill.drop })
}

// A place whose ceiling holds the peak down, where the heap is `drop` millimetres below that.
data Bound { point: Point, drop: Drop, ceiling: Ceiling }

fn Bound.peak(self) -> Int { @drop + @ceiling.depth }

pub fn Position.new(yard: Yard, cargo: Cargo) -> Position {
  claim result.yard == yard and result.density == cargo.density
  claim are_squares_of(spread_of(yard, cargo), cargo.crest, cargo.gradient(), result.squares)
  claim are_crossings_of(spread_of(yard, cargo), cargo.gradient(), result.crossings)
  claim are_leans_of(spread_of(yard, cargo), cargo.gradient(), result.leans)
  claim are_spills_of(spread_of(yard, cargo), cargo.gradient(), result.spills)
  claim if yard.walls.is_empty() { lie_round_the_crest(yard, cargo, result.squares) }

  // With no walls, a crest that's on the quay always has ground under it.
  spec start = cargo.crest.from
  claim if yard.walls.is_empty() and start.x <= yard.length and start.y <= yard.width {
    any square in result.squares {
      square.spot == start and square.drop == 0 and square.floor_area == 100
    }
  }

  prove fall(cargo.crest.distance_to(start), cargo.gradient()) == 0
  (density, gradient, spread) = (cargo.density, cargo.gradient(), spread_of(yard, cargo))
  squares = squares_of(spread, cargo.crest, gradient)
  (crossings, leans) = (crossings_of(spread, gradient), leans_of(spread, gradient))
  spills = spills_of(spread, gradient)
  first = first_bound(yard, density, squares, crossings, leans, spills)
  Position {
    yard,
    density,
    squares,
    crossings,
    leans,
    spills,
    highest_peak: first?.peak() else 0,
    pinch: if first is some(bound) { pinch_at(bound, squares) } else { none },
    crest: cargo.crest,
    gradient,
    spread,
  }
}

// No part of this square is nearer the peak than this, since none is 0.71 m from its middle.
pub fn Position.least_drop(self, spot: Spot) -> Int {
  claim result >= 0

  fall(@crest.distance_to(spot) - 0.71, @gradient)
}

// How far the heap is below its peak where it's deepest on a strip, if cargo can get there.
pub fn Position.drop_at(self, strip: Strip) -> Int? {
  claim if result is some(drop) { drop >= @least_drop(strip.edge.spot) }

  contact = try @spread.first_onto(strip.rectangle())
  max(@least_drop(strip.edge.spot), fall(contact.metres, @gradient))
}

// They have just the patches that cargo comes onto, where it first does.
spec fn are_crossings_of(spread: Spread, gradient: F64, crossings: [Crossing]) -> Bool {
  (every crossing in crossings {
    spread.yard.patches.has(crossing.patch)
      and spread.first_onto(crossing.patch.rectangle()) is some(contact)
      and crossing.drop == fall(contact.metres, gradient)
  })
    and every patch in spread.yard.patches {
      if spread.first_onto(patch.rectangle()) is not none {
        any crossing in crossings { crossing.patch == patch }
      }
    }
}

fn crossings_of(spread: Spread, gradient: F64) -> List<Crossing> {
  claim are_crossings_of(spread, gradient, result)

  spread.yard.patches.filter_map(patch => {
    contact = try spread.first_onto(patch.rectangle())
    Crossing { point: contact.point, patch, drop: fall(contact.metres, gradient) }
  })
}

// They have just the walls that cargo comes to, where it first does.
spec fn are_leans_of(spread: Spread, gradient: F64, leans: [Lean]) -> Bool {
  (every lean in leans {
    spread.yard.walls.has(lean.wall)
      and spread.first_contact(lean.wall) is some(contact)
      and lean.drop == fall(contact.metres, gradient)
  })
    and every wall in spread.yard.walls {
      if spread.first_contact(wall) is not none {
        any lean in leans { lean.wall == wall }
      }
    }
}

fn leans_of(spread: Spread, gradient: F64) -> List<Lean> {
  claim are_leans_of(spread, gradient, result)

  spread.yard.walls.filter_map(wall => {
    contact = try spread.first_contact(wall)
    Lean { point: contact.point, wall, drop: fall(contact.metres, gradient) }
  })
}

// They have just the margins that cargo comes onto, where it first does.
spec fn are_spills_of(spread: Spread, gradient: F64, spills: [Spill]) -> Bool {
  (every spill in spills {
    (any margin in spread.yard.margins() { identical(spill.margin, margin) })
      and spread.first_onto(spill.margin.rectangle) is some(contact)
      and spill.drop == fall(contact.metres, gradient)
  })
    and every margin in spread.yard.margins() {
      if spread.first_onto(margin.rectangle) is not none {
        any spill in spills { identical(spill.margin, margin) }
      }
    }
}

fn spills_of(spread: Spread, gradient: F64) -> List<Spill> {
  claim are_spills_of(spread, gradient, result)

  spread.yard.margins().filter_map(margin => {
    contact = try spread.first_onto(margin.rectangle)
    Spill { point: contact.point, margin, drop: fall(contact.metres, gradient) }
  })
}

// The bound that a growing heap meets first. If there's a tie, it's a square's.
fn first_bound(
  yard: Yard,
  density: Density,
  squares: [Square],
  crossings: [Crossing],
  leans: [Lean],
  spills: [Spill],
) -> Bound? {
  claim (result is none) == squares.is_empty()
  claim if result is some(bound) {
    bound.peak() >= 0
      and is_safe(yard, density, squares, crossings, leans, spills, bound.peak())
      and not is_safe(yard, density, squares, crossings, leans, spills, bound.peak() + 1)
  }

  tightest = try squares.min_by(square => square.drop + yard.ceiling(square.spot, density).depth)
  on_square = Bound {
    point: Point.of(tightest.spot),
    drop: tightest.drop,
    ceiling: yard.ceiling(tightest.spot, density),
  }

  on_crest = on_ground(Point.of(squares[0].spot), 0, yard.load_limit, yard, density)
  var bounds = [on_square, on_crest].list()
  bounds.append(crossings.map(it => on_ground(it.point, it.drop, it.patch.limit, yard, density)))
  bounds.append(leans.map(it => Bound {
    point: it.point,
    drop: it.drop,
    ceiling: ceiling_beside(it.wall),
  }))

  bounds.append(spills.map(it => Bound {
    point: it.point,
    drop: it.drop,
    ceiling: Ceiling { depth: 0, limit: it.margin.limit },
  }))

  bounds.min_by(bound => bound.peak())
}

fn on_ground(point: Point, drop: Drop, limit: LoadLimit, yard: Yard, density: Density) -> Bound {
  claim result.drop == drop and result.ceiling.depth >= 0
  claim every depth: Int {
    (depth <= result.ceiling.depth)
      == (is_no_higher(depth, yard.stacker_height) and is_no_heavier(depth * density, limit))
  }

  Bound { point, drop, ceiling: yard.ceiling_over(grams(limit), density) }
}

// It's shown on the nearest square.
fn pinch_at(bound: Bound, squares: [Square]) -> Pinch? {
  claim (result is none) == squares.is_empty()

  var nearest = try squares.first(), least = F64.infinity()
  for square in squares {
    metres = Point.of(square.spot).distance_to(bound.point)
    if metres < least { (nearest, least) = (square, metres) }
    if least == 0.0 { break }
  }

  Pinch { spot: nearest.spot, depth: bound.ceiling.depth, limit: bound.ceiling.limit }
}

// The ground that a heap covers, as marks, and how near two heaps come.
import ./geometry { Area, Point, Spot }
import ./grid { Grid }
import ./spread { Spread }
import ./stockpile { Column, Stockpile }

part proofs/footprint

// The toe is marked about once a metre, and curves out a little between the marks. Setting them
// this many centimetres further out makes any error a warning too many.
const allowance = 20

// A heap that runs fewer metres than this can bulge out between the squares' middles.
const least_reach_for_squares = 2.5

// A heap that covers fewer squares than this may have much less room than they give it.
const fewest_squares_to_measure = 30

// The marks of an exact toe are at most this many metres apart.
const spacing = 0.25

const compass = [(1, 0), (1, 1), (0, 1), (-1, 1), (-1, 0), (-1, -1), (0, -1), (1, -1)]

// A place on the quay, in centimetres.
pub data Mark { x: Int, y: Int }

pub fn Mark.of(spot: Spot) -> Mark { Mark { x: spot.x * 100, y: spot.y * 100 } }

fn Mark.nearest_to(point: Point) -> Mark {
  Mark {
    x: (point.x * 100.0).round().to_int_clamped(),
    y: (point.y * 100.0).round().to_int_clamped(),
  }
}

fn Mark.distance_squared(self, other: Mark) -> Int {
  claim result == apart_squared(self, other) and result >= 0

  (@x - other.x) * (@x - other.x) + (@y - other.y) * (@y - other.y)
}

fn Mark.is_in(self, area: Area) -> Bool {
  area.left <= @x <= area.right and area.top <= @y <= area.bottom
}

// `marks` has the middle of each square that's covered, and then the toe.
pub type Footprint {
  pub readonly marks: List<Mark>,
  pub readonly toe: List<Mark>,
  pub readonly bounds: Area,
}
  claim every mark in @marks { mark.is_in(@bounds) }

pub spec fn Footprint.has_squares_of(self, heap: Stockpile) -> Bool {
  every spot: Spot {
    if heap.covers(spot) { @marks.has(Mark { x: 100 * spot.x, y: 100 * spot.y }) }
  }
}

pub fn Footprint.new(heap: Stockpile) -> Footprint {
  claim result.has_squares_of(heap)
  claim every mark in result.toe { result.marks.has(mark) }
  claim result.marks.is_empty() == (heap.heaped == 0)
  claim if lies_in_the_open(heap) { is_marked_all_round(heap, result.toe) }

  toe = toe_by_squares(heap) else exact_toe(heap)
  marks = heap.columns().map(column => Mark.of(column.spot)) + toe
  Footprint { marks, toe, bounds: bounds_of(marks) }
}

// Only claims call this, and to them it's none if the call wouldn't return.
pub fn with_tons(heap: Stockpile, tons: Int) -> Footprint? { Footprint(heap.holding(tons)) }

// The marks that a heap would have with this many of its tons, which include its squares' middles.
pub spec fn marks_with(heap: Stockpile, tons: Int) -> [Mark] {
  opaque

  claim tons != 0 or result.is_empty()
  claim every square in heap.position.squares {
    if square.drop < heap.peak_with(tons) { result.has(Mark.of(square.spot)) }
  }

  covered = heap.position.squares.filter(square => square.drop < heap.peak_with(tons))
  found = with_tons(heap, tons) else return covered.map(square => Mark.of(square.spot))
  found.marks
}

fn bounds_of(marks: [Mark]) -> Area {
  claim every mark in marks { mark.is_in(result) }

  (xs, ys) = (marks.map(mark => mark.x), marks.map(mark => mark.y))
  Area {
    left: xs.min() else 0,
    top: ys.min() else 0,
    right: xs.max() else 0,
    bottom: ys.max() else 0,
  }
}

// It runs 2.5 m or more, and cargo could go on to all eight neighbors of each square that it
// covers.
spec fn lies_in_the_open(heap: Stockpile) -> Bool {
  heap.reach() >= 2.5 and every square in heap.position.squares {
    if square.drop < heap.peak {
      every dx in -1..=1 {
        every dy in -1..=1 {
          any next in heap.position.squares {
            next.spot.x == square.spot.x + dx and next.spot.y == square.spot.y + dy
          }
        }
      }
    }
  }
}

// There's a mark on the way from each covered square to each bare one that touches it.
spec fn is_marked_all_round(heap: Stockpile, toe: [Mark]) -> Bool {
  every covered in heap.position.squares {
    every bare in heap.position.squares {
      (dx, dy) = (bare.spot.x - covered.spot.x, bare.spot.y - covered.spot.y)
      if covered.drop < heap.peak <= bare.drop and -1 <= dx <= 1 and -1 <= dy <= 1 {
        has_mark(toe, covered.spot, dx, dy, heap.peak - covered.drop, bare.drop - covered.drop)
      }
    }
  }
}

// A step of (dx, dy) takes the heap down by `fall`, so it ends `depth / fall` of the way. The mark
// is past that by 19 to 20 hundredths of the step.
spec fn has_mark(toe: [Mark], spot: Spot, dx: Int, dy: Int, depth: Int, fall: Int) -> Bool {
  require fall > 0

  hundredths = 100 * depth / fall + 20
  any mark in toe {
    mark.x == 100 * spot.x + dx * hundredths and mark.y == 100 * spot.y + dy * hundredths
  }
}

// Marks where the heap ends, between each covered square and each bare one beside it. This is none
// if the squares can't show how far it goes, because it's tiny or it meets a wall.
fn toe_by_squares(heap: Stockpile) -> List<Mark>? {
  claim if lies_in_the_open(heap) { result is not none }
  claim if result is some(toe) { is_marked_all_round(heap, toe) }
  claim if heap.peak == 0 { result is some(toe) and toe.is_empty() }

  if 0.0 < heap.reach() < least_reach_for_squares { return none }
  (surface, columns) = (heap.surface(), heap.columns())
  var toe = List<Mark>()
  for at, column in columns {
    invariant every done in columns[..at] { is_marked(done, surface, compass, toe) }
    invariant at > 0 or toe.is_empty()

    prove if lies_in_the_open(heap) { is_open_round(column.spot, surface) }
    if not mark_round(column, surface, edit toe) { return none }
  }

  prove every dx in -1..=1 {
    every dy in -1..=1 { (dx == 0 and dy == 0) or compass.has((dx, dy)) }
  }

  toe
}

// Returns false if cargo can't go on to one of the square's neighbors.
fn mark_round(column: Column, surface: Grid<Int?>, edit toe: List<Mark>) -> Bool {
  require column.depth > 0
  claim if is_open_round(column.spot, surface) { result }
  claim if result { is_marked(column, surface, compass, toe) }
  claim every mark in old toe { toe.has(mark) }

  middle = Mark.of(column.spot)
  for at, (dx, dy) in compass {
    invariant is_marked(column, surface, compass[..at], toe)

    next = surface.at(column.spot.x + dx, column.spot.y + dy) else return false
    if next > 0 { continue }
    reach = 100 * column.depth / (column.depth - next) + allowance
    toe.push(Mark { x: middle.x + dx * reach, y: middle.y + dy * reach })
  }

  true
}

// Marks the toe without going by squares, and the faces of any walls that the heap leans on.
fn exact_toe(heap: Stockpile) -> List<Mark> {
  radius = real_reach(heap) + F64(allowance) / 100.0
  spread = Spread(heap.position.yard, heap.cargo.crest, radius)
  (spread.toe(spacing) + spread.leaning(spacing)).map(point => Mark.nearest_to(point))
}

// How far the cargo may really run, which is never less than it does on the squares.
fn real_reach(heap: Stockpile) -> F64 {
  is_small = heap.reach() < least_reach_for_squares
    or heap.position.squares.count(square => square.drop < heap.peak) < fewest_squares_to_measure
  if is_small { sampled_reach(heap) } else { heap.reach() }
}

// Measures the ground round the crest without going by squares, and then more widely if that's too
// little for the heap.
fn sampled_reach(heap: Stockpile) -> F64 {
  (yard, crest, gradient) = (heap.position.yard, heap.cargo.crest, heap.cargo.gradient())
  litres = F64(heap.position.centilitres(heap.peak)) / 100.0
  var radius = heap.reach() / 2.0 + 0.25
  for _ in 0..3 {
    radius *= 2.0
    (runs, area) = Spread(yard, crest, radius).sampled(crest)
    var reach = heap.reach()
    while reach <= radius {
      if runs.sum(run => max(0.0, reach - run)) * gradient * area >= litres { return reach }
      reach += 0.02
    }
  }

  radius
}

// The shortest way from one heap to another.
pub data Approach { from: Mark, to: Mark }

// It's rounded down.
pub fn Approach.centimetres(self) -> Int {
  claim result >= 0 and result * result <= apart_squared(@from, @to) < (result + 1) * (result + 1)

  @from.distance_squared(@to).isqrt()
}

// The distance that's shown. It's rounded down too, so that it never reads as if the gap were kept.
pub fn Approach.tenths_of_a_metre(self) -> Int {
  claim 10 * result <= @centimetres() < 10 * result + 10

  @centimetres() / 10
}

// Heaps whose marks are this close have nothing between them that would keep them apart.
pub fn Approach.is_touching(self) -> Bool {
  claim result == (apart_squared(@from, @to) < 50 * 50)

  @centimetres() < 50
}

pub spec fn apart_squared(a: Mark, b: Mark) -> Int {
  (a.x - b.x) * (a.x - b.x) + (a.y - b.y) * (a.y - b.y)
}

pub spec fn come_within(ours: [Mark], theirs: [Mark], centimetres: Int) -> Bool {
  any here in ours {
    any there in theirs { apart_squared(here, there) < centimetres * centimetres }
  }
}

// It goes from a mark of one heap to a mark of the other, and no such way is shorter.
pub spec fn is_shortest(way: Approach, ours: [Mark], theirs: [Mark]) -> Bool {
  ours.has(way.from) and theirs.has(way.to) and every here in ours {
    every there in theirs {
      apart_squared(way.from, way.to) <= apart_squared(here, there)
    }
  }
}

// A search through a heap's sizes asks this many times, and doesn't need the distance.
pub fn are_within(a: Footprint, b: Footprint, centimetres: Int) -> Bool {
  require centimetres > 0
  claim result == come_within(a.marks, b.marks, centimetres)

  have_a_near_pair(a.marks, b.marks, centimetres)
}

// Marks that span no more centimetres than this are compared one by one.
const least_span_to_halve = 400

// Slanting ridges have bounds that overlap, but their halves, and halves of those, soon don't.
fn have_a_near_pair(ours: [Mark], theirs: [Mark], centimetres: Int) -> Bool {
  require centimetres > 0
  claim result == come_within(ours, theirs, centimetres)

  prove every here in ours {
    every there in theirs { near_is_near_each_way(here, there, centimetres) }
  }

  reach = bounds_of(theirs).widened(centimetres)
  near = ours.filter(mark => mark.is_in(reach))
  Area { left, top, right, bottom } = bounds_of(near)
  if max(right - left, bottom - top) <= least_span_to_halve {
    return nearest_pair(near, theirs, centimetres) is not none
  }

  half = if right - left > bottom - top {
    Area { left, top, right: (left + right) / 2, bottom }
  } else {
    Area { left, top, right, bottom: (top + bottom) / 2 }
  }

  have_a_near_pair(theirs, near.filter(mark => mark.is_in(half)), centimetres)
    or have_a_near_pair(theirs, near.filter(mark => not mark.is_in(half)), centimetres)
}

// Where two heaps are nearest, if they come within this distance.
pub fn approach(a: Footprint, b: Footprint, centimetres: Int) -> Approach? {
  require centimetres > 0
  claim (result is not none) == come_within(a.marks, b.marks, centimetres)
  claim if result is some(way) { is_shortest(way, a.marks, b.marks) }

  // The bounds rule nothing out wrongly, since marks that are near are near in x and in y.
  prove every here in a.marks {
    every there in b.marks { near_is_near_each_way(here, there, centimetres) }
  }

  // Only the marks that are near the other heap's bounds need comparing.
  (near_a, near_b) = (a.bounds.widened(centimetres), b.bounds.widened(centimetres))
  ours = a.marks.filter(mark => mark.is_in(near_b))
  theirs = b.marks.filter(mark => mark.is_in(near_a))
  nearest_pair(ours, theirs, centimetres)
}

fn nearest_pair(ours: [Mark], theirs: [Mark], centimetres: Int) -> Approach? {
  claim (result is not none) == come_within(ours, theirs, centimetres)
  claim if result is some(way) { is_shortest(way, ours, theirs) }

  limit_squared = centimetres * centimetres
  var nearest: Approach? = none, least = limit_squared
  for at, here in ours {
    invariant if nearest is none { least == limit_squared } else { least < limit_squared }
    invariant (nearest is not none) == come_within(ours[..at], theirs, centimetres)
    invariant if nearest is some(way) {
      least == apart_squared(way.from, way.to) and is_shortest(way, ours[..at], theirs)
    }

    there = theirs.min_by(mark => here.distance_squared(mark)) else return none
    if here.distance_squared(there) < least {
      (nearest, least) = (Approach { from: here, to: there }, here.distance_squared(there))
      if least == 0 { return nearest }
    }
  }

  nearest
}

// A slow, plain model of cargo among walls, which has no squares and shares no geometry with the
// planner. A wall is all that's within half a metre of its line.
import math { pi }
import ./cargo { Cargo, Tons }
import ./geometry { Point, Span }
import ./height { Height }
import ./samples { cone, walls_along }
import ./wall { Wall }
import ./yard { Yard }

pub type Near = Int where 22 <= it <= 38
pub type Line = (Near, Near, Near, Near)

// Chance would seldom end a crest on a wall, or make a cone.
pub type Tipping = cone | ridge | to_wall | to_walls_end

// Up to three walls and a crest, which are crowded together in the middle of a quay.
pub data Scene { wall: Line, more: (Line?, Line?), line: Line, tipping: Tipping }

pub fn Scene.yard(self, height: Height = 9.0) -> Yard {
  lines = [some(@wall), @more.0, @more.1].filter_map(line => line).map(span)
  Yard { length: 60, width: 60, apron: 0, walls: walls_along(lines, height) }
}

pub fn Scene.with_heights(self, heights: (Height, Height, Height)) -> Yard {
  var yard = @yard()
  for i, edit wall in yard.walls { wall.height = [heights.0, heights.1, heights.2][i] }
  yard
}

pub fn Scene.cargo(self, tons: Tons = 1047) -> Cargo {
  line = span(@line)
  to = match @tipping {
    :cone => line.from
    :ridge => line.to
    :to_wall => span(@wall).middle()
    :to_walls_end => span(@wall).to
  }

  Cargo { ..cone(0, 0, tons: tons), crest: Span { from: line.from, to } }
}

fn span(line: Line) -> Span { Span(line.0, line.1, line.2, line.3) }

data Rod { a: Point, b: Point }

fn Rod.at(self, share: F64) -> Point {
  Point { x: @a.x + (@b.x - @a.x) * share, y: @a.y + (@b.y - @a.y) * share }
}

fn Rod.foot(self, point: Point) -> Point {
  (x, y) = (@b.x - @a.x, @b.y - @a.y)
  if x == 0.0 and y == 0.0 { return @a }
  @at((((point.x - @a.x) * x + (point.y - @a.y) * y) / (x * x + y * y)).clamp(0.0, 1.0))
}

fn Rod.is_near(self, point: Point) -> Bool { apart(@foot(point), point) <= 0.5 }

fn Rod.straddles(self, other: Rod) -> Bool { @side(other.a) * @side(other.b) < 0.0 }

fn Rod.side(self, point: Point) -> F64 {
  (@b.x - @a.x) * (point.y - @a.y) - (@b.y - @a.y) * (point.x - @a.x)
}

// Points that are this many metres off its two long faces.
fn Rod.flanks(self, off: F64, spacing: F64 = 0.05) -> List<Point> {
  if @a == @b { return [] }
  length = apart(@a, @b)
  (x, y) = ((@a.y - @b.y) / length * (0.5 + off), (@b.x - @a.x) / length * (0.5 + off))
  count = (length / spacing).to_int_clamped() + 1
  cores = List.filled_by(count + 1, i => @at(F64(i) / F64(count)))
  cores.flat_map(core => [
    Point { x: core.x + x, y: core.y + y },
    Point { x: core.x - x, y: core.y - y },
  ])
}

fn ring(middle: Point, radius: F64, count: Int) -> List<Point> {
  List.filled_by(count, i => {
    angle = 2.0 * pi * F64(i) / F64(count)
    Point { x: middle.x + radius * angle.cos(), y: middle.y + radius * angle.sin() }
  })
}

pub fn apart(a: Point, b: Point) -> F64 {
  ((a.x - b.x) * (a.x - b.x) + (a.y - b.y) * (a.y - b.y)).sqrt()
}

// A place that cargo can set out from in a straight line, and how far it has run to get there.
data Source { point: Point, metres: F64 }

pub type Ideal { walls: List<Rod>, sources: List<Source> }

pub fn Ideal.new(yard: Yard, crest: Span) -> Ideal {
  var ideal = Ideal { walls: joined(yard.walls.map(wall => rod(wall.line))), sources: [] }
  ideal.sources = ideal.tipping_points(rod(crest)).map(point => Source { point, metres: 0.0 })

  // Cargo can turn at any of 24 posts round each end of a wall.
  var posts = List<Point>()
  for end in ideal.walls.flat_map(wall => [wall.a, wall.b]) {
    for post in ring(end, 0.505, 24) {
      if ideal.is_open(post) and not posts.has(post) { posts.push(post) }
    }
  }

  var waiting = posts.map(point => Source { point, metres: ideal.run_to(point) })
  loop {
    waiting.sort_by(source => -source.metres)
    next = waiting.pop() else return ideal
    ideal.sources.push(next)
    for edit other in waiting {
      metres = next.metres + apart(next.point, other.point)
      if metres < other.metres and ideal.is_clear(next.point, other.point) { other.metres = metres }
    }
  }
}

fn rod(span: Span) -> Rod { Rod { a: Point.of(span.from), b: Point.of(span.to) } }

// A wall whose last square touches another wall's, if only at a corner, goes on to meet it.
fn joined(walls: List<Rod>) -> List<Rod> {
  walls + walls.flat_map(wall => walls.flat_map(other => wall.joints_to(other)))
}

fn Rod.joints_to(self, other: Rod) -> List<Rod> {
  touching = [@a, @b].filter(end => squares_round(end).any(square => other.is_near(square)))
  touching.map(end => Rod { a: end, b: other.foot(end) }).filter(joint => joint.a != joint.b)
}

// A wall or a joint, and its height in metres.
pub type Solid { rod: Rod, height: F64 }

// A joint is as high as the lower of its two walls.
pub fn solids(yard: Yard) -> List<Solid> {
  walls = yard.walls.map(it => Solid { rod: rod(it.line), height: F64(it.height.units) / 10.0 })
  walls + walls.flat_map(a => walls.flat_map(b => {
    a.rod.joints_to(b.rod).map(joint => Solid { rod: joint, height: min(a.height, b.height) })
  }))
}

// The highest of them whose line is within this many metres of the point.
pub fn height_near(all: [Solid], point: Point, metres: F64) -> F64 {
  all.filter(it => apart(it.rod.foot(point), point) <= metres).map(it => it.height).max() else 0.0
}

fn squares_round(point: Point) -> List<Point> {
  (x, y) = (point.x.round(), point.y.round())
  List.filled_by(9, i => Point { x: x + F64(i % 3 - 1), y: y + F64(i / 3 - 1) })
}

// Points along each stretch of the crest that's over open ground, unless that's just a crack.
fn Ideal.tipping_points(self, crest: Rod) -> List<Point> {
  count = (apart(crest.a, crest.b) * 1000.0).to_int_clamped() + 1
  var found = List<Point>(), stretch = List<Point>()
  for i in 0..=count {
    point = crest.at(F64(i) / F64(count))
    if @is_open(point) { stretch.push(point) }
    if i < count and @is_open(point) { continue }
    if stretch.any(here => @has_square_near(here)) {
      found.extend(stretch.chunks(100).map(chunk => chunk[0]).list())
      found.push(stretch[stretch.size - 1])
    }

    stretch.clear()
  }

  found
}

pub fn Ideal.crest(self) -> List<Point> {
  @sources.filter(source => source.metres == 0.0).map(source => source.point)
}

fn Ideal.has_square_near(self, point: Point) -> Bool {
  squares_round(point).any(square => apart(square, point) <= 1.45 and @is_clear(square, point))
}

pub fn Ideal.is_open(self, point: Point) -> Bool { not @walls.any(wall => wall.is_near(point)) }

fn Ideal.is_clear(self, a: Point, b: Point) -> Bool {
  way = Rod { a, b }
  not @walls.any(wall => {
    (wall.straddles(way) and way.straddles(wall))
      or way.is_near(wall.a)
      or way.is_near(wall.b)
      or wall.is_near(a)
      or wall.is_near(b)
  })
}

// The shortest way from the crest that crosses no wall, or up to 5 cm more. It's infinite if there
// isn't one.
pub fn Ideal.run_to(self, point: Point) -> F64 {
  var least = F64.infinity()
  if not @is_open(point) { return least }
  for source in @sources {
    metres = source.metres + apart(source.point, point)
    if metres < least and @is_clear(source.point, point) { least = metres }
  }

  least
}

// The shortest way from the crest to this many metres off a wall, or off its joint with another.
// Cargo doesn't get to a face that's inside a taller wall or joint, or flush with one.
pub fn Ideal.run_to_face(self, wall: Wall, yard: Yard, off: F64) -> F64 {
  (own, others) = (rod(wall.line), yard.walls.map(other => rod(other.line)))
  joints = others.flat_map(other => own.joints_to(other) + other.joints_to(own))
  taller = solids(yard).filter(solid => solid.height > F64(wall.height.units) / 10.0)
  outline = own.flanks(off) + ring(own.a, 0.5 + off, 64) + ring(own.b, 0.5 + off, 64)

  // A joint may show for just a centimetre, at the tip of a wedge.
  points = own.bare(outline, taller)
    + joints.flat_map(joint => joint.bare(joint.flanks(off, spacing: 0.005), taller))
  points.map(point => @run_to(point)).min() else F64.infinity()
}

// The points that are off a part of its face which none of the others covers.
fn Rod.bare(self, points: [Point], others: [Solid]) -> List<Point> {
  points.filter(point => {
    foot = @foot(point)
    face = Rod { a: foot, b: point }.at(0.5 / apart(foot, point))
    height_near(others, face, 0.500_000_01) == 0.0
  })
}

// The shortest way from the crest onto the ground that's between these two corners.
pub fn Ideal.run_onto(self, low: Point, high: Point) -> F64 {
  if @crest().any(point => low.x <= point.x <= high.x and low.y <= point.y <= high.y) { return 0.0 }
  corners = [low, Point { x: high.x, y: low.y }, high, Point { x: low.x, y: high.y }, low]
  var least = F64.infinity()
  for i in 0..4 {
    side = Rod { a: corners[i], b: corners[i + 1] }
    count = (apart(side.a, side.b) / 0.05).to_int_clamped() + 1
    for step in 0..count { least = min(least, @run_to(side.at(F64(step) / F64(count)))) }
  }

  least
}

// How far a heap of this many cubic metres runs, at 45°. A small one is measured again, closer up.
pub fn Ideal.reach_for(self, cubic_metres: F64) -> F64 {
  rough = @reach_within(30.0, cubic_metres, spacing: 1.0 / 3.0)
  if rough > 3.0 {
    rough
  } else {
    @reach_within(2.0 * rough + 0.5, cubic_metres, spacing: 0.07)
  }
}

fn Ideal.reach_within(self, most: F64, cubic_metres: F64, spacing: F64) -> F64 {
  runs = @runs_within(most, spacing)
  var low = 0.0, high = most
  while high - low > 0.001 {
    reach = (low + high) / 2.0
    if volume_of(runs, reach, spacing) < cubic_metres { low = reach } else { high = reach }
  }

  high
}

// The cubic metres of a heap that runs this far, at 45°.
pub fn Ideal.volume_at(self, reach: F64) -> F64 { volume_of(@runs_within(reach, 0.2), reach, 0.2) }

fn volume_of(runs: [F64], reach: F64, spacing: F64) -> F64 {
  runs.sum(run => max(0.0, reach - run)) * spacing * spacing
}

// The runs to points near the crest that are `spacing` apart, in rows that are askew to any wall.
fn Ideal.runs_within(self, most: F64, spacing: F64) -> List<F64> {
  tipped = @crest()
  crest = Rod { a: tipped.first() else return [], b: tipped[tipped.size - 1] }
  count = (26.7 / spacing).to_int_clamped()
  (cos, sin) = (0.5.cos(), 0.5.sin())
  var runs = List<F64>()
  for row in -count..=count {
    for column in -count..=count {
      (u, v) = (F64(column) * spacing, F64(row) * spacing)
      point = Point { x: 30.0 + u * cos - v * sin, y: 30.0 + u * sin + v * cos }
      if apart(crest.foot(point), point) < most { runs.push(@run_to(point)) }
    }
  }

  runs
}

// The ground that cargo covers when it has run this far, and the points where it leans on a wall.
pub type Cover { ideal: Ideal, reach: F64, leaning: List<Point> }

pub fn Cover.new(ideal: Ideal, reach: F64) -> Cover {
  faces =
    ideal.sources.map(source => source.point) + ideal.walls.flat_map(wall => wall.flanks(0.001))
  Cover { leaning: faces.filter(point => ideal.run_to(point) <= reach), ideal, reach }
}

// The straight distance to the nearest cargo, which is either at a toe or against a wall.
pub fn Cover.distance_to(self, point: Point) -> F64 {
  var least = @leaning.map(face => apart(face, point)).min() else F64.infinity()
  for source in @ideal.sources {
    (left, whole) = (@reach - source.metres, apart(source.point, point))
    if left <= 0.0 or whole - left >= least { continue }
    toe = if whole <= left { point } else { Rod { a: source.point, b: point }.at(left / whole) }
    if @ideal.is_clear(source.point, toe) { least = apart(toe, point) }
  }

  least
}

// How far cargo has to run from its crest to reach each place. It runs straight where it can, and
// otherwise round the end of a wall, so a heap leans on a wall and curls round behind it.
import math { pi }
import ./barrier { Barrier, is_clear, off_walls, open_parts }
import ./exposure { is_in_skin, skin, ways_to }
import ./geometry { Area, Point, Rectangle, Segment, Span, Spot, nearby, squares_round }
import ./limits { is_on_wall }
import ./wall { Wall, half_thickness }
import ./yard { Yard }

const sample_count = 2000
const golden_ratio = 1.618_033_988_749_895

pub data Run { spot: Spot, metres: F64 }

// A point that cargo comes to, and how far it runs to get there.
pub data Contact { point: Point, metres: F64 }

// A way to a place: how long it is, and where its last straight leg begins.
data Route { metres: F64, last_turn: Point }

// A corner of a wall's round end, whose middle is the `hub`, and the shortest way to it.
data Corner { point: Point, hub: Point, route: Route }

// The ground that's within `radius` metres' run of a crest. The radius only says where to stop, and
// makes no difference to a run that's inside it.
pub type Spread {
  pub readonly yard: Yard,
  pub readonly radius: F64,
  area: Area,
  barriers: List<Barrier>,
  // The parts of the crest that tip cargo.
  tips: List<Segment>,
  // The corners that cargo turns.
  corners: List<Corner>,
}
  // Each corner is reached from the crest, or from a corner that's earlier in the list.
  claim every i, corner in @corners {
    is_way(@tips, @barriers, @corners[..i], corner.point, corner.route)
  }

// The route's last leg crosses no barrier. It begins on the crest or at a corner, and the route is
// as long as its legs.
spec fn is_way(
  tips: [Segment],
  barriers: [Barrier],
  corners: [Corner],
  to: Point,
  route: Route,
) -> Bool {
  leg = route.last_turn.distance_to(to)
  is_clear(barriers, route.last_turn, to)
    and ((any tip in tips {
      identical(route.last_turn, tip.nearest_to(to)) and identical(route.metres, leg)
    })
      or any corner in corners {
        identical(route.last_turn, corner.point)
          and identical(route.metres, corner.route.metres + leg)
      })
}

pub fn Spread.new(yard: Yard, crest: Span, radius: F64) -> Spread {
  require radius < F64.infinity()
  claim result.yard == yard and identical(result.radius, radius)
  claim if yard.walls.is_empty() and 0.0 <= radius <= 1000.0 { result.is_open_round(crest) }

  // No wall in the area is overlooked.
  claim every wall in yard.walls {
    if wall.line.bounds().overlaps(result.area) { barrier.has_wall(result.barriers, wall) }
  }

  area = crest.bounds().widened(radius.to_int_clamped() + 1)

  // A wall that's just outside may be joined to one that's inside.
  walls = yard.walls.filter(wall => wall.line.bounds().overlaps(area.widened(3)))
  barriers = barrier.of_walls(walls)
  tips = tips_of(Segment.of(crest), yard, barriers)
  var spread = Spread { yard, radius, area, barriers, tips, corners: [] }
  spread.find_corners()
  spread
}

pub spec fn Spread.is_open_round(self, crest: Span) -> Bool {
  @barriers.is_empty()
    and @corners.is_empty()
    and identical(@tips, [Segment.of(crest)])
    and 0.0 <= @radius <= 1000.0
    and @area == crest.bounds().widened(@radius.to_int_clamped() + 1)
}

fn tips_of(crest: Segment, yard: Yard, barriers: [Barrier]) -> List<Segment> {
  if barriers.is_empty() { return [crest] }
  off_walls(barriers, crest).filter(part => has_ground(part, yard, barriers))
}

// Whether a square of the quay is in sight nearby. A crack between walls may have none, and so
// nowhere to count the cargo that's tipped there.
fn has_ground(part: Segment, yard: Yard, barriers: [Barrier]) -> Bool {
  quay = Area { left: 0, top: 0, right: yard.length, bottom: yard.width }
  part.points(0.1).any(point => {
    squares_round(point).any(spot => {
      (square, tip) = (Point.of(spot), part.nearest_to(Point.of(spot)))
      quay.has(spot) and tip.distance_to(square) <= nearby and is_clear(barriers, tip, square)
    })
  })
}

// This is Dijkstra's search, from the crest over the walls' corners.
fn Spread.find_corners(edit self) {
  require @corners.is_empty(), @radius < F64.infinity()
  claim identical(self, Spread { ..old self, corners: @corners })
  claim if @barriers.is_empty() { @corners.is_empty() }

  var waiting = List<Corner>()
  for barrier in @barriers {
    for face in barrier.faces() {
      point = face.from
      route = @route_to(point) else Route { metres: F64.infinity(), last_turn: point }
      waiting.push(Corner { point, hub: barrier.line.nearest_to(point), route })
    }
  }

  loop {
    invariant every corner in waiting { @may_wait(corner) }

    waiting.sort_with((a, b) => a.route.metres > b.route.metres)
    next = waiting.pop() else return
    if next.route.metres > @radius { return }
    if not next.is_grazed_from(next.route.last_turn) { continue }
    @corners.push(next)
    for edit other in waiting {
      if @route_by(next, other.point, other.route.metres) is some(route) { other.route = route }
    }
  }
}

spec fn Spread.may_wait(self, corner: Corner) -> Bool {
  corner.route.metres == F64.infinity()
    or is_way(@tips, @barriers, @corners, corner.point, corner.route)
}

// How far cargo runs to a square. It's none if that's off the quay, on a wall or out of reach.
pub fn Spread.run_to(self, spot: Spot) -> F64? {
  claim if result is not none {
    spot.x <= @yard.length
      and spot.y <= @yard.width
      and @area.has(spot)
      and every wall in @yard.walls { not is_on_wall(spot, wall) }
  }

  claim if result is some(metres) { @has_way(Point.of(spot), metres) }

  // Among walls, no open square is left out if a part of the crest that tips is in sight and reach.
  claim if result is none and spot.x <= @yard.length and spot.y <= @yard.width and @area.has(spot) {
    (any wall in @yard.walls { is_on_wall(spot, wall) })
      or @is_no_later(@tips, Point.of(spot), none)
  }

  // With no walls, it runs straight to every square of the quay that's within the radius.
  claim every crest: Span {
    if @yard.walls.is_empty() and @is_open_round(crest) {
      is_in_reach =
        spot.x <= @yard.length and spot.y <= @yard.width and crest.distance_to(spot) <= @radius
      if is_in_reach { identical(result, some(crest.distance_to(spot))) } else { result is none }
    }
  }

  if spot.x > @yard.length or spot.y > @yard.width or not @area.has(spot) { return none }
  route = try @route_to(Point.of(spot))
  if @yard.walls.any(wall => wall.stands_on(spot)) { none } else { route.metres }
}

// Whether cargo can get from the crest to a point in this many metres, and cross no barrier.
pub spec fn Spread.has_way(self, point: Point, metres: F64) -> Bool {
  any last_turn: Point {
    is_way(@tips, @barriers, @corners, point, Route { metres, last_turn })
  }
}

// Lists each square that cargo can run to, once, with the nearest first.
pub fn Spread.runs(self) -> List<Run> {
  claim result.all_distinct(run => run.spot)
  claim every run in result { identical(@run_to(run.spot), some(run.metres)) }
  claim every spot: Spot {
    if @run_to(spot) is not none {
      any run in result { run.spot == spot }
    }
  }

  var found = List<Run>()
  for y in max(0, @area.top)..min(@yard.width, @area.bottom) + 1 {
    for x in max(0, @area.left)..min(@yard.length, @area.right) + 1 {
      invariant @is_listed_before(found, x, y)

      metres = @run_to(Spot { x, y }) else continue
      found.push(Run { spot: Spot { x, y }, metres })
    }
  }

  found.sort_with((a, b) => a.metres < b.metres)
  found
}

// The list has the squares of the rows above y, and those of that row that are left of x.
spec fn Spread.is_listed_before(self, found: [Run], x: Int, y: Int) -> Bool {
  found.all_distinct(run => run.spot)
    and (every run in found { identical(@run_to(run.spot), some(run.metres)) })
    and (every run in found { run.spot.y < y or (run.spot.y == y and run.spot.x < x) })
    and every spot: Spot {
      if (spot.y < y or (spot.y == y and spot.x < x)) and @run_to(spot) is not none {
        any run in found { run.spot == spot }
      }
    }
}

// Where cargo first comes onto this ground, which is where it lies deepest there.
pub fn Spread.first_onto(self, ground: Rectangle) -> Contact? {
  for tip in @tips {
    if barrier.point_over(ground, tip) is some(point) { return Contact { point, metres: 0.0 } }
  }

  @first_across(barrier.ways_onto(@barriers, ground))
}

// Where cargo first comes to a wall's face, which is where it stands highest against that wall.
pub fn Spread.first_contact(self, wall: Wall) -> Contact? {
  // In the tip of a wedge, a crest can tip without ever coming out of the skin.
  for point in @tips.flat_map(tip => [tip.from, tip.to]) {
    if is_in_skin(@barriers, wall, point) { return Contact { point, metres: 0.0 } }
  }

  first = try @first_across(ways_to(@barriers, wall))

  // A tip goes on through the skin, so its end can be that far from it.
  Contact { ..first, metres: max(0.0, first.metres - skin) }
}

fn Spread.first_across(self, lines: [Segment]) -> Contact? {
  var first: Contact? = none
  for line in lines {
    for contact in @contacts(line) {
      if contact.metres < (first?.metres else F64.infinity()) { first = contact }
    }
  }

  first
}

// The shortest way to a line ends at one of its ends, or else meets it square on, from the end of a
// tip or from a corner.
fn Spread.contacts(self, face: Segment) -> List<Contact> {
  points = [face.from, face.to].list()
    + @tips.flat_map(tip => [face.nearest_to(tip.from), face.nearest_to(tip.to)])
  var found = points.filter_map(point => Contact { point, metres: (try @route_to(point)).metres })
  for corner in @corners {
    point = face.nearest_to(corner.point)
    if point == face.from or point == face.to { continue }
    route = @route_by(corner, point, @radius) else continue
    found.push(Contact { point, metres: route.metres })
  }

  found
}

// The shortest way to a point, if there's one within the radius.
fn Spread.route_to(self, point: Point) -> Route? {
  claim if result is some(route) { is_way(@tips, @barriers, @corners, point, route) }

  claim @is_no_later(@tips, point, result)

  var best: Route? = none, limit = @radius, as_the_crow_flies = F64.infinity()
  for at, tip in @tips {
    invariant identical(limit, best?.metres else @radius) and @is_no_later(@tips[..at], point, best)

    start = tip.nearest_to(point)
    metres = start.distance_to(point)
    as_the_crow_flies = min(as_the_crow_flies, metres)
    if metres <= limit and is_clear(@barriers, start, point) {
      (best, limit) = (Route { metres, last_turn: start }, metres)
    }
  }

  if as_the_crow_flies >= limit { return best }
  for corner in @corners {
    invariant identical(limit, best?.metres else @radius) and @is_no_later(@tips, point, best)

    if @route_by(corner, point, limit) is some(route) { (best, limit) = (route, route.metres) }
  }

  best
}

// If one of these tips is in sight and in reach, there's a route, which is no longer than that.
spec fn Spread.is_no_later(self, tips: [Segment], point: Point, route: Route?) -> Bool {
  (if route is some(found) { found.metres <= @radius }) and every tip in tips {
    start = tip.nearest_to(point)
    if start.distance_to(point) <= @radius and is_clear(@barriers, start, point) {
      route is some(found) and found.metres <= start.distance_to(point)
    }
  }
}

// The way to a point that turns last at this corner, if there's one that's shorter than the limit.
fn Spread.route_by(self, corner: Corner, point: Point, limit: F64) -> Route? {
  if not corner.is_grazed_from(point) { return none }
  metres = corner.route.metres + corner.point.distance_to(point)
  is_shorter = metres < limit and is_clear(@barriers, corner.point, point)
  if is_shorter { Route { metres, last_turn: corner.point } } else { none }
}

// A shortest way only grazes a corner that it turns, within 22.5° of the curve of the wall's end.
// Ruling out the others first saves most of the work.
fn Corner.is_grazed_from(self, point: Point) -> Bool {
  (x, y) = (point.x - @point.x, point.y - @point.y)
  outward = (x * (@point.x - @hub.x) + y * (@point.y - @hub.y)) / half_thickness
  outward * outward <= 0.15 * (x * x + y * y)
}

// The runs to points that are scattered evenly round the crest, and how many square metres each
// stands for. Stepping across by the golden ratio keeps them from lining up with any wall.
pub fn Spread.sampled(self, crest: Span) -> (List<F64>, F64) {
  (length, width) = (crest.length() + 2.0 * @radius, 2.0 * @radius)
  heading = Segment.of(crest).heading()
  corner = Point.of(crest.from).moved(heading, -@radius).moved(heading + pi / 2.0, -@radius)
  points = List.filled_by(sample_count, i => {
    (along, across) = ((F64(i) + 0.5) / F64(sample_count), F64(i) * golden_ratio)
    corner
      .moved(heading, along * length)
      .moved(heading + pi / 2.0, (across - across.floor()) * width)
  })

  (points.filter_map(point => @route_to(point)?.metres), length * width / F64(sample_count))
}

// Points all along the toe, where the cargo has run its full radius, at most `spacing` apart.
pub fn Spread.toe(self, spacing: F64) -> List<Point> {
  // It's just inside the radius, so that rounding can't put it out of reach.
  reach = @radius - 0.001
  var points = List<Point>()
  for tip in @tips {
    for side in tip.outline(reach, (pi * reach / spacing).ceil().to_int_clamped()) {
      points.extend(side.points(spacing)[1..])
    }
  }

  for corner in @corners {
    fan = corner.fan(reach - corner.route.metres, spacing)
    points.append(fan.filter(point => @route_by(corner, point, @radius) is not none))
  }

  // The rest are behind a wall, or are buried by cargo that has come a shorter way.
  points.filter(point => @route_to(point) is some(route) and route.metres > reach - 0.001)
}

// Points that are this many metres on from a corner, at which a way turns by 45° at most.
fn Corner.fan(self, metres: F64, spacing: F64) -> List<Point> {
  if metres <= 0.0 { return [] }
  first = Segment { from: @route.last_turn, to: @point }.heading() - pi / 4.0
  steps = (metres * pi / 2.0 / spacing).ceil().to_int_clamped()
  List.filled_by(steps + 1, i => @point.moved(first + pi / 2.0 * F64(i) / F64(steps), metres))
}

// The stretches of the walls' faces that the cargo leans on, as points at most `spacing` apart.
pub fn Spread.leaning(self, spacing: F64) -> List<Point> {
  var found = List<Point>()
  for barrier in @barriers {
    for face in barrier.faces().flat_map(face => open_parts(@barriers, face)) {
      found.append(@reached_along(face, spacing).map(point => barrier.bedded(point)))
    }
  }

  found
}

// Each point of a line that the cargo reaches, and the very last between that and one it doesn't.
fn Spread.reached_along(self, line: Segment, spacing: F64) -> List<Point> {
  points = line.points(spacing)
  is_reached = points.map(point => @route_to(point) is not none)
  var found = List<Point>()
  for i, point in points {
    if not is_reached[i] { continue }
    found.push(point)
    for j in [i - 1, i + 1] {
      if is_reached.get(j) == false { found.push(@last_reached(point, points[j])) }
    }
  }

  found
}

fn Spread.last_reached(self, inside: Point, outside: Point) -> Point {
  var way = Segment { from: inside, to: outside }
  while way.length() > 0.01 {
    middle = way.at(0.5)
    if @route_to(middle) is none { way.to = middle } else { way.from = middle }
  }

  way.to
}

// How far cargo has to run from its crest to reach each square. It runs straight where it can, and
// otherwise round the end of a wall, so a heap leans on a wall and curls round behind it.
import ./geometry { Point, Span, Spot }
import ./grid { Grid }
import ./yard { Wall, Yard }

pub data Run { spot: Spot, metres: F64 }

// The last corner that a route turned, and how far it had come by then.
data Corner { point: Point, metres: F64 }

data Route { spot: Spot, metres: F64, corner: Corner? }

type Search {
  crest: Span,
  radius: F64,
  walls: List<Wall>,
  // The shortest run that's known to each square.
  shortest: Grid<F64>,
  queue: Heap<Route> = Heap(),
}

// Lists each square that's within `radius` metres' run of the crest, once, with the nearest first.
// This is Dijkstra's search, except that a route is measured in straight lines between corners.
pub fn runs(yard: Yard, crest: Span, radius: F64) -> List<Run> {
  var search = Search(yard, crest, radius), found = List<Run>()
  for spot in squares_under(crest) {
    if spot.x <= yard.length and spot.y <= yard.width { search.offer(search.straight_to(spot)) }
  }

  while search.queue.pop(is_shorter) is some(route) {
    if route.metres > search.shortest.at(route.spot.x, route.spot.y) { continue }
    found.push(Run { spot: route.spot, metres: route.metres })

    // No route is shorter than this, so the square can't be listed again.
    search.shortest.set(route.spot.x, route.spot.y, -1.0)
    for (dx, dy) in geometry.steps {
      (x, y) = (route.spot.x + dx, route.spot.y + dy)
      if 0 <= x <= yard.length and 0 <= y <= yard.width and search.shortest.at(x, y) >= 0.0 {
        search.offer(search.extended(route, Spot { x, y }))
      }
    }
  }

  found
}

fn is_shorter(a: Route, b: Route) -> Bool { a.metres < b.metres }

fn squares_under(crest: Span) -> List<Spot> {
  bounds = crest.bounds()
  var spots = List<Spot>()
  for y in bounds.top..=bounds.bottom {
    for x in bounds.left..=bounds.right {
      if crest.is_within(Spot { x, y }, 1) { spots.push(Spot { x, y }) }
    }
  }

  spots
}

fn Search.new(yard: Yard, crest: Span, radius: F64) -> Search {
  area = crest.bounds().widened(radius.to_int_clamped() + 2)
  walls = yard.walls.filter(wall => wall.line.bounds().overlaps(area))
  Search { crest, radius, walls, shortest: Grid.filled(area, F64.infinity()) }
}

fn Search.offer(edit self, route: Route) {
  spot = route.spot
  if route.metres > @radius or route.metres >= @shortest.at(spot.x, spot.y) { return }
  if @walls.any(wall => wall.stands_on(spot)) { return }
  @shortest.set(spot.x, spot.y, route.metres)
  @queue.push(route, is_shorter)
}

fn Search.straight_to(self, spot: Spot) -> Route {
  point = Point.of(spot)
  Route { spot, metres: @crest.nearest_to(point).distance_to(point), corner: none }
}

// Takes a route on to the next square. If a wall hides that from its last corner, it turns here.
fn Search.extended(self, route: Route, spot: Spot) -> Route {
  point = Point.of(spot)
  last = route.corner else Corner { point: @crest.nearest_to(point), metres: 0.0 }
  if @walls.any(wall => wall.line.is_between(last.point, point)) {
    corner = Corner { point: Point.of(route.spot), metres: route.metres }
    return Route { spot, metres: route.metres + 1.0, corner }
  }

  Route { spot, metres: last.metres + last.point.distance_to(point), corner: route.corner }
}

// What the limits mean, in the units that the planner enters. None of this is ever run. The code is
// proved against it, so it has to call none of that code's helpers. The one exception is which
// walls are in sight of a square, which is only tested.
import ./exposure { walls_in_sight }
import ./geometry { Spot, passes_within }
import ./height { Height }
import ./wall { Wall }
import ./yard { Density, LoadLimit, Patch, Yard }

const one_metre: Height = 1.0
const one_ton_a_square_metre: LoadLimit = 1.0

// A depth is in millimetres.
pub spec fn is_no_higher(depth: Int, height: Height) -> Bool {
  depth * one_metre.units <= 1000 * height.units
}

// A load is in g/m², which is a depth in millimetres times a density in kg/m³.
pub spec fn is_no_heavier(load: Int, limit: LoadLimit) -> Bool {
  load * one_ton_a_square_metre.units <= 1000 * 1000 * limit.units
}

// A wall is a metre thick, so its faces are half a metre from its line.
pub spec fn is_on_wall(spot: Spot, wall: Wall) -> Bool { passes_within(wall.line, spot, 0.5) }

// The square's middle is within a metre of the wall's face.
pub spec fn is_by_wall(spot: Spot, wall: Wall) -> Bool { passes_within(wall.line, spot, 0.5 + 1.0) }

// Each wall by a square limits it, unless that's out of sight and another isn't. So a square that's
// by any walls is always under at least one of them.
pub spec fn is_limited_by(yard: Yard, spot: Spot, wall: Wall) -> Bool {
  in_sight = walls_in_sight(yard.walls, spot)
  is_by_wall(spot, wall)
    and (in_sight.has(wall)
      or every other in yard.walls { not (is_by_wall(spot, other) and in_sight.has(other)) })
}

pub spec fn is_in_patch(spot: Spot, patch: Patch) -> Bool {
  (from, to) = (patch.diagonal.from, patch.diagonal.to)
  is_between(spot.x, from.x, to.x) and is_between(spot.y, from.y, to.y)
}

spec fn is_between(n: Int, a: Int, b: Int) -> Bool { a <= n <= b or b <= n <= a }

pub spec fn bears(yard: Yard, spot: Spot, load: Int) -> Bool {
  is_no_heavier(load, yard.load_limit) and every patch in yard.patches {
    if is_in_patch(spot, patch) { is_no_heavier(load, patch.limit) }
  }
}

// What it means for cargo to be safe at this depth.
pub spec fn allows(yard: Yard, spot: Spot, depth: Int, density: Density) -> Bool {
  depth <= 0
    or (0 < spot.x < yard.length
      and yard.apron < spot.y < yard.width
      and is_no_higher(depth, yard.stacker_height)
      and bears(yard, spot, depth * density)
      and (every wall in yard.walls {
        if is_limited_by(yard, spot, wall) { is_no_higher(depth, wall.height) }
      }))
}

// What the proofs about marks say partway through.
part of footprint

spec fn is_open_round(spot: Spot, surface: Grid<Int?>) -> Bool {
  every dx in -1..=1 {
    every dy in -1..=1 {
      surface.has(spot.x + dx, spot.y + dy) and surface.cell(spot.x + dx, spot.y + dy) is not none
    }
  }
}

spec fn is_marked(column: Column, surface: Grid<Int?>, steps: [(Int, Int)], toe: [Mark]) -> Bool {
  column.depth > 0 and every (dx, dy) in steps {
    (x, y) = (column.spot.x + dx, column.spot.y + dy)
    surface.has(x, y)
      and surface.cell(x, y) is some(next)
      and (next > 0 or has_mark(toe, column.spot, dx, dy, column.depth, column.depth - next))
  }
}

spec fn near_is_near_each_way(a: Mark, b: Mark, limit: Int) -> Bool {
  apart_squared(a, b) >= limit * limit
    or (-limit < a.x - b.x < limit and -limit < a.y - b.y < limit)
}

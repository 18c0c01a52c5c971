import ./samples { walled }

const yard = Yard {
  walls: [
    Wall { id: 1, line: Span(100, 20, 100, 40), height: 4.0 },
    Wall { id: 2, line: Span(100, 40, 120, 40), height: 2.5 },
  ],
  patches: [
    Patch { id: 1, diagonal: Span(40, 40, 20, 20), limit: 6.0 },
    Patch { id: 2, diagonal: Span(30, 30, 50, 50), limit: 9.0 },
    Patch { id: 3, diagonal: Span(60, 20, 70, 30), limit: 90.0 },
  ],
}

fn ceiling_at(x: Int, y: Int, density: Density = 2000) -> (Int, Limit) {
  ceiling = yard.ceiling(Spot { x, y }, density)
  (ceiling.depth, ceiling.limit)
}

test "heavy cargo is stopped by the ground, and light cargo by the stacker" {
  expect ceiling_at(80, 30) == (10_000, :ground(20_000_000))
  expect ceiling_at(80, 30, density: 1000) == (14_000, :stacker)
}

test "the weakest ground counts, and a patch can't make it stronger" {
  expect ceiling_at(40, 40) == (3000, :ground(6_000_000))
  expect ceiling_at(41, 40) == (4500, :ground(9_000_000))
  expect ceiling_at(65, 25) == (10_000, :ground(20_000_000))
}

test "a wall limits the squares beside it, and the lower one counts in a corner" {
  expect ceiling_at(101, 30) == (4000, :wall(1, 4.0))
  expect ceiling_at(101, 39) == (2500, :wall(2, 2.5))
  expect ceiling_at(102, 30).0 == 10_000
}

test "nothing lies on the apron or the edges" {
  expect ceiling_at(80, 8) == (0, :apron)
  expect ceiling_at(80, 9).0 == 10_000
  for (x, y) in [(0, 30), (200, 30), (80, 70), (300, 30)] { expect ceiling_at(x, y) == (0, :edge) }
}

test "every square next to a wall's own counts as beside it" (line: Span) {
  wall = Wall { id: 1, line, height: 4.0 }
  middle = line.middle()
  for x in max(1, middle.x - 5)..min(longest_side, middle.x + 5) {
    for y in max(1, middle.y - 5)..min(longest_side, middle.y + 5) {
      if not wall.stands_on(Spot { x, y }) { continue }
      for (dx, dy) in [(1, 0), (-1, 0), (0, 1), (0, -1)] {
        expect wall.is_beside(Spot { x: x + dx, y: y + dy })
      }
    }
  }
}

test "a square beside a slanting wall stands for the ground up to its face" {
  slanting = walled([Span(20, 20, 40, 40)])

  // Along its row, the face is √2/2 from the wall's line, and the square's far side is 1.5 m.
  expect slanting.floor_area(Spot { x: 31, y: 30 }) == 79
  expect slanting.floor_area(Spot { x: 32, y: 30 }) == 100
  expect yard.floor_area(Spot { x: 101, y: each(19, 30, 39) }) == 100
}

test "a square between two walls has the ground between their faces, however many stand there" {
  lines = [Span(20, 20, 40, 40), Span(22, 20, 42, 40), Span(40, 40, 20, 20)]

  // Its row has 2 m between the walls' lines, of which they take √2.
  expect walled(lines[..each(2, 3)]).floor_area(Spot { x: 31, y: 30 }) == 59
}

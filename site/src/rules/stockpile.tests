import ./cargo { Slope }
import ./geometry { Span }
import ./samples { cone }
import ./yard { Density, Height, Patch, Wall, centigrams_per_ton }

test "a heap grows to the height that its tonnage needs" {
  heap = Stockpile(Yard {}, cone(100, 40, tons: 1047))
  expect (heap.heaped, heap.no_room) == (1047, 0)
  expect 10_000 <= heap.peak <= 10_010
  expect 10_000_000 <= heap.greatest_load() <= 10_010_000
}

test "one ton more than the capacity is one ton with no room" {
  capacity = Stockpile(Yard {}, cone(100, 40)).capacity
  expect Stockpile(Yard {}, cone(100, 40, tons: capacity)).no_room == 0
  heap = Stockpile(Yard {}, cone(100, 40, tons: capacity + 1))
  expect (heap.heaped, heap.no_room) == (capacity, 1)
}

test "there's no heap without tons, or without ground" {
  heap = Stockpile(Yard {}, each(cone(100, 40, tons: 0), cone(300, 40)))
  expect heap.columns().is_empty() and heap.peak == 0
  expect heap.no_room == heap.cargo.tons
}

type Near = Int where 10 <= it <= 35

test "a heap's columns weigh what it's said to hold, among any wall and weak ground" (
  ends: (Near, Near, Near, Near),
  height: Height,
  density: Density,
  slope: Slope,
  tons: u16,
) {
  (a, b, c, d) = ends
  yard = Yard {
    length: 45,
    width: 45,
    apron: 0,
    walls: [Wall { id: 1, line: Span(a, b, c, d), height }],
    patches: [Patch { id: 1, diagonal: Span(d, c, 45, 45), limit: 4.0 }],
  }

  heap = Stockpile(yard, Cargo {
    ..cone(0, 0, tons: Int(tons)),
    density,
    slope,
    crest: Span(20, 22, 25, 24),
  })

  columns = heap.columns()
  surplus =
    columns.sum(column => column.depth * column.ground) * density - heap.heaped * centigrams_per_ton

  // A quarter's corners are on average 0.43 m from its square's middle, and rounding adds 4 mm.
  most_depth = (0.43 * heap.cargo.gradient()).to_int_clamped() + 4
  expect 0 <= surplus <= columns.sum(column => Int(column.ground)) * density * most_depth
}

import time
import ./cargo { Day, LorryLoad, Slope }
import ./geometry { Span }
import ./height { Height }
import ./ideal { Scene }
import ./samples { cone }
import ./wall { Wall }
import ./yard { Density, Patch, centigrams_per_ton }

test "a heap grows to the height that its tonnage needs" {
  heap = Stockpile(Yard {}, cone(100, 40, tons: 1047))
  expect (heap.heaped, heap.no_room) == (1047, 0)
  expect 10_000 <= heap.peak <= 10_010
  expect 10_000_000 <= heap.greatest_load() <= 10_010_000
}

test "one ton more than the capacity is one ton with no room" {
  capacity = Stockpile(Yard {}, cone(100, 40)).capacity
  expect Stockpile(Yard {}, cone(100, 40, tons: capacity)).no_room == 0
  heap = Stockpile(Yard {}, cone(100, 40, tons: capacity + 1))
  expect (heap.heaped, heap.no_room) == (capacity, 1)
}

test "there's no heap without tons, or without ground" {
  heap = Stockpile(Yard {}, each(cone(100, 40, tons: 0), cone(300, 40)))
  expect heap.columns().is_empty() and heap.peak == 0
  expect heap.no_room == heap.cargo.tons
}

type InYard = Int where 10 <= it <= 35

test "a heap's columns weigh what it's said to hold, among any wall and weak ground" (
  ends: (InYard, InYard, InYard, InYard),
  height: Height,
  density: Density,
  slope: Slope,
  tons: u16,
) {
  (a, b, c, d) = ends
  yard = Yard {
    length: 45,
    width: 45,
    apron: 0,
    walls: [Wall { id: 1, line: Span(a, b, c, d), height }],
    patches: [Patch { id: 1, diagonal: Span(d, c, 45, 45), limit: 4.0 }],
  }

  heap = Stockpile(yard, Cargo {
    ..cone(0, 0, tons: Int(tons)),
    density,
    slope,
    crest: Span(20, 22, 25, 24),
  })

  columns = heap.columns()
  surplus = columns.sum(column => column.depth * column.floor_area) * density
    - heap.heaped * centigrams_per_ton

  // A quarter's corners are on average 0.43 m from its square's middle, and rounding adds 4 mm.
  most_depth = (0.43 * heap.cargo.gradient()).to_int_clamped() + 4
  expect 0 <= surplus <= columns.sum(column => Int(column.floor_area)) * density * most_depth
}

test "a heap that's drawn down is the one that its stock would make, among walls too" (
  scene: Scene,
  tons: u8,
  taken: u8,
) {
  full = Stockpile(scene.yard(), scene.cargo(tons: Int(tons) + taken))
  left = min(Int(tons), full.heaped)
  expect full.holding(left).columns() == Stockpile(scene.yard(), scene.cargo(tons: left)).columns()
}

type FastRate = Int where 0 <= it <= 300
type Days = Int where 0 <= it <= 20

// Lorries are filled one at a time, for as long as another full one is within the rate.
fn carried_off(cargo: Cargo, stock: Int) -> Int {
  if cargo.lorry_load == 0 { return min(cargo.rate, stock) }
  var booked = 0, left = stock
  while left > 0 and booked + cargo.lorry_load <= cargo.rate {
    booked += cargo.lorry_load
    left -= min(left, cargo.lorry_load)
  }

  stock - left
}

// This near the apron, a position holds 1,044 t.
fn expect_drawn_down_a_day_at_a_time(cargo: Cargo) {
  heap = Stockpile(Yard {}, cargo)
  var left = heap.heaped, gone = 0, days_there = List<Int>(), last_load: Int? = none
  expect (heap.stock_on(cargo.arrives - 1), heap.collected_before(cargo.arrives - 1)) == (0, 0)
  for since in 0..cargo.stay + 3 {
    day = cargo.arrives + since
    expect (heap.stock_on(day), heap.collected_before(day)) == (left, gone)
    expect left + gone + heap.no_room == cargo.tons
    if left > 0 or (heap.heaped == 0 and since < cargo.stay) { days_there.push(day) }
    is_weekday = time.Date.from_day_number(day).weekday() <= 5
    do_lorries_come = since >= cargo.wait and (is_weekday or cargo.collects_at_weekends)
    var taken = if do_lorries_come { carried_off(cargo, left) } else { 0 }
    if since == cargo.stay - 1 {
      if cargo.rate > 0 and taken < left { last_load = left }
      taken = left
    }

    (left, gone) = (left - taken, gone + taken)
  }

  expect heap.dates() == Period { first: days_there[0], last: days_there[days_there.size - 1] }
  expect heap.last_load() == last_load
}

test "the stock is what taking lorries' loads away a day at a time leaves" (
  arrives: Day,
  tons: u16,
  rate: FastRate,
  days: (Days, Days),
  collects_at_weekends: Bool,
  load: LorryLoad,
) {
  cargo = cone(50, 18, tons: Int(tons), arrives: arrives, stay: days.0 + 1)
  for lorry_load in [0, load] {
    expect_drawn_down_a_day_at_a_time(Cargo {
      ..cargo,
      rate,
      wait: days.1,
      collects_at_weekends,
      lorry_load,
    })
  }
}

test "the stock is right for the longest stay and wait, the largest rate and load, and an empty heap" {
  (tons, rate, wait) = (each(0, 700, 1_000_000), each(1, 1_000_000), each(0, 998))
  cargo = Cargo {
    ..cone(50, 18, tons: tons, arrives: 47_481, stay: 999),
    lorry_load: each(0, 1, 100),
  }

  expect_drawn_down_a_day_at_a_time(Cargo { ..cargo, rate, wait, collects_at_weekends: false })
}

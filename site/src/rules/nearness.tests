import ./cargo { Cargo }
import ./geometry { Span }
import ./ideal { Scene }
import ./samples { FewTons, cone, cone_radius, march_1 }
import ./yard { Yard }

type SteadyRate = Int where 0 <= it <= 150
type UnderTen = Int where 0 <= it <= 9
type Apart = Int where 0 <= it <= 20

// Tons, rate, wait, weekends, days until its ship, and days that it stays after that.
type Visit = (FewTons, SteadyRate, UnderTen, Bool, UnderTen, UnderTen)

fn visiting(visit: Visit, yard: Yard, crest: Span) -> Frozen<Lot> {
  (tons, rate, wait, collects_at_weekends, offset, more_days) = visit
  cargo = cone(0, 0, tons: tons, arrives: march_1 + offset / 2, stay: more_days + 3)
  Frozen.of(Lot(yard, Cargo { ..cargo, crest, rate, wait: wait / 3, collects_at_weekends }))
}

fn days_warned(a: Frozen<Lot>, b: Frozen<Lot>) -> Period? {
  if are_ever_too_close(a, b, 300) { days_too_close(a, b, 300) } else { none }
}

test "two cones are warned of on each day that they're within the gap, and at most a metre early" (
  first: Visit,
  second: Visit,
  apart: (Apart, UnderTen),
) {
  a = visiting(first, Yard {}, Span(50, 40, 50, 40))
  b = visiting(second, Yard {}, Span(50 + apart.0, 40 + apart.1, 50 + apart.0, 40 + apart.1))
  found = conflict(a, b, 300)
  expect are_ever_too_close(a, b, 300) == (found is not none)
  days = days_warned(a, b)
  var least = F64.infinity()
  for day in march_1 - 1..march_1 + 20 {
    (ours, theirs) = (a.heap.stock_on(day), b.heap.stock_on(day))
    between = F64(apart.0).hypot(F64(apart.1)) - cone_radius(ours) - cone_radius(theirs)
    metres = if min(ours, theirs) == 0 { F64.infinity() } else { between }
    least = min(least, metres)
    if days?.has(day) == true { expect metres < 4.0 } else { expect metres >= 3.0 }
  }

  if found is some(warning) {
    expect least - 1.0 <= F64(warning.centimetres()) / 100.0 <= max(least, 1.0)
  }
}

// Each day's heaps are tipped afresh here, and the marks' own unevenness is allowed 15 cm.
test "among walls, the days are those on which heaps of each day's stock would be warned of" (
  scene: Scene,
  first: Visit,
  second: Visit,
  place: Apart,
) {
  set_time_limit(2m)
  (yard, crest) = (scene.yard(), Span(30 + place, 42, 30 + place, 42))
  (a, b) = (visiting(first, yard, scene.cargo().crest), visiting(second, yard, crest))
  days = days_warned(a, b)
  for day in march_1..march_1 + 16 {
    [ours, theirs] = [a, b].map(lot => {
      Lot(yard, Cargo { ..lot.heap.cargo, tons: lot.heap.stock_on(day) }).footprint
    }) else panic("there are two")

    if days?.has(day) == true {
      expect approach(ours, theirs, 315) is not none
    } else {
      expect approach(ours, theirs, 285) is none
    }
  }
}

test "a warning ends on the right day of a stay of 999" {
  // They're 3 m apart, by their marks, when the two radii add up to 18.6 m, or with 842 t each.
  [a, b] = [50, 72].map(
    x => Frozen.of(Lot(Yard {}, Cargo { ..cone(x, 40, tons: 1400, stay: 999), rate: 1 }))
  ) else panic("there are two")
  last = days_warned(a, b)?.last else panic("they start too close")
  expect approach_on(last, a, b, 300) is not none and approach_on(last + 1, a, b, 300) is none
  expect 830 <= a.heap.stock_on(last) <= 845
}

// With no walls near, a heap is a cone or a ridge, whose size a formula gives exactly.
import math { pi }
import ./cargo { Cargo, Slope, Tons }
import ./geometry { Span }
import ./height { Height }
import ./samples { Weak, cone }
import ./stockpile { Stockpile }
import ./wall { Wall }
import ./yard { Density, Patch, Yard }

type LongStretch = Int where -60 <= it <= 60
type Off = Int where 1 <= it <= 12

// Chance would seldom lay a ridge along the squares, which is where they flatter it most.
type Lie = cone | along | across | diagonal | nearly_along | any_way

data Ridge { lie: Lie, stretch: (LongStretch, LongStretch), density: Density, slope: Slope }

fn Ridge.cargo(self, tons: Tons) -> Cargo {
  (x, y) = match @lie {
    :cone => (0, 0)
    :along => (@stretch.0, 0)
    :across => (0, @stretch.1)
    :diagonal => (@stretch.0, @stretch.0)
    :nearly_along => (@stretch.0, 1)
    :any_way => @stretch
  }

  crest = Span(200 - x / 2, 100 - y / 2, 200 - x / 2 + x, 100 - y / 2 + y)
  Cargo { ..cone(0, 0, tons: tons), density: @density, slope: @slope, crest }
}

fn tangent(cargo: Cargo) -> F64 { (F64(cargo.slope.units) / 10.0).to_radians().tan() }

fn real_tons(cargo: Cargo, height: F64) -> F64 {
  reach = height / tangent(cargo)
  (cargo.crest.length() + pi * reach / 3.0) * reach * height * F64(cargo.density) / 1000.0
}

// The most that a capacity may be low by, before it's rounded down to a ton. Each quarter of a
// square is weighed by the average of its corners, which leaves out a little at the crest and the
// toe. At 45°, that's at most 1/15 m³ for each metre of crest, and 1/4 m³ for each metre from crest
// to toe. Rounding takes a layer up to 4 mm deep. It comes to at most 20 t of a 100 m ridge of ore
// that's under 3 m, and a ridge whose toe can't get 0.25 m from its crest may hold nothing.
fn tons_short(cargo: Cargo, height: F64) -> F64 {
  (length, reach) = (cargo.crest.length(), height / tangent(cargo))
  area = (2.0 * length + pi * reach) * reach
  cubic_metres = tangent(cargo) * (length / 15.0 + reach / 4.0) + 0.004 * area
  cubic_metres * F64(cargo.density) / 1000.0
}

type Stop = stacker(Height) | ground(Weak) | deck(Weak) | patch_beside(Weak, Off) | edge(Off)

// A quay with this limit, and the height at which the real heap comes to it or to the usual ones.
fn quay_for(cargo: Cargo, stop: Stop) -> (Yard, F64) {
  var yard = Yard { length: 400, width: 200, apron: 0, load_limit: 200.0, stacker_height: 14.0 }
  right = max(cargo.crest.from.x, cargo.crest.to.x)
  tenth_of_a_ton = 100.0 / F64(cargo.density)
  height = match stop {
    :stacker(most) => {
      yard.stacker_height = min(most, 14.0)
      F64(most.units) / 10.0
    }
    :ground(limit) => {
      yard.load_limit = limit
      F64(limit.units) * tenth_of_a_ton
    }
    :deck(limit) => {
      yard.patches.push(Patch { id: 1, diagonal: Span(10, 10, 390, 190), limit })
      F64(limit.units) * tenth_of_a_ton
    }
    :patch_beside(limit, off) => {
      yard.patches.push(Patch { id: 1, diagonal: Span(right + off, 0, 400, 200), limit })
      F64(limit.units) * tenth_of_a_ton + (F64(off) - 0.5) * tangent(cargo)
    }
    :edge(off) => {
      yard.length = right + off
      F64(off) * tangent(cargo)
    }
  }

  (yard, min(height, 14.0))
}

test "a capacity is never more than the real heap holds at its limit, and is only a little less" (
  ridge: Ridge,
  stop: Stop,
  has_far_wall: Bool,
) {
  set_time_limit(2m)
  cargo = ridge.cargo(1_000_000)
  var (yard, height) = quay_for(cargo, stop)
  if has_far_wall {
    yard.walls.push(Wall { id: 1, line: Span(150, 15, 115, 50), height: 0.5 })
  }

  (stated, real) = (F64(Stockpile(yard, cargo).capacity), real_tons(cargo, height))
  expect stated <= real
  expect stated + 1.0 >= real - tons_short(cargo, height)
}

test "the real heap of any tonnage is no higher or heavier than is shown" (
  ridge: Ridge,
  tons: u16,
) {
  set_time_limit(2m)
  heap = Stockpile(Yard { length: 400, width: 200 }, ridge.cargo(Int(tons)))
  height = F64(heap.peak) / 1000.0
  expect real_tons(heap.cargo, height) >= F64(heap.heaped)
  expect real_tons(heap.cargo, F64(heap.greatest_load()) / F64(1000 * ridge.density))
    >= F64(heap.heaped)
  expect real_tons(heap.cargo, height - 0.001) - tons_short(heap.cargo, height) <= F64(heap.heaped)
}

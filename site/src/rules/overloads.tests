import ./cargo { Cargo }
import ./geometry { Span }
import ./plan { Plan }
import ./samples { cone, is_within_percent, monday }
import ./yard { LoadLimit, Patch, Yard }

fn on_ground(load_limit: LoadLimit, cargoes: List<Cargo>) -> List<Overload> {
  find(Survey(Plan { yard: Yard { load_limit }, cargoes }))
}

test "the loads of overlapping heaps add up, from the day that the second arrives" {
  // Between the peaks of two 10 m cones that are 4 m apart, there are 16 m of cargo.
  found = on_ground(12.0, [cone(50, 40, arrives: monday + 2), cone(54, 40, id: 2)])
  [overload] = found else panic("there should be one")
  expect overload.cargo_ids == [1, 2] and overload.day == monday + 2
  expect is_within_percent(overload.load, 16_000_000.0, 0.1) and overload.bearing == 12_000_000
}

test "there's no overload on strong ground, or on different days" {
  expect on_ground(16.1, [cone(50, 40), cone(54, 40, id: 2)]).is_empty()
  expect on_ground(12.0, [cone(50, 40), cone(54, 40, id: 2, arrives: monday + 5)]).is_empty()
}

test "three heaps can overload ground that bears any two" {
  found = on_ground(25.0, [cone(50, 40), cone(50, 40, id: 2), cone(50, 40, id: 3)])
  expect found.map(overload => overload.cargo_ids) == [[1, 2, 3]]
}

test "heaps that each touch a third, on different days, aren't added together" {
  cargoes = [cone(50, 40, stay: 20), cone(50, 40, id: 2), cone(50, 40, id: 3, arrives: monday + 9)]
  expect on_ground(25.0, cargoes).is_empty()
}

test "two toes can overload a weak strip between their heaps" {
  yard = Yard { patches: [Patch { id: 1, diagonal: Span(58, 0, 58, 70), limit: 3.0 }] }
  found = find(Survey(Plan { yard, cargoes: [cone(50, 40), cone(66, 40, id: 2)] }))
  expect found.map(overload => (overload.spot, overload.bearing))
    == [(Spot { x: 58, y: 40 }, 3_000_000)]
}

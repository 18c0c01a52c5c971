import ./cargo { Cargo }
import ./geometry { Point, Segment, Span }
import ./ideal { Ideal, Line, Near, Scene }
import ./plan { Plan }
import ./samples { ShortStay, cone, is_within_percent, march_1 }
import ./wall { Wall }
import ./yard { LoadLimit, Patch, Yard }

fn on_ground(load_limit: LoadLimit, cargoes: List<Cargo>) -> List<Overload> {
  find(Survey(Plan { yard: Yard { load_limit }, cargoes }))
}

test "the loads of overlapping heaps add up, from the day that the second arrives" {
  // Between the peaks of two 10 m cones that are 4 m apart, there are 16 m of cargo.
  found = on_ground(12.0, [cone(50, 40, arrives: march_1 + 2), cone(54, 40, id: 2)])
  [overload] = found else panic("there should be one")
  expect overload.cargo_ids == [1, 2] and overload.day == march_1 + 2
  expect is_within_percent(overload.load, 16_000_000.0, 0.1) and overload.bearing == 12_000_000
}

test "there's no overload on strong ground, or on different days" {
  expect on_ground(16.1, [cone(50, 40), cone(54, 40, id: 2)]).is_empty()
  expect on_ground(12.0, [cone(50, 40), cone(54, 40, id: 2, arrives: march_1 + 5)]).is_empty()
}

test "three heaps can overload ground that bears any two" {
  found = on_ground(25.0, [cone(50, 40), cone(50, 40, id: 2), cone(50, 40, id: 3)])
  expect found.map(overload => overload.cargo_ids) == [[1, 2, 3]]
}

test "heaps that each touch a third, on different days, aren't added together" {
  cargoes = [cone(50, 40, stay: 20), cone(50, 40, id: 2), cone(50, 40, id: 3, arrives: march_1 + 9)]
  expect on_ground(25.0, cargoes).is_empty()
}

test "two toes can overload a weak strip between their heaps" {
  yard = Yard { patches: [Patch { id: 1, diagonal: Span(58, 0, 58, 70), limit: 3.0 }] }
  found = find(Survey(Plan { yard, cargoes: [cone(50, 40), cone(66, 40, id: 2)] }))
  expect found.map(overload => (overload.probe.spot(), overload.bearing))
    == [(Spot { x: 58, y: 40 }, 3_000_000)]
}

test "an overload isn't dated from a ship that has nothing to do with it" {
  // The first two are heaviest under the third, which has gone by the time that the last two come.
  early = [cone(50, 40, stay: 20), cone(50, 40, id: 2, stay: 20), cone(50, 40, tons: 30, id: 3)]
  late = [4, 5].map(id => cone(150, 40, tons: 30, id: id, arrives: march_1 + 10))
  expect on_ground(12.0, early.list() + late)
      .map(overload => (overload.cargo_ids, overload.day - march_1))
      .sorted()
    == [([1, 2].list(), 0), ([1, 2, 3].list(), 0)]
}

type Middle = Int where 44 <= it <= 56
type Delay = Int where 0 <= it <= 5
type SmallHeap = Int where 20 <= it <= 200
type SlowRate = Int where 0 <= it <= 60
type Visits = List<(Middle, Middle, SmallHeap, Delay, ShortStay, SlowRate?)> where it.size <= 5

// The load is worked out from each cone's peak and the distance to it, on every day.
test "cones overload the ground just where their depths add up to too much" (visits: Visits) {
  cargoes = List.filled_by(visits.size, id => {
    (x, y, tons, offset, stay, rate) = visits[id]
    Cargo {
      ..cone(x, y, tons: tons, id: id, arrives: march_1 + offset, stay: stay),
      rate: rate else 0,
    }
  })

  yard = Yard {
    load_limit: 6.0,
    patches: [Patch { id: 1, diagonal: Span(53, 0, 70, 70), limit: 4.0 }],
  }

  survey = Survey(Plan { yard, cargoes })
  found = find(survey)
  var most = 0, most_on_the_edge = 0.0
  for day in march_1..march_1 + 10 {
    peaks = survey.lots.map(lot => {
      cargo = lot.heap.cargo
      left = max(0, lot.heap.heaped - cargo.rate * max(0, day - cargo.arrives))
      Stockpile(yard, Cargo { ..cargo, tons: left }).peak
    })

    // Each heap counts at its deepest on each 10 cm of the patch's edge, which is a centimetre
    // wide.
    for tenth in 380..630 {
      depths = cargoes.filter(cargo => cargo.is_within_stay(day)).map(cargo => {
        Point { x, y } = Point.of(cargo.crest.from)
        (top, bottom) = (F64(tenth) / 10.0, F64(tenth + 1) / 10.0)
        metres = (x - x.clamp(52.5, 52.51)).hypot(y - y.clamp(top, bottom))
        max(0.0, F64(peaks[cargo.id]) - 1000.0 * metres)
      })

      most_on_the_edge = max(most_on_the_edge, 1000.0 * depths.sum() - 4_000_000.0)
    }

    for i in 0..25 * 25 {
      (x, y) = (38 + i % 25, 38 + i / 25)
      depths = survey.lots.map(lot => {
        (cargo, peak) = (lot.heap.cargo, peaks[lot.heap.cargo.id])
        metres = F64(x - cargo.crest.from.x).hypot(F64(y - cargo.crest.from.y))
        if cargo.is_within_stay(day) {
          max(0, peak - (1000.0 * metres).round().to_int_clamped())
        } else {
          0
        }
      })

      excess = 1000 * depths.sum() - if x >= 53 { 4_000_000 } else { 6_000_000 }
      most = max(most, excess)
      if excess <= 0 { continue }
      expect found.any(
        overload => overload.day <= day
          and cargoes.all(cargo => depths[cargo.id] == 0 or overload.cargo_ids.has(cargo.id))
      )
    }
  }

  // On the edge, each of five depths may be rounded by up to a millimetre.
  worst = found.max_by(overload => overload.excess())
  excess = worst?.excess() else 0
  if worst?.probe is not some(:strip(_)) {
    expect excess == most and most_on_the_edge <= F64(most) + 5000.0
  } else {
    expect excess >= most and F64(excess).is_near(most_on_the_edge, 5000.0)
  }
}

type Frail = LoadLimit where 1.0 <= it <= 3.0
type Later = (Near, Near, Delay, SlowRate?)

// Points all round a patch, a millimetre inside its edge as that's drawn.
fn round_the_edge(corners: Line) -> List<Point> {
  (x1, y1, x2, y2) = corners
  (left, right) = (F64(min(x1, x2)) - 0.499, F64(max(x1, x2)) + 0.499)
  (top, bottom) = (F64(min(y1, y2)) - 0.499, F64(max(y1, y2)) + 0.499)
  ends =
    [(left, top), (right, top), (right, bottom), (left, bottom)].map(((x, y)) => Point { x, y })
  [0, 1, 2, 3].flat_map(i => Segment { from: ends[i], to: ends[(i + 1) % 4] }.points(0.037))
}

// At 45° and a ton to the cubic metre, a depth in metres is a load in t/m². The ground round the
// patch bears any three of these heaps.
test "among any walls, heaps are warned of if they overload a patch's edge on any day" (
  scene: Scene,
  others: (Later, Later?),
  corners: Line,
  limit: Frail,
) {
  set_time_limit(2m)
  patch = Patch { id: 1, diagonal: Span(corners.0, corners.1, corners.2, corners.3), limit }
  yard = Yard { ..scene.yard(), load_limit: 50.0, patches: [patch] }
  var cargoes = [Cargo { ..scene.cargo(), id: 0, rate: 40, stay: 7 }].list()
  for (x, y, offset, rate) in [some(others.0), others.1].filter_map(it => it) {
    cargoes.push(Cargo {
      ..cone(x, y, id: cargoes.size, arrives: march_1 + offset),
      rate: rate else 0,
    })
  }

  (survey, points) = (Survey(Plan { yard, cargoes }), round_the_edge(corners))
  found = find(survey)
  runs = cargoes.map(cargo => {
    ideal = Ideal(yard, cargo.crest)
    points.map(point => ideal.run_to(point))
  })

  for day in march_1..march_1 + 10 {
    peaks = survey.lots.map(lot => F64(lot.heap.on(day).peak) / 1000.0)
    for at in 0..points.size {
      depths = cargoes.map(cargo => max(0.0, peaks[cargo.id] - runs[cargo.id][at]))

      // Depths are whole millimetres.
      load = depths.sum() - 0.003
      if load <= F64(limit.units) / 10.0 { continue }
      expect found.any(overload => {
        overload.day <= day
          and F64(overload.load) / 1_000_000.0 >= load
          and cargoes.all(cargo => depths[cargo.id] < 0.001 or overload.cargo_ids.has(cargo.id))
      })
    }
  }
}

test "a wall whose face is on a patch's edge keeps the heaps' load off it" {
  patch = Patch { id: 1, diagonal: Span(58, 0, 70, 70), limit: 3.0 }
  wall = Wall { id: 1, line: Span(58, 10, 58, 69), height: 9.0 }
  (walls, count) = each((List<Wall>(), 1), ([wall].list(), 0))
  yard = Yard { load_limit: 25.0, walls, patches: [patch] }
  expect find(Survey(Plan { yard, cargoes: [cone(50, 40), cone(50, 40, id: 2)] })).size == count
}

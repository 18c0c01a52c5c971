import ./cargo { LorryLoad }
import ./geometry { Span }
import ./ideal { Scene }
import ./plan { Plan }
import ./samples { FewTons, ShortStay, cone, march_1, walled }
import ./yard { Yard }

fn summary(cargoes: List<Cargo>) -> List<(Int, List<(Int, Demand)>)> {
  arrivals(Survey(Plan { cargoes })).map(arrival => {
    (
      arrival.cargo.id,
      arrival.in_the_way.map(blocker => (blocker.lot.heap.cargo.id, blocker.demand())),
    )
  })
}

test "a heap has to be gone by the day before the ship that needs its ground" {
  (day, expected) = each(
    (3, Demand.late(1000, 2, 334)),
    (4, Demand.late(1000, 1, 250)),
    (5, Demand.in_time(1000, 0)),
    (8, Demand.in_time(1000, 3)),
  )
  cargoes = [cone(60, 40, id: 2, arrives: march_1 + day), cone(50, 40, tons: 1000)]
  expect summary(cargoes) == [(1, []), (2, [(1, expected)])]
}

test "with a lorry load, the rate is the fewest whole loads that are enough" {
  (lorry_load, rate) = each((1, 250), (25, 250), (28, 252), (83, 332), (100, 300))
  first = Cargo { ..cone(50, 40, tons: 1000), lorry_load }
  expect summary([first, cone(60, 40, id: 2, arrives: march_1 + 4)])[1]
    == (2, [(1, :late(1000, 1, rate))])
}

test "a heap that's outside the gap needn't clear" {
  expect summary([cone(50, 40), cone(74, 40, id: 2, arrives: march_1 + 1)]) == [(1, []), (2, [])]
}

test "cargoes that arrive together are in each other's way" {
  expect summary([cone(50, 40), cone(60, 40, id: 2)])
    == [(1, [(2, :same_day)]), (2, [(1, :same_day)])]
}

test "only the tons that were heaped have to be cleared" {
  cargoes = [cone(50, 18, tons: 9000), cone(50, 30, id: 2, arrives: march_1 + 1)]
  expect summary(cargoes)[1] == (2, [(1, :late(1044, 4, 1044))])
}

// Cones of 4.57 m radius. Those in one bay overlap, neighbors are 1.86 m apart, and the rest clear.
type Bay = Int where 0 <= it <= 3
type WithinWeek = Int where 0 <= it <= 6
type BayVisits = List<(Bay, WithinWeek, ShortStay)> where it.size <= 5

test "clearing each late heap as it's told to leaves warnings only for ships of the same day" (
  visits: BayVisits,
) {
  var cargoes = List.filled_by(visits.size, id => {
    (bay, offset, stay) = visits[id]
    cone(50 + 11 * bay, 40, tons: 100, id: id, arrives: march_1 + offset, stay: stay)
  })

  for ship in arrivals(Survey(Plan { cargoes })) {
    (bay, offset, _) = visits[ship.cargo.id]
    expected = cargoes.map(cargo => cargo.id).filter(id => {
      id != ship.cargo.id and (visits[id].0 - bay).abs() <= 1 and visits[id].1 <= offset
    })

    expect ship.in_the_way.map(blocker => blocker.lot.heap.cargo.id).sorted() == expected
    for blocker in ship.in_the_way {
      edit cargo = cargoes[blocker.lot.heap.cargo.id]
      if blocker.demand() is :late(_, _, _) and cargo.is_within_stay(ship.cargo.arrives) {
        cargo.clear_for(ship.cargo.arrives)
      }
    }
  }

  for clash in Survey(Plan { cargoes }).clashes {
    expect cargoes[clash.first].arrives == cargoes[clash.second].arrives
  }
}

type SomeDays = Int where 1 <= it <= 20

test "a ship is told of a heap unless its last day was more than a week before" (
  stay: SomeDays,
  later: SomeDays,
  days_to_empty: SomeDays?,
) {
  rate = days_to_empty.map(days => 1000.ceil_div(days)) else 0
  first = Cargo { ..cone(50, 40, tons: 1000, stay: stay), rate }
  last_day = min(stay, days_to_empty else stay) - 1
  listed = summary([first, cone(50, 40, id: 2, arrives: march_1 + later)])[1].1
  expect listed.is_empty() == (later - last_day > 7)
}

fn is_warned(yard: Yard, first: Cargo, second: Cargo) -> Bool {
  not Survey(Plan { yard, cargoes: [first, second] }).clashes.is_empty()
}

type NearScene = Int where 20 <= it <= 45

test "among any walls, the rate is enough and no more, and the days late are those of the warning" (
  scene: Scene,
  tons: (FewTons, FewTons),
  place: (NearScene, NearScene),
  days: (WithinWeek, WithinWeek),
  rate: u8,
  collects_at_weekends: Bool,
  load: LorryLoad?,
) {
  set_time_limit(2m)
  (yard, wait) = (scene.yard(), days.0 / 2)
  first = Cargo {
    ..scene.cargo(tons: tons.0),
    stay: 9,
    rate,
    wait,
    collects_at_weekends,
    lorry_load: load else 0,
  }

  second = cone(place.0, place.1, tons: tons.1, id: 2, arrives: march_1 + 1 + days.1, stay: 20)
  survey = Survey(Plan { yard, cargoes: [second, first] })
  demand = arrivals(survey)[1].in_the_way.first()?.demand()
  some(:late(_, days_late, told)) = demand else {
    expect survey.clashes.is_empty()
    return
  }

  expect survey.clashes.map(clash => survey.days_of(clash).days()) == [days_late]
  expect is_warned(yard, Cargo { ..first, rate: told else 1_000_000 }, second) == (told is none)
  if told is some(least) {
    expect is_warned(yard, Cargo { ..first, rate: least - 1 }, second)
  }
}

// By their own marks, 356 and 357 t of the first are too close, and 358 to 367 t, which lean on the
// wall, aren't. The search ends below that stretch for one of these tonnages, and above for the
// other.
test "where the marks shrink unevenly, each rate is still warned of just when it's too little" {
  set_time_limit(2m)
  (tons, most) = each((476, 355), (480, 367))
  yard = walled([Span(42, 20, 42, 60)], height: 9.0)
  (first, second) = (cone(50, 40, tons: tons), cone(60, 50, tons: 48, id: 2, arrives: march_1 + 1))
  demand = arrivals(Survey(Plan { yard, cargoes: [first, second] }))[1].in_the_way[0].demand()
  expect demand == :late(tons - most, 4, tons - most)
  for left in 354..370 {
    clashes = Survey(Plan { yard, cargoes: [Cargo { ..first, rate: tons - left }, second] }).clashes
    expect clashes.map(clash => clash.approach.tenths_of_a_metre())
      == if left > most { [29].list() } else { [] }
  }
}

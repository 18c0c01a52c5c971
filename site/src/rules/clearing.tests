import ./plan { Plan }
import ./samples { cone, monday }

fn summary(cargoes: List<Cargo>) -> List<(Int, List<(Int, Timing)>)> {
  arrivals(Survey(Plan { cargoes })).map(arrival => {
    (arrival.cargo.id, arrival.in_the_way.map(blocker => (blocker.cargo.id, blocker.timing)))
  })
}

test "a heap has to be gone by the day before the ship that needs its ground" {
  (day, expected) = each(
    (3, Timing.late(2, 334)),
    (4, Timing.late(1, 250)),
    (5, Timing.in_time(0)),
    (8, Timing.in_time(3)),
  )
  cargoes = [cone(60, 40, id: 2, arrives: monday + day), cone(50, 40, tons: 1000)]
  expect summary(cargoes) == [(1, []), (2, [(1, expected)])]
}

test "a heap that's outside the gap needn't clear" {
  expect summary([cone(50, 40), cone(74, 40, id: 2, arrives: monday + 1)]) == [(1, []), (2, [])]
}

test "cargoes that arrive together are in each other's way" {
  expect summary([cone(50, 40), cone(60, 40, id: 2)])
    == [(1, [(2, :same_day)]), (2, [(1, :same_day)])]
}

test "only the tons that were heaped have to be cleared" {
  cargoes = [cone(50, 18, tons: 9000), cone(50, 30, id: 2, arrives: monday + 1)]
  expect arrivals(Survey(Plan { cargoes }))[1].in_the_way[0].tons == 1044
}

// Cones of 4.57 m radius. Those in one bay overlap, neighbors are 1.86 m apart, and the rest clear.
type Bay = Int where 0 <= it <= 3
type Offset = Int where 0 <= it <= 6
type Short = Int where 1 <= it <= 4
type Visits = List<(Bay, Offset, Short)> where it.size <= 5

test "clearing each late heap as it's told to leaves warnings only for ships of the same day" (
  visits: Visits,
) {
  var cargoes = List.filled_by(visits.size, id => {
    (bay, offset, stay) = visits[id]
    cone(50 + 11 * bay, 40, tons: 100, id: id, arrives: monday + offset, stay: stay)
  })

  for ship in arrivals(Survey(Plan { cargoes })) {
    (bay, offset, _) = visits[ship.cargo.id]
    expected = cargoes.map(cargo => cargo.id).filter(id => {
      id != ship.cargo.id and (visits[id].0 - bay).abs() <= 1 and visits[id].1 <= offset
    })

    expect ship.in_the_way.map(blocker => blocker.cargo.id).sorted() == expected
    for blocker in ship.in_the_way {
      edit cargo = cargoes[blocker.cargo.id]
      if blocker.timing is :late(_, _) and cargo.is_within_stay(ship.cargo.arrives) {
        cargo.clear_for(ship.cargo.arrives)
      }
    }
  }

  for clash in Survey(Plan { cargoes }).clashes {
    expect cargoes[clash.first].arrives == cargoes[clash.second].arrives
  }
}

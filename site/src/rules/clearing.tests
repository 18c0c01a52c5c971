import ./plan { Plan }
import ./samples { cone, monday }

fn summary(cargoes: List<Cargo>) -> List<(Int, List<(Int, Timing)>)> {
  arrivals(Survey(Plan { cargoes })).map(arrival => {
    (arrival.cargo.id, arrival.in_the_way.map(blocker => (blocker.cargo.id, blocker.timing)))
  })
}

test "a heap has to be gone by the day before the ship that needs its ground" {
  (day, expected) = each(
    (3, Timing.late(2, 334)),
    (4, Timing.late(1, 250)),
    (5, Timing.in_time(0)),
    (8, Timing.in_time(3)),
  )
  cargoes = [cone(60, 40, id: 2, arrives: monday + day), cone(50, 40, tons: 1000)]
  expect summary(cargoes) == [(1, []), (2, [(1, expected)])]
}

test "a heap that's outside the gap needn't clear" {
  expect summary([cone(50, 40), cone(74, 40, id: 2, arrives: monday + 1)]) == [(1, []), (2, [])]
}

test "cargoes that arrive together are in each other's way" {
  expect summary([cone(50, 40), cone(60, 40, id: 2)])
    == [(1, [(2, :same_day)]), (2, [(1, :same_day)])]
}

test "only the tons that were heaped have to be cleared" {
  cargoes = [cone(50, 18, tons: 9000), cone(50, 30, id: 2, arrives: monday + 1)]
  expect arrivals(Survey(Plan { cargoes }))[1].in_the_way[0].tons == 1046
}

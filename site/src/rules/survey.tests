import ./geometry { Span }
import ./samples { cone, march_1, walled }

fn pairs(plan: Plan) -> List<(Int, Int)> {
  Survey(plan).clashes.map(clash => (clash.first, clash.second))
}

test "cones of 10 m radius clash when their middles are 22 m apart, and not at 24" {
  cargoes = [cone(50, 40), cone(74, 40, id: 2), cone(96, 40, id: 3)]
  expect pairs(Plan { cargoes }) == [(1, 2)]
  expect pairs(Plan { cargoes, gap: 4.5 }) == [(0, 1), (1, 2)]
  expect pairs(Plan { cargoes, gap: 1.0 }) == []
}

test "one shared day is a clash, whichever cargo is listed first" {
  (offset, count) = each((-5, 0), (-4, 1), (0, 1), (4, 1), (5, 0), (20_000, 0))
  cargoes = [cone(50, 40), cone(50, 40, id: 2, arrives: march_1 + offset)]
  expect pairs(Plan { cargoes }).size == count
}

test "the totals count what has no room" {
  cargoes = [cone(50, 40, tons: 1000), cone(50, 3, tons: 250, id: 2)]
  expect Survey(Plan { cargoes }).totals() == Totals { arriving: 1250, heaped: 1000, no_room: 250 }
  expect Survey(Plan { cargoes: [] }).totals() == Totals { arriving: 0, heaped: 0, no_room: 0 }
}

test "a known lot isn't used once the quay has changed" {
  before = Survey(Plan { cargoes: [cone(50, 40)] })
  weaker = Plan { ..before.plan, yard: Yard { load_limit: 3.0 } }
  expect Survey(weaker, before).totals().heaped == 27
}

test "a day's known heap isn't used once the day, its cargo or the quay has changed" {
  cargo = Cargo { ..cone(50, 40), rate: 100 }
  known = Survey(Plan { cargoes: [cargo] }).lots_on(march_1 + 2)
  yard = walled([Span(54, 20, 54, 60)], height: 12.0)
  (plan, day) = each(
    (Plan { cargoes: [cargo] }, 2),
    (Plan { cargoes: [cargo] }, 3),
    (Plan { cargoes: [Cargo { ..cargo, crest: Span(60, 40, 60, 40) }] }, 2),
    (Plan { yard, cargoes: [cargo] }, 2),
  )
  afresh = Lot(plan.yard, Cargo { ..plan.cargoes[0], tons: 1047 - 100 * day })
  expect Survey(plan).lots_on(march_1 + day, known).map(lot => lot.footprint) == [afresh.footprint]
}

test "a known clash isn't used once either cargo, their order or the gap has changed" {
  (a, b, far) = (cone(50, 40), cone(72, 40, id: 2, arrives: march_1 + 2), cone(150, 40, id: 3))
  before = Survey(Plan { cargoes: [a, b, far] })
  plan = each(
    Plan { cargoes: [a, b, Cargo { ..far, tons: 5 }] },
    Plan { cargoes: [Cargo { ..a, rate: 400 }, b, far] },
    Plan { cargoes: [a, Cargo { ..b, tons: 5 }, far] },
    Plan { cargoes: [a, far, b] },
    Plan { cargoes: [a, b, far], gap: 1.0 },
  )
  expect Survey(plan, before).clashes == Survey(plan).clashes
}

test "the distance that's given is the least, and is rounded down to a tenth of a metre" {
  // The ridge's nearer end is 12 m from the cone's middle. They run 3.91 m and 4.57 m, and each is
  // marked 0.2 m further out, which leaves 3.12 m.
  ridge = Cargo { ..cone(0, 0, tons: 368, id: 2), crest: Span(82, 40, 62, 40) }
  [clash] = Survey(Plan { cargoes: [cone(50, 40, tons: 100), ridge], gap: 9.0 }).clashes
    else panic("there should be one")
  expect clash.approach.tenths_of_a_metre() == 31
}

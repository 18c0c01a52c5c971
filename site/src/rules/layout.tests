import ./example
import ./samples { march_1 }
import ./survey { Survey }

test "adding an item and removing it leaves the plan as it was" (kind: Kind) {
  var plan = example.plan(march_1)
  item = next_item(plan, kind)
  expect span_of(plan, item) is none
  add(edit plan, item, march_1)
  expect span_of(plan, item) is not none
  remove(edit plan, item)
  expect plan == example.plan(march_1)
}

test "three cargoes that are added to an empty quay fit, and are clear of each other" {
  var plan = Plan { cargoes: [] }
  for _ in 0..3 { add(edit plan, next_item(plan, :cargo), march_1) }
  survey = Survey(plan)
  expect plan.cargoes.map(cargo => cargo.name) == ["Salt", "Gravel", "Iron ore"]
  expect survey.clashes.is_empty() and survey.totals().no_room == 0
}

test "each grip moves its own part of a line, up to the quay's edge" {
  line = Span(10, 20, 30, 25)
  expect moved(line, :whole, -50, 3, Yard {}) == Span(0, 23, 20, 28)
  expect moved(line, :start, -50, 3, Yard {}) == Span(0, 23, 30, 25)
  expect moved(line, :end, 5, 99, Yard {}) == Span(10, 20, 35, 70)
}

test "a shorter quay brings in a heap that it would have left outside, but not the ground" {
  var plan = example.plan(march_1)
  plan.yard.length = 140
  expect gather(edit plan) == [Item { kind: :cargo, id: 3 }]
  expect plan.cargoes[2].crest == Span(112, 46, 140, 28)
  expect plan.yard.patches[0].diagonal == Span(168, 9, 190, 70)
  expect plan.yard.walls == example.plan(march_1).yard.walls
}

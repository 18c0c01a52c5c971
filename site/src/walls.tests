import test_tabs { BrowserTab, css, open_tab, wait }
import ./helpers {
  capacity, enter, is_covered, open_plan_view, pixel_of, chosen_ends, row, salt_along, to_clear,
  tons_of, totals, warnings,
}
import ./rules/cargo { Cargo }
import ./rules/geometry { Span }
import ./rules/plan { Plan }
import ./rules/samples { march_1, walled }
import ./rules/wall { Wall }
import ./rules/yard { Patch, Yard }

with test_tabs

test "raising the lowest wall makes room, until another wall is the limit" {
  tab = open_tab("/")
  tab.click("Walls")
  tab.click(css(".choice", text: "Wall 3"))
  enter(tab, "Wall height", "6")
  expect capacity(tab, 1)[1] == "Wall 2, 5.5 m high"
  expect totals(tab)[2] == "0 t"
}

test "a heap spreads past where a wall was removed" {
  tab = open_plan_view()
  expect not is_covered(tab, 48, 37)
  tab.click("Walls")
  tab.click(css(".choice", text: "Wall 3"))
  tab.click("Remove wall")
  expect is_covered(tab, 48, 37)
}

test "weak ground that's stretched under the ore cuts what it holds" {
  tab = open_tab("/")
  tab.click("Weak ground")
  enter(tab, "Load limit here", "12.5")
  tab.click("Exact position")
  enter(tab, "Start, along the quay", "150")
  expect capacity(tab, 2) == ["3,189 t", "The ground, 12.5 t/m²"]
  expect tab.attribute(css(".patch"), "x") == "149.5"
    and tab.attribute(css(".patch"), "width") == "41"
  expect tab.texts(css(".patch-words")) == ["Max 12.5 t/m²"]
}

test "weak ground is where it was once a mistyped quay length has been put right" {
  tab = open_tab("/")
  tab.click("Quay")
  for length in ["170", "190"] { enter(tab, "Quay length", length) }
  expect tab.attribute(css(".patch"), "x") == "167.5"
  expect capacity(tab, 2) == ["14,924 t", "The ground, 25.0 t/m²"]
}

test "weak ground that's off a smaller quay can still be chosen and removed" {
  tab = open_tab("/")
  tab.click("Quay")
  enter(tab, "Quay length", "100")
  tab.press_in("Move Patch 1", "enter")
  expect chosen_ends(tab) == "168 9 190 70"
  tab.click("Remove patch")
  expect tab.count(css(".patch")) == 0
}

// The road's edge is 9.5 m from the peak, so h = 5.94, which makes 561 m³.
test "a road whose limit is 0 is kept clear, right up to the edge that's drawn" {
  yard = Yard { patches: [Patch { id: 1, diagonal: Span(110, 0, 120, 70), limit: 0.0 }] }
  tab = open_plan_view(Plan { yard, cargoes: [salt_along(Span(100, 40, 100, 40))] })
  expect tab.attribute(css(".patch"), "x") == "109.5"
  expect capacity(tab, 0) == ["671 t", "The ground, 0.0 t/m²"]
}

const ridge_to_wall = Plan {
  yard: walled([Span(100, 25, 100, 55)], height: 6.0),
  cargoes: [salt_along(Span(80, 40, 100, 40))],
}

// h = 6 and r = 9.60, so 19.5 m of ridge and half a cone make 1,413 m³, or about 1,696 t.
test "a ridge that ends on a wall stays on its own side" {
  tab = open_plan_view(ridge_to_wall)
  expect row(tab, 0)[2..] == ["5,000 t", "1,693 t", "3,307 t", "1,693 t", "Wall 1, 6.0 m high"]
  expect is_covered(tab, 97, 40) and not is_covered(tab, 103, 40)
}

test "a ridge to a wall holds the same with a lower stacker, a longer wall or a shorter or mirrored crest" {
  set_time_limit(2m)
  var plan = ridge_to_wall
  match each(0..4) {
    0 => plan.yard.stacker_height = 7.0
    1 => plan.yard.walls[0].line = Span(100, 10, 100, 69)
    2 => plan.cargoes[0].crest = Span(80, 40, 99, 40)
    else => plan.cargoes[0].crest = Span(100, 40, 120, 40)
  }

  expect capacity(open_plan_view(plan), 0) == ["1,693 t", "Wall 1, 6.0 m high"]
}

test "the capacity map stops a ridge at a wall" {
  var plan = ridge_to_wall
  plan.yard.walls[0].line = Span(105, 28, 105, 58)
  tab = open_plan_view(plan)
  tab.click("Capacity map")
  wait(2s)

  // With its middle at (95, 43), the ridge would end on the wall.
  expect tab.texts(css(".trial[transform^='translate(95 43)']")) == ["1,693"]
}

test "a cargo that's well behind the wall isn't near the ridge" {
  cargoes = [
    salt_along(Span(80, 40, 100, 40), tons: 1600),
    salt_along(Span(114, 40, 114, 40), tons: 300, id: 2),
  ]
  tab = open_plan_view(Plan { ..ridge_to_wall, cargoes })
  expect warnings(tab) == []
  expect to_clear(tab) == ["Nothing is in its way.", "Nothing is in its way."]
}

test "a ridge that crosses a wall lies on both sides" {
  tab = open_plan_view(Plan { ..ridge_to_wall, cargoes: [salt_along(Span(80, 40, 110, 40))] })
  expect capacity(tab, 0) == ["2,696 t", "Wall 1, 6.0 m high"]
  expect is_covered(tab, 97, 40) and is_covered(tab, 103, 40)
}

fn ore_behind_a_wall(x: Int, y: Int) -> Plan {
  ore = Cargo { ..Cargo(2, :ore, march_1, Span(x, y, x, y)), tons: 20 }
  Plan {
    yard: walled([Span(108, 10, 108, 40)], height: 12.0),
    cargoes: [salt_along(Span(100, 40, 100, 40)), ore],
  }
}

// The salt runs 18.8 m, the ore's radius is 2.1 m, and the way between their peaks is 23.5 m.
test "salt that has run round a wall to within the gap of the ore gets a warning" {
  tab = open_plan_view(ore_behind_a_wall(113, 26))
  allowed = List.filled_by(
    14,
    i => ["Salt and Iron ore: {(1.4 + F64(i) / 10.0).to_fixed(1)} m apart"].list(),
  )
  expect allowed.has(warnings(tab))
  expect to_clear(tab) == [
    "Iron ore arrives that day too, so one of the heaps has to move.",
    "Salt arrives that day too, so one of the heaps has to move.",
  ]
}

test "salt that has run round a wall but is over 5 m from the ore gets no warning" {
  expect warnings(open_plan_view(ore_behind_a_wall(115, 23))) == []
}

// The crest comes to the face at y = 40.53, which is 0.46 m from the nearest square beside it.
test "a ridge that crosses a wall between two squares is as high as the wall, and no higher" {
  plan = Plan { ..ridge_to_wall, cargoes: [salt_along(Span(90, 39, 121, 44), tons: 20_000)] }
  tab = open_plan_view(plan)
  expect capacity(tab, 0)[1] == "Wall 1, 6.0 m high"
  expect tab.texts(css(".profile dd"))[0] == "6.0 m"
}

test "a slit between two walls is drawn shut if it counts as shut, and open if it doesn't" {
  (start, y, is_shut) = each((41, 40, true), (43, 41, false))
  yard = walled([Span(100, 20, 100, 40), Span(101, start, 101, 60)], height: 6.0)
  tab = open_plan_view(Plan { yard, cargoes: [] })

  // This is halfway between the middles of two squares.
  (a, b) = (pixel_of(tab, 100, y), pixel_of(tab, 101, y + 1))
  color = tab.color_at(css("#heaps"), (a.0 + b.0) / 2.0, (a.1 + b.1) / 2.0)
  expect color.a == if is_shut { 255 } else { 0 }
}

const tall = Wall { id: 1, line: Span(20, 40, 180, 40), height: 8.0 }
const divider = Wall { id: 2, line: Span(100, 40, 100, 69), height: 2.0 }

fn open_salt_among(walls: List<Wall>, x: Int, y: Int) -> BrowserTab {
  open_plan_view(Plan { yard: Yard { walls }, cargoes: [salt_along(Span(x, y, x, y), tons: 3000)] })
}

test "a divider against the back of a wall takes no room from the salt in front" {
  set_time_limit(2m)
  tab = open_salt_among([divider, tall], 100, 34)
  tab.click("Walls")
  tab.click(css(".choice", text: "Wall 2"))
  for height in ["2", "0.5", "8"] {
    enter(tab, "Wall height", height)
    expect capacity(tab, 0) == ["3,406 t", "Wall 1, 8.0 m high"] and warnings(tab) == []
  }

  tab.click("Remove wall")
  expect capacity(tab, 0) == ["3,406 t", "Wall 1, 8.0 m high"]
}

test "a divider behind a slanting wall takes no room from the salt in front" {
  set_time_limit(2m)
  (front, behind, x, y, room) = each(
    (Span(40, 10, 99, 69), Span(71, 40, 100, 40), 66, 44, "2,970 t"),
    (Span(68, 10, 72, 69), Span(71, 47, 100, 47), 64, 40, "3,410 t"),
  )
  tab = open_salt_among([Wall { ..tall, line: front }, Wall { ..divider, line: behind }], x, y)
  expect capacity(tab, 0) == [room, "Wall 1, 8.0 m high"]
}

test "a divider still limits salt that it sticks out into, or that's tipped on its side" {
  set_time_limit(2m)
  (start, x, y, room) = each((37, 100, 34, "106 t"), (40, 106, 50, "413 t"))
  tab = open_salt_among([tall, Wall { ..divider, line: Span(100, start, 100, 69) }], x, y)
  expect capacity(tab, 0) == [room, "Wall 2, 2.0 m high"]
}

test "salt that runs round a short wall is limited where it gets to the divider" {
  tab = open_salt_among([Wall { ..tall, line: Span(96, 40, 104, 40) }, divider], 100, 34)
  [room, limit] = capacity(tab, 0) else panic("there are two cells")
  expect 2000 <= tons_of(room) <= 2400 and limit == "Wall 2, 2.0 m high"
}

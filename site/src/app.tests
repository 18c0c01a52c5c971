import json
import test_tabs { css, open_tab }
import ./helpers { enter, open_plan_view, pick, reasons, row, salt_cone, stock, totals, warnings }
import ./rules/cargo { Cargo }
import ./rules/geometry { Span }
import ./rules/plan { Plan }
import ./rules/samples { largest_quay, march_1 }

with test_tabs

// A ridge of length L and height h, with r = h / tan(slope), has a volume of Lrh + πr²h/3. The page
// says a little less, here and in the other tests, by as much as rules/open_ground.tests allows.
test "the table says where every ton goes, and what each position holds" {
  tab = open_tab("/")

  // L = 14.56, h = 14 and r = 22.40 make 11,926 m³, at 1.2 t/m³.
  expect row(tab, 0) == [
    "Salt",
    "Mar 1 – Mar 8",
    "11,000 t",
    "11,000 t",
    "0 t",
    "14,302 t",
    "The stacker, 14.0 m high",
  ]

  // There's no formula for the gravel in its bay. Adding it up on 10 cm squares gives 9,559 t.
  expect row(tab, 1)
    == ["Gravel", "Mar 3 – Mar 13", "10,500 t", "9,553 t", "947 t", "9,553 t", "Wall 3, 4.0 m high"]

  // L = 33.29, h = 10 and r = 12.80 make 5,976 m³, at 2.5 t/m³.
  expect row(tab, 2) == [
    "Iron ore",
    "Mar 7 – Mar 15",
    "14,000 t",
    "14,000 t",
    "0 t",
    "14,924 t",
    "The ground, 25.0 t/m²",
  ]
  expect totals(tab) == ["35,500 t", "34,553 t", "947 t"]
}

test "the steps in README.md mend the plan that the page opens with" {
  tab = open_tab("/")
  tab.click("Walls")
  tab.click(css(".choice", text: "Wall 3"))
  enter(tab, "Wall height", "6")
  expect row(tab, 1)[2..6] == ["10,500 t", "10,500 t", "0 t", "10,762 t"]
  tab.click("Collect Salt at 406 t a day")
  expect warnings(tab) == []
  expect tab.is_visible("Every ton has room, and every cargo keeps its distance.")
}

test "a heading sorts the table and then reverses it, which leaves nothing to undo" {
  tab = open_tab("/")
  for names in ["Gravel, Salt, Iron ore", "Iron ore, Salt, Gravel"] {
    tab.click("Position holds")
    expect tab.texts(css(".manifest .swatch")).join(", ") == names and tab.is_disabled("Undo")
  }
}

test "starting with the plan that's open says so, and leaves nothing to undo" {
  tab = open_tab("/")
  pick(tab, "Start with the example")
  expect tab.is_visible("That plan is already open.") and tab.is_disabled("Undo")
}

test "the page fits a phone" {
  tab = open_tab("/")
  tab.resize(360, 740)
  expect not tab.overflows_horizontally(css("html"))
}

test "the largest quay takes the largest cargoes, one on top of another" {
  set_time_limit(2m)
  salt = Cargo { ..Cargo(1, :salt, 20_900, Span(100, 100, 300, 100)), tons: 1_000_000, slope: 15.0 }
  ore = Cargo { ..salt, id: 2, name: "Ore", density: 8000, slope: 60.0 }
  tab = open_tab("/")
  tab.set_reduced_motion(true)
  tab.store(:local, "plan", json.encode(Plan { yard: largest_quay, cargoes: [salt, ore] }))
  tab.reload()
  expect totals(tab)[0] == "2,000,000 t"
  expect warnings(tab)[..2] == ["Salt and Ore overload the quay", "Salt and Ore: touching"]
}

test "the largest heaps are drawn down through the longest stays" {
  set_time_limit(2m)
  first = Cargo {
    ..salt_cone(400_000, 300),
    slope: 15.0,
    stay: 999,
    crest: Span(100, 100, 120, 100),
  }

  second = Cargo {
    ..first,
    id: 2,
    name: "More",
    arrives: march_1 + 2,
    crest: Span(280, 100, 300, 100),
  }

  tab = open_plan_view(Plan { yard: largest_quay, cargoes: [first, second] })

  // The toes are 78.5 m from the crests with 201,700 t, which is some 660 days on, in December
  // 2028.
  expect reasons(tab)[0].starts_with("They're too close Mar 3 – Dec ")
  tab.type("Day", "998")
  expect row(tab, 0)[1] == "Mar 1 – Nov 23, 2029" and stock(tab, 0) == ["299,400 t", "100,600 t"]
}

test "random use doesn't break the page" {
  set_time_limit(2m)
  tab = open_tab("/")
  tab.set_reduced_motion(true)
  tab.run_random_steps(120)
}

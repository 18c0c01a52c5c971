import test_tabs { css, role, wait }
import ./helpers {
  begin_drag, day_shown, drag, enter, open_plan_view, ore_cone, reasons, salt_cone, show_march,
  to_clear, warnings,
}
import ./rules/cargo { Cargo }
import ./rules/geometry { Span }
import ./rules/plan { Plan }
import ./rules/yard { Patch, Yard }

with test_tabs

// The crests are 34.23 m apart, and the toes are 20.25 m and 12.44 m from them, which leaves 1.54
// m. Each toe is marked 0.2 m further out than it is.
test "a clash is listed on every day, and marked on the days that it happens" {
  tab = open_plan_view()
  tab.type("Day", "0")
  expect warnings(tab) == ["Salt and Iron ore: 1.1 m apart", "Gravel: no room for 947 t"]
  expect reasons(tab) == [
    "Both are on the quay Mar 7 – Mar 8, and should be 3.0 m apart.",
    "More would spill over Wall 3. Raise it, or move it or the heap.",
  ]
  expect tab.texts(css(".totals dd"))[3] == "2"
  expect tab.count(css(".clash")) == 0 and tab.count(css(".absent")) == 2
  expect tab.attribute(css(".gap"), "stroke-width") == "6"
  tab.click("Show Salt and Iron ore: 1.1 m apart")
  expect day_shown(tab).contains("March 7") and tab.texts(css(".clash")) == ["1.1 m apart"]
}

test "a clash ends when the heap is moved, the cargo leaves sooner or the gap is less" {
  tab = open_plan_view()
  match each(0..3) {
    0 => drag(tab, (87, 50), (85, 50))
    1 => enter(tab, "Days on the quay", "6")
    else => {
      tab.click("Quay")
      enter(tab, "Gap between cargoes", "1")
    }
  }

  expect warnings(tab) == ["Gravel: no room for 947 t"]
  drag(tab, (46, 50), (48, 50))
  expect tab.is_visible("Every ton has room, and every cargo keeps its distance.")
}

test "ore that's dragged onto the salt touches it, and overloads the quay" {
  tab = open_plan_view()
  drag(tab, (142, 42), (108, 38))
  expect warnings(tab)[..2]
    == ["Salt and Iron ore overload the quay", "Salt and Iron ore: touching"]

  // The peaks are on one spot: 12.66 m at 1.2 t/m³, and 9.73 m at 2.5 t/m³.
  expect reasons(tab)[0] == "From Mar 7 they put 39.6 t/m² on ground that bears 25.0 t/m²."
}

// To keep 3 m from the ore, the salt's toe has to come in by 1.46 m, which takes 1,931 t. A metre
// more would take 3,119 t.
test "some of the salt must go before the ore's ship, and a button clears it all" {
  tab = open_plan_view()
  expect to_clear(tab) == [
    "Nothing is in its way.",
    "Nothing is in its way.",
    "Salt: 2,434 t must go by Mar 6. It's 2 days late, and 406 t a day would do.",
  ]
  tab.click("Clear Salt by Mar 6")
  expect to_clear(tab)[2] == "Salt: 2,434 t must go by Mar 6. It goes just in time."
  expect warnings(tab) == ["Gravel: no room for 947 t"]
  enter(tab, "Days on the quay", "5")
  expect to_clear(tab)[2] == "Salt: 2,434 t must go by Mar 6. It goes with 1 day to spare."
}

test "a button sets the rate, which is enough and no more, and one Undo takes it back" {
  tab = open_plan_view()
  tab.click("Collect Salt at 406 t a day")
  expect warnings(tab) == ["Gravel: no room for 947 t"]
  expect to_clear(tab)[2] == "Salt: 2,434 t must go by Mar 6. It goes just in time."
  tab.click("Undo")
  expect tab.value(role(:field, "Collected a day")) == "0" and tab.is_disabled("Undo")
  enter(tab, "Collected a day", "405")
  expect warnings(tab) == ["Salt and Iron ore: 2.9 m apart", "Gravel: no room for 947 t"]
  expect to_clear(tab)[2]
    == "Salt: 2,434 t must go by Mar 6. It's 1 day late, and 406 t a day would do."
}

test "the rate allows for weekends and the wait, and there's none without a collection day" {
  tab = open_plan_view()
  tab.click("Collect at weekends")
  expect tab.texts(css(".arrivals button"))
    == ["Collect Salt at 487 t a day", "Clear Salt by Mar 6"]
  enter(tab, "Days before collection", "5")
  expect to_clear(tab)[2]
    == "Salt: 2,434 t must go by Mar 6. It's 2 days late, and no collection day comes before this ship."
  expect tab.texts(css(".arrivals button")) == ["Clear Salt by Mar 6"]
}

// The real heaps are 3 m apart once 3,364 t have gone, and 4 m once 4,092 t have.
test "the days are counted to the first morning on which enough has gone" {
  (date, timing) = each(
    (2, "It's 2 days late, and 3,667 t a day would do."),
    (4, "It goes just in time."),
    (6, "It goes with 2 days to spare."),
  )
  tab = open_plan_view(Plan { cargoes: [salt_cone(8000, 1500), ore_cone(2000, 91, date)] })
  expect to_clear(tab)[1] == "Salt: 3,667 t must go by Mar {date - 1}. {timing}"
}

test "all of a heap must go before a ship that tips on the same spot" {
  tab = open_plan_view(Plan { cargoes: [salt_cone(5000, 1000), ore_cone(200, 60, 4)] })
  expect to_clear(tab)[1]
    == "Salt: all 5,000 t must go by Mar 3. It's 2 days late, and 1,667 t a day would do."
}

test "ships are listed as they arrive, and the next is the first after the day that's shown" {
  tab = open_plan_view()
  tab.type("Day", "0")
  expect tab.texts(css(".arrivals li:has(.badge) strong")) == ["Nordic Stone"]
  enter(tab, "Arrives", "2027-03-07")
  expect tab.texts(css(".arrivals strong")) == ["Nordic Stone", "Arklow Tern", "Cape Kestrel"]
  expect to_clear(tab)[2] == "Salt arrives that day too, so one of the heaps has to move."
}

// The ore's radius is 9.93 m, and the salt's 20.23, 18.53 and 16.45 m on March 2, 3 and 4. That
// leaves 0.84, 2.54 and 4.62 m between them, and their marks take about 0.45 m of it.
test "a gap warning has just the days when they're too close, and each day has its own distance" {
  tab = open_plan_view(Plan { cargoes: [salt_cone(8000, 1500), ore_cone(2000, 91, 2)] })
  expect warnings(tab) == ["Salt and Iron ore: touching"]
  expect reasons(tab) == ["They're too close Mar 2 – Mar 3, and should be 3.0 m apart."]
  for (date, marked) in [(1, ""), (2, "touching"), (3, "2.1 m apart"), (4, "")] {
    show_march(tab, date)
    expect tab.texts(css(".pill-bad")).join("") == marked
  }

  tab.click(css(".choice", text: "Iron ore"))
  enter(tab, "Arrives", "2027-03-04")
  expect warnings(tab) == []
}

// The ore has 1,000 t on March 3, with a radius of 7.88 m, which leaves 4.59 m.
test "a warning ends sooner if the later heap is collected too" {
  ore = Cargo { ..ore_cone(2000, 91, 2), rate: 1000 }
  tab = open_plan_view(Plan { cargoes: [salt_cone(8000, 1500), ore] })
  expect reasons(tab) == ["They're too close Mar 2, and should be 3.0 m apart."]
}

// On March 3 the salt's 3,000 t are 9.77 m high, and the ore is 3.60 m. A day later it's 8.54 m.
test "the joint load goes by what's left when the second ship comes" {
  tab = open_plan_view(Plan { cargoes: [salt_cone(5000, 1000), ore_cone(200, 60, 3)] })
  expect reasons(tab)[0] == "From Mar 3 they put 20.8 t/m² on ground that bears 20.0 t/m²."
  tab.click(css(".choice", text: "Iron ore"))
  enter(tab, "Arrives", "2027-03-04")
  expect warnings(tab) == ["Salt and Iron ore: touching"]
  expect reasons(tab) == ["Both are on the quay Mar 4 – Mar 5, and should be 3.0 m apart."]
}

// The patch's edge is 8.5 m from both peaks. Two cones of 1,880 t have a radius of 9.72 m, so each
// is 0.96 m deep there, which makes 4.78 t/m². The others make 5.57, 3.53 and 2.41.
test "two lots of ore that overload a patch's edge are warned of, with the load there" {
  set_time_limit(2m)
  (tons, least) = each((1880, some(4.7)), (2000, some(5.5)), (1700, some(3.4)), (1550, none))
  patch = Patch { id: 1, diagonal: Span(69, 10, 100, 69), limit: 3.0 }
  cargoes = [1, 2].map(id => Cargo { ..ore_cone(tons, 60, 1), id })
  tab = open_plan_view(Plan { yard: Yard { load_limit: 60.0, patches: [patch] }, cargoes })
  load = least else {
    expect warnings(tab) == ["Iron ore and Iron ore: touching"]
    return
  }

  expect warnings(tab)
    == ["Iron ore and Iron ore overload the quay", "Iron ore and Iron ore: touching"]
  allowed = [0.0, 0.1, 0.2, 0.3].map(more => {
    "From Mar 1 they put {(load + more).to_fixed(1)} t/m² on ground that bears 3.0 t/m²."
  })

  expect allowed.has(reasons(tab)[0])
}

// With the ore 3 m nearer, there's 1.62 m between them on March 4, and 4.19 m a day later.
test "a warning follows a drag, and its days and the ship's figures follow once that rests" {
  tab = open_plan_view(Plan { cargoes: [salt_cone(8000, 1500), ore_cone(2000, 91, 2)] })
  show_march(tab, 4)
  before = (reasons(tab), to_clear(tab))
  begin_drag(tab, (91, 45), (88, 45))
  expect tab.texts(css(".pill-bad")) == ["1.2 m apart"]
  expect (reasons(tab), to_clear(tab)) == before and tab.count(css(".behind")) == 1
  if each(true, false) { wait(300ms) } else { tab.pointer_up() }
  expect reasons(tab) == ["They're too close Mar 2 – Mar 4, and should be 3.0 m apart."]
  expect to_clear(tab)[1].contains("3 days late") and tab.count(css(".behind")) == 0
}

test "a drag that's canceled after a rest leaves the figures as they were" {
  tab = open_plan_view()
  before = to_clear(tab)
  begin_drag(tab, (87, 50), (83, 50))
  wait(300ms)
  expect to_clear(tab)[2] == "Nothing is in its way."
  tab.press("escape")
  expect to_clear(tab) == before
}

test "a ship's figures follow each press of an arrow key, and one that's held once it rests" {
  tab = open_plan_view()
  before = to_clear(tab)
  tab.focus("Move Salt")
  tab.key_down("left")
  after_one = to_clear(tab)
  tab.key_repeat("left")
  expect after_one != before and to_clear(tab) == after_one
  tab.key_up("left")
  wait(300ms)
  expect to_clear(tab)[2] == "Nothing is in its way."
}

test "the load on a patch's edge goes by what's left of the first ore when the second comes" {
  patch = Patch { id: 1, diagonal: Span(69, 10, 100, 69), limit: 3.0 }
  cargoes = [Cargo { ..ore_cone(2000, 60, 1), id: 1, rate: 300 }, ore_cone(1880, 60, 2)]
  tab = open_plan_view(Plan { yard: Yard { load_limit: 60.0, patches: [patch] }, cargoes })
  expect reasons(tab)[0] == "From Mar 2 they put 4.2 t/m² on ground that bears 3.0 t/m²."
  tab.click(css(".choice:nth-child(2)"))
  enter(tab, "Arrives", "2027-03-04")
  expect warnings(tab) == ["Iron ore and Iron ore: touching"]
}

test "a ship is told of a heap for a week after lorries have emptied it" {
  (date, told) = each(
    (12, "Salt: all 5,000 t must go by Mar 11. It goes with 6 days to spare."),
    (13, "Nothing is in its way."),
  )
  tab = open_plan_view(Plan { cargoes: [salt_cone(5000, 1000), ore_cone(200, 60, date)] })
  expect to_clear(tab)[1] == told
}

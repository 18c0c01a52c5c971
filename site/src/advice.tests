// What the page says is stopping a heap, and what to do about it.
import test_tabs { BrowserTab, css }
import ./helpers { capacity, enter, open_plan_view, reasons, salt_along }
import ./rules/geometry { Span }
import ./rules/plan { Plan }
import ./rules/samples { walled }
import ./rules/yard { Yard }

with test_tabs

fn open_salt_at(y: Int, yard: Yard = Yard {}) -> BrowserTab {
  open_plan_view(Plan { yard, cargoes: [salt_along(Span(100, y, 100, y), tons: 10_000)] })
}

test "each kind of limit has its own advice for the tons with no room" {
  set_time_limit(2m)
  (y, yard, room, advice) = each(
    (
      40,
      Yard {},
      "8,824 t",
      "The stacker can't tip any higher. Stretch the heap into a longer ridge.",
    ),
    (60, Yard {}, "783 t", "More would run off the quay. Move the heap in, or put a wall there."),
    (
      18,
      Yard {},
      "783 t",
      "More would run onto the crane apron. Move the heap back, or put a wall there.",
    ),
    (
      40,
      Yard { load_limit: 6.0 },
      "400 t",
      "More would overload ground that bears 6.0 t/m². Move or stretch the heap.",
    ),
  )
  tab = open_salt_at(y, yard)
  expect capacity(tab, 0)[0] == room and reasons(tab) == [advice]
}

test "a heap that's tipped on a wall has no room, and is told to move" {
  tab = open_salt_at(40, walled([Span(90, 40, 110, 40)]))
  expect capacity(tab, 0) == ["0 t", "No ground to tip on"]
  expect reasons(tab) == ["It's being tipped on a wall. Move it to open ground."]
}

test "the stacker and the apron each become the limit as they're changed" {
  tab = open_salt_at(30)
  expect capacity(tab, 0) == ["8,354 t", "The crane apron"]
  tab.click("Quay")
  enter(tab, "Stacker height", "10")
  expect capacity(tab, 0) == ["3,214 t", "The stacker, 10.0 m high"]
  enter(tab, "Crane apron", "20")
  expect capacity(tab, 0) == ["783 t", "The crane apron"]
}

test "a patch that's stronger than the quay has the quay's limit, and says so" {
  tab = open_plan_view()
  tab.click("Weak ground")
  enter(tab, "Load limit here", "40")
  expect tab.is_visible("The quay's own limit of 25.0 t/m² is lower, so that applies here.")
  expect tab.texts(css(".patch-words")) == ["Max 25.0 t/m²"] and capacity(tab, 2)[0] == "14,924 t"
}

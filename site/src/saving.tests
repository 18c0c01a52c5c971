import test_tabs { css, open_tab, role }
import ./helpers {
  capacity, enter, open_file, open_plan_view, open_quay_form, pick, pixel_of, totals,
}

with test_tabs

test "a change can be undone and redone, and outlasts a reload" {
  tab = open_quay_form()
  expect tab.is_disabled("Undo")

  // The ore can now be only 5 m high, with r = 6.40, which makes 1,279.5 m³.
  enter(tab, "Ground load limit", "12.5")
  expect capacity(tab, 2) == ["3,189 t", "The ground, 12.5 t/m²"]
  tab.click("Undo")
  expect capacity(tab, 2)[0] == "14,924 t"
    and tab.value(role(:field, "Ground load limit")) == "25.0"
  tab.click("Redo")
  tab.reload()
  expect capacity(tab, 2)[0] == "3,189 t"
}

test "however a touch ends, what's shown then is what a reload brings back" {
  set_time_limit(8m)
  tab = open_plan_view()
  for ending in ["cancel", "escape", "lift"] {
    // These are the slider, a heap, a wall and a patch.
    for spot in [none, some((87, 48)), some((46, 50)), some((180, 60))] {
      target = if spot is none { "Tip more or less" } else { css(".picture") }
      (x, y) = spot.map(it => pixel_of(tab, it.0, it.1)) else (200.0, 14.0)
      before = tab.texts(css(".manifest td"))
      tab.finger_down(target, x, y)
      tab.finger_move(target, x - 90.0, y)
      expect tab.texts(css(".manifest td")) != before
      if ending == "escape" { tab.press("escape") }
      if ending == "cancel" { tab.cancel_touch() } else { tab.finger_up() }
      shown = tab.texts(css(".manifest td"))
      tab.reload()
      expect tab.texts(css(".manifest td")) == shown
      tab.store(:local, "plan", none)
      tab.reload()
      tab.click("Plan")
    }
  }
}

test "a figure that's blank, out of range or not a number changes nothing" {
  tab = open_quay_form()
  for text in ["", "-1", "201", "lots"] { enter(tab, "Ground load limit", text) }
  expect tab.is_disabled("Undo") and capacity(tab, 2)[0] == "14,924 t"
}

test "another tab's change shows here, and Undo can't erase it" {
  (here, there) = (open_quay_form(), open_quay_form())
  enter(here, "Ground load limit", "20")
  enter(there, "Ground load limit", "12.5")
  expect capacity(here, 2)[0] == "3,189 t" and here.is_disabled("Undo")
}

test "a saved plan that can't be read is reported" {
  tab = open_tab("/")
  tab.store(:local, "plan", "nonsense")
  tab.reload()
  expect tab.is_visible("The saved plan couldn't be read, so this is the example.")
  expect totals(tab)[0] == "35,500 t"
}

test "a plan that's saved to a file can be opened again" {
  tab = open_tab("/")
  enter(tab, "Tonnage", "500")
  pick(tab, "Save to a file")
  pick(tab, "Start with an empty quay")
  expect totals(tab)[0] == "0 t"
  open_file(tab, tab.downloads()[0].body)
  expect totals(tab)[0] == "25,000 t"
  pick(tab, "Start with the example")
  expect totals(tab)[0] == "35,500 t"
  tab.click("Undo")
  expect totals(tab)[0] == "25,000 t"
}

test "a file that isn't a plan changes nothing" {
  tab = open_tab("/")
  open_file(tab, `{"name": "left-pad"}`)
  expect tab.is_visible("That file isn't a plan, so nothing has changed.")
    and tab.is_disabled("Undo")
}

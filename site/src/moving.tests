import test_tabs { css, role }
import ./helpers {
  begin_drag, capacity, day_shown, drag, enter, is_covered, open_plan_view, pixel_of, chosen_ends,
  point_on_quay, row, warnings,
}

with test_tabs

test "a heap follows the pointer, and one Undo takes back the whole drag" {
  tab = open_plan_view()
  begin_drag(tab, (87, 50), (77, 68))

  // The crest now ends 10 m from the edge, so r = 10 and h = 6.25, which makes 1,564 m³.
  expect capacity(tab, 0) == ["1,873 t", "The quay's edge"]
  tab.pointer_up()
  expect is_covered(tab, 77, 58) and not is_covered(tab, 87, 40)
  expect chosen_ends(tab) == "70 56 84 60"
  tab.press("ctrl+z")
  expect chosen_ends(tab) == "80 38 94 42" and tab.is_disabled("Undo")
}

test "a knob stretches a ridge" {
  tab = open_plan_view()
  drag(tab, (80, 38), (74, 42))
  expect chosen_ends(tab) == "74 42 94 42"
}

test "Escape puts back what's being dragged, though the pointer moves on" {
  tab = open_plan_view()
  begin_drag(tab, (87, 50), (70, 50))
  tab.press("escape")
  point_on_quay(tab, 60, 50)
  tab.pointer_up()
  expect chosen_ends(tab) == "80 38 94 42" and tab.is_disabled("Undo")
}

test "a second finger doesn't take over a drag, and a canceled touch moves nothing" {
  tab = open_plan_view()
  ((salt_x, y), (ore_x, _)) = (pixel_of(tab, 87, 48), pixel_of(tab, 128, 48))
  tab.finger_down(css(".picture"), salt_x, y)
  tab.finger_move(css(".picture"), salt_x, y + 80.0)
  tab.finger_down(css(".picture"), ore_x, y, finger: 2)
  tab.finger_move(css(".picture"), ore_x, y + 100.0, finger: 2)
  tab.finger_up(finger: 2)
  expect capacity(tab, 0)[1] == "The quay's edge" and capacity(tab, 2)[0] == "14,924 t"
  tab.cancel_touch()
  expect capacity(tab, 0)[0] == "14,302 t" and tab.is_disabled("Undo")
}

test "a figure that's left typed is kept when another heap is pressed or touched" {
  tab = open_plan_view()
  tab.type(role(:field, "Tonnage"), "700")
  if each(true, false) { tab.tap("Move Gravel") } else { drag(tab, (26, 45), (26, 45)) }
  expect (row(tab, 0)[2], row(tab, 1)[2]) == ("700 t", "10,500 t")
  expect tab.value(role(:field, "Tonnage")) == "10500"
}

test "a wall moves whole, and its end snaps to another's" {
  tab = open_plan_view()
  drag(tab, (46, 50), (52, 50))
  expect chosen_ends(tab) == "52 26 52 56" and is_covered(tab, 48, 37)
  drag(tab, (52, 26), (47, 25))
  expect chosen_ends(tab) == "46 26 52 56"
}

test "the arrow keys move a heap by a metre, or by five with Shift" {
  tab = open_plan_view()
  tab.press_in("Move Iron ore", "right")
  tab.press("shift+down")
  expect chosen_ends(tab) == "129 51 157 33"
}

test "a figure that's past the quay's edge takes that end to the edge, and leaves the other" {
  tab = open_plan_view()
  expect chosen_ends(tab) == "80 38 94 42"
  enter(tab, "End, along the quay", "250")
  expect chosen_ends(tab) == "80 38 190 42"
}

test "each figure of any item's position changes only itself, and stays on the quay" {
  set_time_limit(2m)
  tab = open_plan_view()
  labels = [
    "Start, along the quay",
    "Start, from the water",
    "End, along the quay",
    "End, from the water",
  ]
  for page in ["Cargoes", "Walls", "Weak ground"] {
    tab.click(page)
    var figures = chosen_ends(tab).words().list().map(word => "{word}")
    for i, label in labels {
      edge = if label.contains("along") { 190 } else { 70 }
      for typed in [edge + 1, 400, 30] {
        enter(tab, label, "{typed}")
        figures[i] = "{min(typed, edge)}"
        expect chosen_ends(tab) == figures.join(" ")
      }
    }
  }
}

test "with the focus on a heap, keys change the day, and undo and redo a move" {
  tab = open_plan_view()
  expect day_shown(tab).contains("March 7,")
  tab.press_in("Move Salt", "]")
  expect day_shown(tab).contains("March 8,")
  for _ in 0..2 { tab.press("[") }
  expect day_shown(tab).contains("March 6,")
  for (key, distance) in [
    ("right", "touching"), ("ctrl+z", "1.1 m apart"), ("ctrl+shift+z", "touching"),
  ] {
    tab.press(key)
    expect warnings(tab)[0] == "Salt and Iron ore: {distance}"
  }
}

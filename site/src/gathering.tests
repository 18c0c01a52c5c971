// The message about what a smaller quay has brought in.
import json
import random { Rng }
import test_tabs { BrowserTab, css, role, wait }
import ./helpers { enter, open_file, open_quay_form, chosen_ends, saved_plan, toasts }
import ./rules/example
import ./rules/geometry { Span }
import ./rules/plan { Plan }
import ./rules/samples { march_1 }
import ./rules/yard { Yard }

with test_tabs

const its_undo = css(".toast button", text: "Undo")

fn messages(tab: BrowserTab) -> List<Text> { toasts(tab).filter(text => text.starts_with("Moved")) }

test "a smaller quay names what it moves, and offers to undo that" {
  set_time_limit(2m)
  tab = open_quay_form()
  enter(tab, "Quay length", "100")
  expect messages(tab) == ["Moved Iron ore to fit on the quay."]
  tab.click(its_undo)
  expect tab.value(role(:field, "Quay length")) == "190"
  enter(tab, "Quay width", "50")
  expect messages(tab) == ["Moved Wall 1 and Wall 3 to fit on the quay."]
  tab.click(its_undo)
  enter(tab, "Quay length", "160")
  expect messages(tab) == []
  tab.press_in("Move Iron ore", "enter")
  expect chosen_ends(tab) == "128 46 156 28"
}

test "a file that has a heap outside its quay names what it moves, and offers to undo that" {
  set_time_limit(2m)
  tab = open_quay_form()
  var short = example.plan(march_1)
  short.yard.length = 100
  open_file(tab, json.encode(short))
  expect messages(tab) == ["Moved Iron ore to fit on the quay."]
  tab.click(its_undo)
  tab.click("Quay")
  expect tab.value(role(:field, "Quay length")) == "190"
}

test "whatever the size, the message names just what moved, and its Undo puts that back" {
  set_time_limit(4m)
  (tab, before) = (open_quay_form(), example.plan(march_1))
  tab.set_reduced_motion(true)
  for (length, width) in [
    (156, 70), (155, 70), (93, 70), (45, 70), (190, 56), (190, 55), (190, 30),
  ] {
    for is_from_a_file in [false, true] {
      tab.store(:local, "plan", json.encode(before))
      tab.click("Quay")
      if is_from_a_file {
        open_file(tab, json.encode(Plan { ..before, yard: Yard { ..before.yard, length, width } }))
      } else if width == 70 {
        enter(tab, "Quay length", "{length}")
      } else {
        enter(tab, "Quay width", "{width}")
      }

      (after, said) = (saved_plan(tab), messages(tab).join(" "))
      expect (after.yard.length, after.yard.width) == (length, width)
      for i, cargo in before.cargoes {
        expect said.contains(cargo.name) == (after.cargoes[i] != cargo)
      }

      for i, wall in before.yard.walls {
        expect said.contains("Wall {wall.id}") == (after.yard.walls[i] != wall)
      }

      has_moved = after.cargoes != before.cargoes or after.yard.walls != before.yard.walls
      expect messages(tab).size == (if has_moved { 1 } else { 0 }) and not said.contains("Patch")
      if has_moved { tab.click(its_undo) } else { tab.press_in("Undo", "enter") }
      expect saved_plan(tab) == before and messages(tab) == []
    }
  }
}

test "the message waits while the length is put right, and its Undo then brings back the heap" {
  set_time_limit(2m)
  tab = open_quay_form()
  for length in ["100", "190"] { enter(tab, "Quay length", length) }
  wait(1m)
  tab.set_printing(true)
  expect messages(tab) == []
  tab.set_printing(false)
  tab.click(its_undo)
  expect saved_plan(tab).cargoes[2].crest == Span(128, 46, 156, 28) and tab.is_disabled("Undo")
}

test "the message goes once its Undo would take back anything else" {
  set_time_limit(2m)
  tab = open_quay_form()
  enter(tab, "Quay length", "100")
  expect messages(tab).size == 1
  match each(0..3) {
    0 => enter(tab, "Gap between cargoes", "5")
    1 => tab.press_in("Move Salt", "ctrl+z")
    else => enter(open_quay_form(), "Quay length", "120")
  }

  expect messages(tab) == []
}

test "a second size adds to the message, and its Undo goes back to before the first" {
  set_time_limit(2m)
  (lengths, names) = each(
    (["50", "190"].list(), "Salt, Iron ore, Wall 1, and Wall 3"),
    (["100"].list(), "Iron ore, Wall 1, and Wall 3"),
  )
  tab = open_quay_form()
  for length in lengths { enter(tab, "Quay length", length) }
  enter(tab, "Quay width", "50")
  expect messages(tab) == ["Moved {names} to fit on the quay."]
  tab.click(its_undo)
  expect saved_plan(tab) == example.plan(march_1) and messages(tab) == []
}

fn dismiss(tab: BrowserTab) { tab.press_in(css(".toast button[aria-label]"), "enter") }

test "once the message has been dismissed, the next one starts afresh" {
  tab = open_quay_form()
  enter(tab, "Quay length", "100")
  shortened = saved_plan(tab)
  dismiss(tab)
  enter(tab, "Quay width", "50")
  expect messages(tab) == ["Moved Wall 1 and Wall 3 to fit on the quay."]
  tab.click(its_undo)
  expect saved_plan(tab) == shortened
}

test "undoing the second size leaves the message about the first" {
  tab = open_quay_form()
  enter(tab, "Quay length", "100")
  enter(tab, "Quay width", "50")
  tab.press_in("Move Salt", "ctrl+z")
  expect messages(tab) == ["Moved Iron ore to fit on the quay."]
  tab.click(its_undo)
  expect saved_plan(tab) == example.plan(march_1)
}

type Step = length(Int) | width(Int) | dismiss | undo | other_change

fn any_step(edit rng: Rng) -> Step {
  match rng.below(9) {
    0..=2 => :length(40 + rng.below(151))
    3..=5 => :width(30 + rng.below(41))
    6 => :dismiss
    7 => :undo
    else => :other_change
  }
}

fn names_moved(before: Plan, after: Plan) -> List<Text> {
  before.cargoes.filter(it => not after.cargoes.has(it)).map(it => it.name)
    + before.yard.walls.filter(it => not after.yard.walls.has(it)).map(it => "Wall {it.id}")
}

// A new tab for each run of steps would take minutes, so these are drawn here and share one.
test "after any sizes, the message names all that they've moved, and its Undo puts all of it back" {
  set_time_limit(4m)
  tab = open_quay_form()
  tab.set_reduced_motion(true)
  var rng = random.new(1)
  for _ in 0..12 {
    // The plan from before the first move that the planner is still being told of.
    var start = example.plan(march_1)
    tab.store(:local, "plan", json.encode(start))
    for at, step in List.filled_by(5, _ => any_step(edit rng)) + [:undo] {
      has_message = not messages(tab).is_empty()
      match step {
        :length(metres) => enter(tab, "Quay length", "{metres}")
        :width(metres) => enter(tab, "Quay width", "{metres}")
        :dismiss => if has_message { dismiss(tab) }
        :undo => if has_message { tab.press_in(its_undo, "enter") }
        :other_change => enter(tab, "Crane apron", "{at}")
      }

      now = saved_plan(tab)
      if step is :undo { expect now == start }
      if step is :dismiss | :other_change or names_moved(start, now).is_empty() { start = copy now }
      (moved, said) = (names_moved(start, now), messages(tab))
      expect said.size == min(1, moved.size)
      for name in ["Salt", "Gravel", "Iron ore", "Wall 1", "Wall 2", "Wall 3"] {
        expect said.join("").split_text(name).list().size - 1 == moved.count(it => it == name)
      }
    }
  }
}

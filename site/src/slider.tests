// The slider that tips more or less cargo.
import test_tabs { BrowserTab }
import ./helpers { enter, open_plan_view, row, tons_of }

with test_tabs

const slider = "Tip more or less"

fn tonnage(tab: BrowserTab) -> Int { tons_of(row(tab, 0)[2]) }

test "Left takes one step from a tonnage that's far more than the position holds" {
  tab = open_plan_view()
  enter(tab, "Tonnage", "30000")
  tab.press_in(slider, "left")
  expect tonnage(tab) == 29_950
  enter(tab, "Tonnage", "30020")
  tab.press_in(slider, "left")
  expect 29_921 <= tonnage(tab) <= 30_019
}

fn scale(tab: BrowserTab) -> Int {
  tab.attribute(slider, "max")?.to_int() else panic("the slider has no end")
}

// For this position, the slider usually ends at 19,100 t.
test "the slider reaches any tonnage, and each arrow key takes that a short way in its direction" {
  set_time_limit(4m)
  tab = open_plan_view()
  for typed in [60, 11_025, 19_080, 19_100, 19_101, 30_000, 30_049, 30_099, 999_930] {
    for (keys, way) in [(["left", "up"], -1), (["right", "down"], 1)] {
      enter(tab, "Tonnage", "{typed}")
      for i, key in keys {
        before = tonnage(tab)
        expect scale(tab) >= before
        tab.press_in(slider, key)
        expect 0 < (tonnage(tab) - before) * (if i == 0 { way } else { -way }) < 100
      }
    }
  }
}

test "the keys go on past the slider's usual end, and come back" {
  tab = open_plan_view()
  enter(tab, "Tonnage", "19000")
  for (key, tons) in [("right", 19_300), ("left", 19_000)] {
    for _ in 0..6 { tab.press_in(slider, key) }
    expect tonnage(tab) == tons
  }
}

test "the slider's scale stays as it is for the whole of a drag" {
  set_time_limit(2m)
  tab = open_plan_view()
  enter(tab, "Tonnage", each("11000", "30000"))
  (end, before, width) = (scale(tab), tonnage(tab), tab.bounding_box(slider).width)
  expect end >= before
  tab.point_at(slider, 0.9 * width, 14.0)
  tab.pointer_down()
  for share in [0.5, 0.999, 0.2] {
    tab.point_at(slider, share * width, 14.0)
    expect scale(tab) == end and (F64(tonnage(tab)) / F64(end)).is_near(share, 0.03)
  }

  tab.pointer_up()
  tab.click("Undo")
  expect (tonnage(tab), scale(tab), tab.value(slider)) == (before, end, "{before}")
}

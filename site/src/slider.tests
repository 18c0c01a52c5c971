// The slider that tips more or less cargo.
import test_tabs { BrowserTab }
import ./helpers { enter, open_plan_view, row }

with test_tabs

const slider = "Tip more or less"

fn tonnage(tab: BrowserTab) -> Int {
  row(tab, 0)[2].replace(",", "").replace(" t", "").to_int() else panic("it isn't in tons")
}

test "Left takes one step from a tonnage that's far more than the position holds" {
  tab = open_plan_view()
  enter(tab, "Tonnage", "30000")
  tab.press_in(slider, "left")
  expect tonnage(tab) == 29_950
  enter(tab, "Tonnage", "30020")
  tab.press_in(slider, "left")
  expect 29_921 <= tonnage(tab) <= 30_019
}

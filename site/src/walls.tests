import test_tabs { css, open_tab }
import ./helpers { capacity, enter, is_covered, open_plan_view, totals }

with test_tabs

test "raising the lowest wall makes room, until another wall is the limit" {
  tab = open_tab("/")
  tab.click("Walls")
  tab.click(css(".choice", text: "Wall 3"))
  enter(tab, "Wall height", "6")
  expect capacity(tab, 1)[1] == "Wall 2, 5.5 m high"
  expect totals(tab)[2] == "0 t"
}

test "a heap spreads past where a wall was removed" {
  tab = open_plan_view()
  expect not is_covered(tab, 48, 37)
  tab.click("Walls")
  tab.click(css(".choice", text: "Wall 3"))
  tab.click("Remove wall")
  expect is_covered(tab, 48, 37)
}

test "weak ground that's stretched under the ore cuts what it holds" {
  tab = open_tab("/")
  tab.click("Weak ground")
  enter(tab, "Load limit here", "12.5")
  tab.click("Exact position")
  enter(tab, "Start, along the quay", "150")
  expect capacity(tab, 2) == ["3,198 t", "The ground, 12.5 t/m²"]
  expect tab.attribute(css(".patch"), "x") == "149.5"
    and tab.attribute(css(".patch"), "width") == "41"
  expect tab.texts(css(".patch-words")) == ["Max 12.5 t/m²"]
}

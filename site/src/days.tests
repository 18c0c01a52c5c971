import test_tabs { BrowserTab, css, wait }
import ./helpers { day_shown, is_covered, open_plan_view }

with test_tabs

// Whether the salt, the gravel and the ore are painted.
fn heaps_shown(tab: BrowserTab) -> List<Bool> {
  [is_covered(tab, 87, 40), is_covered(tab, 26, 37), is_covered(tab, 142, 37)]
}

test "the picture has each heap from its ship's day to its last day" {
  tab = open_plan_view()
  expect day_shown(tab).contains("March 7") and heaps_shown(tab) == [true, true, true]
  tab.click("Next day")
  expect day_shown(tab).contains("March 8") and heaps_shown(tab) == [true, true, true]
  tab.click("Next day")
  expect heaps_shown(tab) == [false, true, true]
  tab.type("Day", "2")
  expect day_shown(tab).contains("March 3") and heaps_shown(tab) == [true, true, false]
  tab.click("Previous day")
  expect heaps_shown(tab) == [true, false, false]
}

test "Play goes through each change, and ends on the empty quay" {
  tab = open_plan_view()
  tab.click("Play")
  for date in [1, 3, 7, 9, 14, 16] {
    expect day_shown(tab).contains("March {date},")
    wait(1.4s)
  }

  expect heaps_shown(tab) == [false, false, false]
  expect tab.is_visible("Play") and tab.is_disabled("Next day")
}

test "Stop stays on the day that was reached" {
  tab = open_plan_view()
  tab.click("Play")
  wait(2s)
  tab.click("Stop")
  wait(5s)
  expect day_shown(tab).contains("March 3,")
}

// The first day and the number of days that each of these covers, out of the timeline's 16.
fn extents(tab: BrowserTab, selector: Str) -> List<(F64, F64)> {
  chart = tab.bounding_box(css(".chart"))
  tab.bounding_boxes(css(selector)).map(box => {
    (
      (16.0 * (box.x - chart.x) / chart.width).round_to(1),
      (16.0 * box.width / chart.width).round_to(1),
    )
  })
}

test "the bars cover each stay, and mark the days when two are too close" {
  tab = open_plan_view()
  expect extents(tab, ".bar") == [(0.0, 8.0), (2.0, 11.0), (6.0, 9.0)]
  expect extents(tab, ".too-close") == [(6.0, 2.0), (6.0, 2.0)]
}

import test_tabs { BrowserTab, css, wait }
import ./helpers { day_shown, drag, enter, is_covered, open_plan_view, salt_cone, show_march }
import ./rules/cargo { Cargo }
import ./rules/plan { Plan }

with test_tabs

// Whether the salt, the gravel and the ore are painted.
fn heaps_shown(tab: BrowserTab) -> List<Bool> {
  [is_covered(tab, 87, 40), is_covered(tab, 26, 37), is_covered(tab, 142, 37)]
}

test "the picture has each heap from its ship's day to its last day" {
  tab = open_plan_view()
  expect day_shown(tab).contains("March 7") and heaps_shown(tab) == [true, true, true]
  tab.click("Next day")
  expect day_shown(tab).contains("March 8") and heaps_shown(tab) == [true, true, true]
  tab.click("Next day")
  expect heaps_shown(tab) == [false, true, true]
  tab.type("Day", "2")
  expect day_shown(tab).contains("March 3") and heaps_shown(tab) == [true, true, false]
  tab.click("Previous day")
  expect heaps_shown(tab) == [true, false, false]
}

test "Play goes through each change, and ends on the empty quay" {
  tab = open_plan_view()
  tab.click("Play")
  for date in [1, 3, 7, 9, 14, 16] {
    expect day_shown(tab).contains("March {date},")
    wait(1.4s)
  }

  expect heaps_shown(tab) == [false, false, false]
  expect tab.is_visible("Play") and tab.is_disabled("Next day")
}

test "Stop stays on the day that was reached" {
  tab = open_plan_view()
  tab.click("Play")
  wait(2s)
  tab.click("Stop")
  wait(5s)
  expect day_shown(tab).contains("March 3,")
}

// The first day and the number of days that each of these covers, out of the timeline's 16.
fn extents(tab: BrowserTab, selector: Str) -> List<(F64, F64)> {
  chart = tab.bounding_box(css(".chart"))
  tab.bounding_boxes(css(selector)).map(box => {
    (
      (16.0 * (box.x - chart.x) / chart.width).round_to(1),
      (16.0 * box.width / chart.width).round_to(1),
    )
  })
}

test "the bars cover each stay, and mark the days when two are too close" {
  tab = open_plan_view()
  expect extents(tab, ".bar") == [(0.0, 8.0), (2.0, 11.0), (6.0, 9.0)]
  expect extents(tab, ".too-close") == [(6.0, 2.0), (6.0, 2.0)]
}

// A cone of salt has a radius of 18.5 m with 5,000 t, 14.9 m with 2,600 t and 6.3 m with 200 t.
test "the picture, its label and the gap round it shrink with the stock" {
  tab = open_plan_view(Plan { cargoes: [salt_cone(5000, 800)] })
  metre = tab.bounding_box(css(".picture")).width / 210.0
  for (date, label, radius) in [(1, "5,000 t", 18), (4, "2,600 t", 14), (7, "200 t", 6)] {
    show_march(tab, date)
    expect tab.texts(css(".tag")) == ["Salt · {label}"]
    expect is_covered(tab, 60 + radius, 40) and not is_covered(tab, 61 + radius, 40)
    expect (tab.bounding_box(css(".gap")).width / metre / 2.0).is_near(F64(radius) + 0.7, 0.5)
  }

  show_march(tab, 4)
  expect tab.texts(css(".drawn-down")) == ["On Mar 4 it's down to 2,600 t, and 9.3 m high."]
  show_march(tab, 8)
  expect tab.count(css(".tag, .gap, .drawn-down")) == 0 and not is_covered(tab, 60, 40)
  tab.click(css(".bar"))
  expect day_shown(tab).contains("March 7,")
}

test "a heap that's drawn down is still labeled with the tons that had no room" {
  tab = open_plan_view()
  tab.click(css(".choice", text: "Gravel"))
  enter(tab, "Collected a day", "1000")
  expect tab.is_visible("Gravel · 5,553 t") and tab.is_visible("No room for 947 t")
}

test "a bar ends with its heap, and steps down with each morning's stock" {
  tab = open_plan_view()
  enter(tab, "Collected a day", "3000")
  expect extents(tab, ".bar") == [(0.0, 4.0), (2.0, 11.0), (6.0, 9.0)]
  expect tab.attribute(css(".salt .stock"), "viewBox") == "0 0 4 11000"
  expect tab.attribute(css(".salt .stock path"), "d") == "M0 11000V0h1V3000h1V6000h1V9000h1V11000"
}

test "no falling stock crosses the names on its bar, on a desk or a phone" {
  tab = open_plan_view()
  tab.click(css(".choice", text: "Gravel"))
  enter(tab, "Collected a day", "1000")
  enter(tab, "Lorry load", "29")
  names = css(".gravel .bar :is(strong, span)")
  for width in [1440, 360] {
    tab.resize(width, 1000)
    (bar, stock) = (tab.bounding_box(css(".gravel .bar")), tab.bounding_box(css(".gravel .stock")))
    expect tab.texts(names) == ["Gravel", "Nordic Stone"] and stock.height >= 16.0
    for name in tab.bounding_boxes(names) {
      expect bar.y <= name.y and name.y + name.height <= stock.y
    }
  }
}

test "Play stops on each day that a heap is smaller, and passes over the others" {
  salt = Cargo { ..salt_cone(5000, 1000), wait: 2, collects_at_weekends: false }
  tab = open_plan_view(Plan { cargoes: [salt] })
  tab.click("Play")
  for date in [1, 4, 5, 6, 9, 10] {
    expect day_shown(tab).contains("March {date},")
    wait(1.4s)
  }

  expect tab.is_visible("Play") and tab.count(css(".tag")) == 0
}

// With its crest 10 m from the edge it holds 783 t, which are gone by March 2.
test "a heap that's moved to where it's emptied sooner stays in view" {
  tab = open_plan_view(Plan { cargoes: [salt_cone(5000, 800)] })
  show_march(tab, 4)
  if each(true, false) {
    drag(tab, (60, 45), (60, 65))
  } else {
    for _ in 0..4 { tab.press_in("Move Salt", "shift+down") }
  }

  expect day_shown(tab).contains("March 1,") and is_covered(tab, 60, 60)
}

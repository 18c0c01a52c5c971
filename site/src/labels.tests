import test_tabs { BrowserTab, css }
import ./helpers { open_plan_view, ore_cone, chosen_ends, salt_cone, show_march }
import ./rules/cargo { Cargo }
import ./rules/geometry { Span }
import ./rules/plan { Plan }
import ./rules/samples { march_1 }

with test_tabs

// No pill is cut off, or is covered by a knob or another pill.
fn expect_readable(tab: BrowserTab, count: Int) {
  (picture, pills) = (tab.bounding_box(css(".picture")), tab.bounding_boxes(css(".pill rect")))
  expect pills.size == count
  for i, a in pills {
    expect picture.x <= a.x and a.x + a.width <= picture.x + picture.width
    expect picture.y <= a.y and a.y + a.height <= picture.y + picture.height
    for b in pills[..i] + tab.bounding_boxes(css(".knob")) {
      expect a.x + a.width <= b.x
        or b.x + b.width <= a.x
        or a.y + a.height <= b.y
        or b.y + b.height <= a.y
    }
  }
}

fn expect_readable_everywhere(tab: BrowserTab, count: Int) {
  for angle in ["3D", "Plan"] {
    tab.click(angle)
    for width in [1440, 900, 390] {
      tab.resize(width, 900)
      expect_readable(tab, count)
    }
  }
}

test "the labels of two heaps on one spot can both be read, on any screen" {
  tab = open_plan_view(Plan { cargoes: [salt_cone(5000, 1000), ore_cone(200, 60, 4)] })
  show_march(tab, 4)
  expect tab.texts(css(".tag")) == ["Salt · 2,000 t", "Iron ore · 200 t"]
  expect_readable_everywhere(tab, 3)
}

test "the labels of three heaps with too little room can be read, in a corner or at the water's edge" {
  set_time_limit(2m)
  (x, y) = each((4, 66), (196, 12), (100, 12))
  cargoes = List.filled_by(3, id => Cargo(id, :salt, march_1, Span(x + id, y, x + id, y)))
  expect_readable_everywhere(open_plan_view(Plan { cargoes }), 9)
}

test "a label that has been moved aside still drags its own heap" {
  tab = open_plan_view(Plan { cargoes: [salt_cone(5000, 1000), ore_cone(200, 60, 4)] })
  (label, picture) = (tab.bounding_boxes(css(".tag rect"))[1], tab.bounding_box(css(".picture")))
  (x, y) = (label.x - picture.x + 20.0, label.y - picture.y + 10.0)
  tab.point_at(css(".picture"), x, y)
  tab.pointer_down()
  tab.point_at(css(".picture"), x + picture.width * 30.0 / 210.0, y)
  tab.pointer_up()
  expect chosen_ends(tab) == "90 40 90 40" and tab.value("Name") == "Iron ore"
}

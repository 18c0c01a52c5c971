import test_tabs { BrowserTab, css }
import ./helpers { color_on_quay, drag, open_plan_view }

with test_tabs

// The light changes a color's brightness, but not how much green it has for its red.
fn load_band(tab: BrowserTab, x: Int, y: Int) -> Text {
  color = color_on_quay(tab, x, y)
  match 100 * color.g / color.r {
    12..=16 => "overloaded"
    59..=63 => "to 100%"
    86..=90 => "to 75%"
    130..=134 => "to 50%"
    146..=150 => "to 25%"
    else => "another color"
  }
}

test "each place is colored by the weight that's on it" {
  tab = open_plan_view()
  tab.click("Ground load")

  // The salt puts 15.2, 7.7 and 2.4 t/m² on these, and the ore 24.3, out of 25.
  expect [80, 70, 63].map(x => load_band(tab, x, 38)) == ["to 75%", "to 50%", "to 25%"]
  expect load_band(tab, 128, 46) == "to 100%"
  drag(tab, (142, 42), (108, 38))
  expect load_band(tab, 94, 42) == "overloaded"
  tab.type("Day", "9")
  expect load_band(tab, 94, 42) == "to 100%"
}

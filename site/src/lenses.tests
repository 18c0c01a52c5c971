import test_tabs { BrowserTab, css, wait }
import ./helpers {
  capacity, color_on_quay, drag, enter, open_plan_view, ore_cone, chosen_ends, salt_cone,
  show_march, warnings,
}
import ./rules/plan { Plan }

with test_tabs

// The light changes a color's brightness, but not how much green it has for its red.
fn load_band(tab: BrowserTab, x: Int, y: Int) -> Text {
  color = color_on_quay(tab, x, y)
  match 100 * color.g / color.r {
    12..=16 => "overloaded"
    59..=63 => "to 100%"
    86..=90 => "to 75%"
    130..=134 => "to 50%"
    146..=150 => "to 25%"
    else => "another color"
  }
}

test "each place is colored by the weight that's on it" {
  tab = open_plan_view()
  tab.click("Ground load")

  // The salt puts 15.2, 7.7 and 2.4 t/m² on these, and the ore 24.3, out of 25.
  expect [80, 70, 63].map(x => load_band(tab, x, 38)) == ["to 75%", "to 50%", "to 25%"]
  expect load_band(tab, 128, 46) == "to 100%"
  drag(tab, (142, 42), (108, 38))
  expect load_band(tab, 94, 42) == "overloaded"
  tab.type("Day", "9")
  expect load_band(tab, 94, 42) == "to 100%"
}

test "the load is that of the day's stock" {
  tab = open_plan_view(Plan { cargoes: [salt_cone(8000, 1500)] })
  tab.click("Ground load")

  // These days have 8,000, 3,500 and 500 t, with 16.3, 12.3 and 6.4 t/m² under the peak, out of 20.
  for (date, band) in [(1, "to 100%"), (4, "to 75%"), (6, "to 50%")] {
    show_march(tab, date)
    expect load_band(tab, 60, 40) == band
  }
}

fn tile(tab: BrowserTab, verdict: Str, x: Int, y: Int) -> List<Text> {
  tab.texts(css(".trial-{verdict}[transform^='translate({x} {y})']"))
}

test "the map says what each position holds, and a press moves the heap there" {
  tab = open_plan_view()
  tab.click("Capacity map")
  wait(2s)
  expect tab.count(css(".trial")) == 19 * 6
  expect tile(tab, "clear", 85, 33) == ["14,302"] and tile(tab, "too_close", 115, 43) == ["14,302"]

  // The crest would end 15 m from the edge, so r = 15 and h = 9.37, which makes 4,256 m³.
  expect tile(tab, "too_small", 75, 53) == ["5,101"]
  drag(tab, (75, 53), (75, 53))
  expect capacity(tab, 0)[0] == "5,101 t"
  tab.click("Move to the nearest that fits")
  expect chosen_ends(tab) == "78 31 92 35" and tab.count(css(".clash")) == 0
}

test "the map is worked out again when the plan changes, and goes when no cargo is chosen" {
  tab = open_plan_view()
  tab.click("Capacity map")
  wait(200ms)
  enter(tab, "Density", "600")
  wait(2s)
  expect tab.count(css(".trial")) == 19 * 6 and tile(tab, "too_small", 85, 33) == ["7,151"]
  expect tab.is_visible("None of these is large and clear enough.")
  tab.click("Walls")
  expect tab.count(css(".trial")) == 0
}

test "a place that's called clear gets no warning once it's pressed, and any other gets one" {
  set_time_limit(2m)
  tab = open_plan_view()
  tab.click("Capacity map")
  wait(2s)
  var verdicts = Set<Text>()
  for x in 75..=125 by 10 {
    for y in [33, 53] {
      verdict = ["clear", "too_close", "too_small"].first_where(it => tile(tab, it, x, y).size == 1)
        else panic("there's no tile")
      holds = tile(tab, verdict, x, y)[0]
      drag(tab, (x, y), (x, y))
      expect capacity(tab, 0)[0] == "{holds} t"
      expect warnings(tab).any(warning => warning.contains("Salt")) == (verdict != "clear")
      verdicts.add(verdict)
    }
  }

  expect verdicts.size == 3
}

test "a clear place isn't called so once a longer stay makes it too close" {
  tab = open_plan_view()
  enter(tab, "Days on the quay", "6")
  tab.click("Capacity map")
  wait(2s)
  expect tile(tab, "clear", 115, 43) == ["14,302"]
  enter(tab, "Days on the quay", "7")
  expect tile(tab, "clear", 115, 43) == []
  wait(2s)
  expect tile(tab, "too_close", 115, 43) == ["14,302"]
}

test "the map's verdict goes by what's left of a neighbor on the day" {
  (rate, verdict, count) = each((1500, "clear", 0), (0, "too_close", 1))
  tab = open_plan_view(Plan { cargoes: [salt_cone(8000, rate), ore_cone(2000, 150, 6)] })
  tab.click(css(".choice", text: "Iron ore"))
  tab.click("Capacity map")
  wait(2s)
  expect tile(tab, verdict, 85, 43).size == 1
  drag(tab, (85, 43), (85, 43))
  expect chosen_ends(tab) == "85 43 85 43" and warnings(tab).size == count
}

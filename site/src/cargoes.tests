import test_tabs { css, open_tab, role }
import ./helpers { capacity, day_shown, enter, is_covered, open_plan_view, row, totals, warnings }

with test_tabs

test "more tonnage spreads the heap, until the rest has no room" {
  tab = open_plan_view()
  expect tab.texts(css(".capacity .badge")) == ["3,302 t spare"]

  // The toe goes from 20.2 m to 22.4 m from the end of the crest, which is at x = 80.
  expect is_covered(tab, 61, 38) and not is_covered(tab, 59, 38)
  enter(tab, "Tonnage", "20000")
  expect is_covered(tab, 58, 38) and not is_covered(tab, 57, 38)
  expect row(tab, 0)[2..5] == ["20,000 t", "14,302 t", "5,698 t"]
  expect tab.texts(css(".capacity strong, .capacity .badge")) == ["14,302 t", "5,698 t over"]
  expect totals(tab) == ["44,500 t", "37,855 t", "6,645 t"]
}

test "the slider sets the tonnage, and saves it" {
  tab = open_tab("/")
  tab.type("Tip more or less", "5000")
  tab.reload()
  expect row(tab, 0)[2] == "5,000 t"
}

test "a touch on the slider that turns into a scroll leaves the tonnage as it was" {
  tab = open_plan_view()
  tab.finger_down("Tip more or less", 40.0, 14.0)
  tab.finger_move("Tip more or less", 60.0, 14.0)
  expect row(tab, 0)[2] != "11,000 t"
  tab.cancel_touch()
  expect row(tab, 0)[2] == "11,000 t" and tab.value("Tip more or less") == "11000"
}

test "density and slope change what the chosen cargo's position holds" {
  tab = open_tab("/")
  tab.click(css(".choice", text: "Iron ore"))
  enter(tab, "Density", "5000")
  enter(tab, "Natural slope", "45")

  // L = 33.29 and h = r = 5 make 963 m³, or 4,815 t, which the squares put 0.4% lower.
  expect capacity(tab, 2) == ["4,796 t", "The ground, 25.0 t/m²"]
  expect capacity(tab, 0)[0] == "14,302 t"
}

test "a figure that's left typed goes to the cargo that it was typed for" {
  tab = open_tab("/")
  tab.type(role(:field, "Tonnage"), "700")
  tab.click(css(".choice", text: "Gravel"))
  expect (row(tab, 0)[2], row(tab, 1)[2]) == ("700 t", "10,500 t")
  expect tab.value(role(:field, "Tonnage")) == "10500"
}

test "a material brings its own figures, and its name unless one was given" {
  tab = open_tab("/")
  tab.type("Material", "Coal")
  expect row(tab, 0)[0] == "Coal" and tab.value(role(:field, "Density")) == "850"
  enter(tab, "Name", "Lot 12")
  tab.type("Material", "Sand")
  expect row(tab, 0)[0] == "Lot 12" and tab.value(role(:field, "Natural slope")) == "33.0"
}

test "a late ship keeps the length of its stay, and the picture follows it" {
  tab = open_tab("/")
  enter(tab, "Arrives", "2099-12-30")
  expect row(tab, 0)[1] == "Dec 30, 2099 – Jan 6, 2100"
    and day_shown(tab).contains("December 30, 2099")

  // A year that's left half typed is turned down.
  tab.type("Arrives", "0002-12-30")
  enter(tab, "Days on the quay", "1")
  expect row(tab, 0)[1] == "Dec 30, 2099" and tab.value("Arrives") == "2099-12-30"
}

test "every cargo can be removed, and another added" {
  tab = open_tab("/")
  tab.double_click("Remove cargo")
  expect tab.texts(css(".choice")) == ["Gravel", "Iron ore"]
  for _ in 0..2 { tab.press_in("Remove cargo", "enter") }
  expect totals(tab) == ["0 t", "0 t", "0 t"]
  expect tab.is_visible("There's no cargo yet. Add one for each ship that's coming.")
  tab.click("Add cargo")
  expect totals(tab) == ["1,500 t", "1,500 t", "0 t"]
}

test "the slice has the heap's height, volume and load, and shows how much higher it could be" {
  tab = open_tab("/")
  expect tab.texts(css(".profile dd")) == ["12.7 m", "9,166 m³", "15.2 t/m²"]
  (heap, full) = (tab.bounding_box(css(".profile .heap")), tab.bounding_box(css("path.full")))
  expect (heap.height / full.height).is_near(12.65 / 14.0, 0.01)
  tab.click(css(".choice", text: "Gravel"))
  expect tab.count(css(".profile .wall")) == 2
}

test "a long name is whole in the table and the warnings, and is cut short on labels and buttons" {
  tab = open_plan_view()
  enter(tab, "Name", "Rock salt for the county roads")
  expect row(tab, 0)[0] == "Rock salt for the county roads"
  expect warnings(tab)[0] == "Rock salt for the county roads and Iron ore: 1.1 m apart"
  expect tab.is_visible("Rock salt for the coun… · 11,000 t")
  expect tab.texts(css(".arrivals button"))[1] == "Clear Rock salt for the coun… by Mar 6"
}

test "a cargo with no name goes by its material, and a ship with none by its number" {
  tab = open_tab("/")
  enter(tab, "Name", "Lot 12")
  for label in ["Name", "Ship"] { enter(tab, label, "") }
  expect row(tab, 0)[0] == "Salt" and tab.texts(css(".arrivals strong"))[0] == "Ship 1"
}

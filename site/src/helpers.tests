// What the page tests share.
import json
import test_tabs { BrowserTab, TestColor, css, open_blank_tab, open_tab, role }
import ./rules/cargo { Cargo, Tons }
import ./rules/geometry { Span }
import ./rules/plan { Plan }
import ./rules/samples { march_1 }

pub fn salt_along(crest: Span, tons: Tons = 5000, id: Int = 1) -> Cargo {
  Cargo { ..Cargo(id, :salt, march_1, crest), tons }
}

pub fn salt_cone(tons: Tons, rate: Tons) -> Cargo {
  Cargo { ..salt_along(Span(60, 40, 60, 40), tons: tons), rate, stay: 14 }
}

pub fn ore_cone(tons: Tons, x: Int, date: Int) -> Cargo {
  Cargo { ..Cargo(2, :ore, march_1 + date - 1, Span(x, 40, x, 40)), tons }
}

// The plan has to begin on March 1.
pub fn show_march(tab: BrowserTab, date: Int) { tab.type("Day", "{date - 1}") }

// The cells of the table's row for a cargo, counting from 0, that don't depend on the day.
pub fn row(tab: BrowserTab, index: Int) -> List<Text> {
  tab.texts(css(".manifest td"))[index * 9..index * 9 + 7]
}

// The number in a cell such as "1,500 t".
pub fn tons_of(cell: Str) -> Int {
  cell.replace(",", "").replace(" t", "").to_int() else panic("it isn't in tons")
}

// What has been collected, and what's still there.
pub fn stock(tab: BrowserTab, index: Int) -> List<Text> {
  tab.texts(css(".manifest td"))[index * 9 + 7..index * 9 + 9]
}

pub fn stock_on(tab: BrowserTab, date: Int, index: Int = 0) -> List<Text> {
  show_march(tab, date)
  stock(tab, index)
}

pub fn totals(tab: BrowserTab) -> List<Text> { tab.texts(css(".totals dd"))[..3] }

pub fn day_shown(tab: BrowserTab) -> Text { tab.texts(css(".timeline h2"))[0] }

pub fn warnings(tab: BrowserTab) -> List<Text> { tab.texts(css("#warnings strong")) }

// The sentence under each warning.
pub fn reasons(tab: BrowserTab) -> List<Text> { tab.texts(css("#warnings .hint")) }

pub fn toasts(tab: BrowserTab) -> List<Text> { tab.texts(css(".toast > :first-child")) }

pub fn to_clear(tab: BrowserTab) -> List<Text> { tab.texts(css(".arrivals .hint")) }

// Opens a plan, or else the example, from above, where the picture begins at (-5, -30).
pub fn open_plan_view(plan: Plan? = none) -> BrowserTab {
  tab = open_blank_tab()
  tab.set_reduced_motion(true)
  tab.resize(1440, 1000)
  tab.visit("/")
  if plan is some(saved) {
    tab.store(:local, "plan", json.encode(saved))
    tab.reload()
  }

  tab.click("Plan")
  tab
}

pub fn saved_plan(tab: BrowserTab) -> Plan {
  json.decode<Plan>(tab.stored(:local, "plan") else panic("nothing has been saved"))
}

pub fn open_quay_form() -> BrowserTab {
  tab = open_tab("/")
  tab.click("Quay")
  tab
}

pub fn pick(tab: BrowserTab, label: Str) {
  tab.click("Menu")
  tab.click(label)
}

pub fn open_file(tab: BrowserTab, contents: [u8]) {
  pick(tab, "Open a file…")
  tab.add_file("plan.json", "application/json", contents)
  tab.drop_files(css(".drop-zone"), ["plan.json"])
}

pub fn pixel_of(tab: BrowserTab, x: Int, y: Int) -> (F64, F64) {
  view_box = tab.attribute(css(".handles"), "viewBox") else panic("the picture has no view box")
  metres_across = view_box.words().list()[2].to_float() else panic("the view box has no width")
  scale = tab.bounding_box(css(".picture")).width / metres_across
  (F64(x + 5) * scale, F64(y + 30) * scale)
}

pub fn color_on_quay(tab: BrowserTab, x: Int, y: Int) -> TestColor {
  (across, down) = pixel_of(tab, x, y)
  tab.color_at(css("#heaps"), across, down)
}

pub fn is_covered(tab: BrowserTab, x: Int, y: Int) -> Bool { color_on_quay(tab, x, y).a > 0 }

pub fn enter(tab: BrowserTab, label: Str, text: Str) {
  tab.type(role(:field, label), text)
  tab.press("enter")
}

// What a cargo's position holds, and what limits it.
pub fn capacity(tab: BrowserTab, index: Int) -> List<Text> { row(tab, index)[5..] }

pub fn point_on_quay(tab: BrowserTab, x: Int, y: Int) {
  (across, down) = pixel_of(tab, x, y)
  tab.point_at(css(".picture"), across, down)
}

pub fn begin_drag(tab: BrowserTab, from: (Int, Int), to: (Int, Int)) {
  point_on_quay(tab, from.0, from.1)
  tab.pointer_down()
  point_on_quay(tab, (from.0 + to.0) / 2, (from.1 + to.1) / 2)
  point_on_quay(tab, to.0, to.1)
}

pub fn drag(tab: BrowserTab, from: (Int, Int), to: (Int, Int)) {
  begin_drag(tab, from, to)
  tab.pointer_up()
}

// The two ends of the chosen item, as in "80 38 94 42".
pub fn chosen_ends(tab: BrowserTab) -> Text {
  if tab.count(css("details[open]")) == 0 { tab.click("Exact position") }
  [1, 2, 3, 4].map(n => tab.value(css("details label:nth-child({n}) input"))).join(" ")
}

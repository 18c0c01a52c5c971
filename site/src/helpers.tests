// What the page tests share.
import test_tabs { BrowserTab, TestColor, css, open_blank_tab, role }

// The cells of the table's row for a cargo, counting from 0.
pub fn row(tab: BrowserTab, index: Int) -> List<Text> {
  tab.texts(css(".manifest td"))[index * 7..index * 7 + 7]
}

pub fn totals(tab: BrowserTab) -> List<Text> { tab.texts(css(".totals dd")) }

pub fn day_shown(tab: BrowserTab) -> Text { tab.texts(css(".timeline h2"))[0] }

// Opens the example from above, where the picture is 200 m wide and begins at (-5, -30).
pub fn open_plan_view() -> BrowserTab {
  tab = open_blank_tab()
  tab.set_reduced_motion(true)
  tab.resize(1440, 1000)
  tab.visit("/")
  tab.click("Plan")
  tab
}

fn pixel_of(tab: BrowserTab, x: Int, y: Int) -> (F64, F64) {
  scale = tab.bounding_box(css(".picture")).width / 200.0
  (F64(x + 5) * scale, F64(y + 30) * scale)
}

pub fn color_on_quay(tab: BrowserTab, x: Int, y: Int) -> TestColor {
  (across, down) = pixel_of(tab, x, y)
  tab.color_at(css("#heaps"), across, down)
}

pub fn is_covered(tab: BrowserTab, x: Int, y: Int) -> Bool { color_on_quay(tab, x, y).a > 0 }

pub fn enter(tab: BrowserTab, label: Str, text: Str) {
  tab.type(role(:field, label), text)
  tab.press("enter")
}

// What a cargo's position holds, and what limits it.
pub fn capacity(tab: BrowserTab, index: Int) -> List<Text> { row(tab, index)[5..] }

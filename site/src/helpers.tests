// What the page tests share.
import test_tabs { BrowserTab, css }

// The cells of the table's row for a cargo, counting from 0.
pub fn row(tab: BrowserTab, index: Int) -> List<Text> {
  tab.texts(css(".manifest td"))[index * 7..index * 7 + 7]
}

pub fn totals(tab: BrowserTab) -> List<Text> { tab.texts(css(".totals dd")) }

import test_tabs { css, open_tab }
import ./helpers { row, totals }

with test_tabs

// A ridge of length L and height h, with r = h / tan(slope), has a volume of Lrh + πr²h/3.
test "the table says where every ton goes, and what each position holds" {
  tab = open_tab("/")

  // L = 14.56, h = 14 and r = 22.40 make 11,926 m³, at 1.2 t/m³.
  expect row(tab, 0) == [
    "Salt",
    "Mar 1 – Mar 8",
    "11,000 t",
    "11,000 t",
    "0 t",
    "14,312 t",
    "The stacker, 14.0 m high",
  ]
  expect row(tab, 1)
    == ["Gravel", "Mar 3 – Mar 13", "10,500 t", "9,566 t", "934 t", "9,566 t", "Wall 3, 4.0 m high"]

  // L = 33.29, h = 10 and r = 12.80 make 5,976 m³, at 2.5 t/m³.
  expect row(tab, 2) == [
    "Iron ore",
    "Mar 7 – Mar 15",
    "14,000 t",
    "14,000 t",
    "0 t",
    "14,940 t",
    "The ground, 25.0 t/m²",
  ]
  expect totals(tab) == ["35,500 t", "34,566 t", "934 t"]
}

test "the page fits a phone" {
  tab = open_tab("/")
  tab.resize(360, 740)
  expect not tab.overflows_horizontally(css("html"))
}

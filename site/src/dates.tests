// The tests' clock begins on March 1, 2027.
import clock { FakeClock }
import test_tabs { BrowserTab, css, open_blank_tab, role, wait }
import time
import ./helpers { open_plan_view, row, to_clear }
import ./rules/cargo { Cargo, Day }
import ./rules/geometry { Span }
import ./rules/plan { Plan }
import ./rules/yard { Yard }

with test_tabs

fn day_of(date: Str) -> Day {
  time.Date.parse(date)?.day_number() else panic("it isn't a date")
}

fn open_salt_and_ore(salt_arrives: Str, ore_arrives: Str, yard: Yard = Yard {}) -> BrowserTab {
  salt = Cargo { ..Cargo(1, :salt, day_of(salt_arrives), Span(60, 40, 60, 40)), tons: 3000 }
  ore = Cargo { ..Cargo(2, :ore, day_of(ore_arrives), Span(70, 40, 70, 40)), tons: 1000 }
  open_plan_view(Plan { yard, cargoes: [salt, ore] })
}

test "a ship that's due next year is shown with its year" {
  tab = open_salt_and_ore("2027-03-01", "2028-03-03")
  expect (row(tab, 0)[1], row(tab, 1)[1]) == ("Mar 1 – Mar 7", "Mar 3, 2028 – Mar 9, 2028")
  expect to_clear(tab)[1]
    == "Salt: all 3,000 t must go by Mar 2, 2028. It goes with 361 days to spare."
  tab.type("Arrives", "2027-12-28")
  expect row(tab, 0)[1] == "Dec 28 – Jan 3, 2028"
}

const digits = ascii_set("0123456789")

// What follows the day in each of this month's dates, anywhere on the page.
fn after_dates(tab: BrowserTab, month: Str) -> List<Text> {
  parts = tab.screen().split_text("{month} ").list().map(part => "{part}")
  parts[1..].map(part => "{part[part.bytes.skip(0, digits)..]}")
}

test "every date on the page and its printout has its year, unless that's this year" {
  set_time_limit(2m)
  year = each(2000, 2026, 2027, 2028, 2098)

  // The salt is late in clearing, and the two overload the quay, so each kind of sentence shows.
  tab = open_salt_and_ore("{year}-12-28", "{year}-12-31", yard: Yard { load_limit: 16.0 })
  for is_printing in [false, true] {
    tab.set_printing(is_printing)
    expect tab.count(css("#warnings li")) == 2
    for (month, its_year) in [("Dec", year), ("Jan", year + 1)] {
      expect after_dates(tab, month).size >= 8
      for rest in after_dates(tab, month) {
        expect rest.starts_with(", {its_year}") == (its_year != 2027)
      }
    }
  }
}

// It's 30 seconds to midnight in Tokyo.
test "the year turns by the browser's clock while the page is open, and the plan stays as it was"
    with Clock = FakeClock { ms: 1_830_265_170_000 } {
  tab = open_blank_tab()
  tab.set_time_zone("Asia/Tokyo")
  tab.visit("/")
  expect row(tab, 0)[1] == "Dec 31 – Jan 7, 2028"
  wait(32s)
  expect row(tab, 0)[1] == "Dec 31, 2027 – Jan 7"
}

// Presses each digit, from the field's first part.
fn type_keys(tab: BrowserTab, keys: Str) {
  tab.focus(role(:field, "Natural slope"))
  tab.press("tab")
  for digit in keys.chars {
    if digit != ' ' { tab.press("{digit}") }
  }
}

fn leave(tab: BrowserTab) { tab.click(role(:field, "Ship")) }

fn refusals(tab: BrowserTab) -> List<Text> { tab.texts(css(".toast > :first-child")) }

const refusal = "That date was refused. Enter a whole date that exists, from 2000 to 2099."

test "a mistyped date is refused, and the plan stays as it was" {
  set_time_limit(2m)
  keys = each("04 31 2027", "02 29 2027", "01 15 28", "03 15 1999")
  tab = open_plan_view()
  type_keys(tab, keys)
  tab.press("enter")
  leave(tab)
  expect row(tab, 0)[1] == "Mar 1 – Mar 8" and tab.value("Arrives") == "2027-03-01"
  expect refusals(tab) == [refusal] and tab.is_disabled("Undo")
}

test "a typed date counts once it's entered, as one change" {
  tab = open_plan_view()
  type_keys(tab, "12 31 2028")
  expect row(tab, 0)[1] == "Mar 1 – Mar 8"
  if each(true, false) { tab.press("enter") } else { leave(tab) }
  expect row(tab, 0)[1] == "Dec 31, 2028 – Jan 7, 2029" and refusals(tab) == []
  tab.click("Undo")
  expect row(tab, 0)[1] == "Mar 1 – Mar 8" and tab.is_disabled("Undo")
  expect tab.value("Arrives") == "2027-03-01"
}

test "a date that's picked from the calendar counts at once, even after a mistyped one" {
  tab = open_plan_view()
  type_keys(tab, each("", "03 0"))
  tab.press("space")
  wait(1s)
  for key in ["down", "enter"] { tab.press(key) }
  picked = tab.value("Arrives")
  expect picked != "2027-03-01" and refusals(tab) == []
  tab.reload()
  expect tab.value("Arrives") == picked
}

// The tests' clock begins on March 1, 2027.
import clock { FakeClock }
import test_tabs { BrowserTab, css, open_blank_tab, wait }
import time
import ./helpers { open_plan_view, row, to_clear }
import ./rules/cargo { Cargo, Day }
import ./rules/geometry { Span }
import ./rules/plan { Plan }
import ./rules/yard { Yard }

with test_tabs

fn day_of(date: Str) -> Day {
  time.Date.parse(date)?.day_number() else panic("it isn't a date")
}

fn open_salt_and_ore(salt_arrives: Str, ore_arrives: Str, yard: Yard = Yard {}) -> BrowserTab {
  salt = Cargo { ..Cargo(1, :salt, day_of(salt_arrives), Span(60, 40, 60, 40)), tons: 3000 }
  ore = Cargo { ..Cargo(2, :ore, day_of(ore_arrives), Span(70, 40, 70, 40)), tons: 1000 }
  open_plan_view(Plan { yard, cargoes: [salt, ore] })
}

test "a ship that's due next year is shown with its year" {
  tab = open_salt_and_ore("2027-03-01", "2028-03-03")
  expect (row(tab, 0)[1], row(tab, 1)[1]) == ("Mar 1 – Mar 7", "Mar 3, 2028 – Mar 9, 2028")
  expect to_clear(tab)[1]
    == "Salt: all 3,000 t must go by Mar 2, 2028. It goes with 361 days to spare."
  tab.type("Arrives", "2027-12-28")
  expect row(tab, 0)[1] == "Dec 28 – Jan 3, 2028"
}

const digits = ascii_set("0123456789")

// What follows the day in each of this month's dates, anywhere on the page.
fn after_dates(tab: BrowserTab, month: Str) -> List<Text> {
  parts = tab.screen().split_text("{month} ").list().map(part => "{part}")
  parts[1..].map(part => "{part[part.bytes.skip(0, digits)..]}")
}

test "every date on the page and its printout has its year, unless that's this year" {
  set_time_limit(2m)
  year = each(2000, 2026, 2027, 2028, 2098)

  // The salt is late in clearing, and the two overload the quay, so each kind of sentence shows.
  tab = open_salt_and_ore("{year}-12-28", "{year}-12-31", yard: Yard { load_limit: 16.0 })
  for is_printing in [false, true] {
    tab.set_printing(is_printing)
    expect tab.count(css("#warnings li")) == 2
    for (month, its_year) in [("Dec", year), ("Jan", year + 1)] {
      expect after_dates(tab, month).size >= 8
      for rest in after_dates(tab, month) {
        expect rest.starts_with(", {its_year}") == (its_year != 2027)
      }
    }
  }
}

// It's 30 seconds to midnight in Tokyo.
test "the year turns by the browser's clock while the page is open, and the plan stays as it was"
    with Clock = FakeClock { ms: 1_830_265_170_000 } {
  tab = open_blank_tab()
  tab.set_time_zone("Asia/Tokyo")
  tab.visit("/")
  expect row(tab, 0)[1] == "Dec 31 – Jan 7, 2028"
  wait(32s)
  expect row(tab, 0)[1] == "Dec 31, 2027 – Jan 7"
}

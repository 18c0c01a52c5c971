// The tests' clock begins on March 1, 2027.
import test_tabs { BrowserTab, css }
import time
import ./helpers { open_plan_view, row, to_clear }
import ./rules/cargo { Cargo, Day }
import ./rules/geometry { Span }
import ./rules/plan { Plan }

with test_tabs

fn day_of(date: Str) -> Day {
  time.Date.parse(date)?.day_number() else panic("it isn't a date")
}

fn open_salt_and_ore(salt_arrives: Str, ore_arrives: Str) -> BrowserTab {
  salt = Cargo { ..Cargo(1, :salt, day_of(salt_arrives), Span(60, 40, 60, 40)), tons: 3000 }
  ore = Cargo { ..Cargo(2, :ore, day_of(ore_arrives), Span(70, 40, 70, 40)), tons: 1000 }
  open_plan_view(Plan { cargoes: [salt, ore] })
}

test "a ship that's due next year is shown with its year" {
  tab = open_salt_and_ore("2027-03-01", "2028-03-03")
  expect (row(tab, 0)[1], row(tab, 1)[1]) == ("Mar 1 – Mar 7", "Mar 3, 2028 – Mar 9, 2028")
  expect to_clear(tab)[1]
    == "Salt, 3,000 t, must clear by Mar 2, 2028. It goes with 361 days to spare."
  tab.type("Arrives", "2027-12-28")
  expect row(tab, 0)[1] == "Dec 28 – Jan 3, 2028"
}

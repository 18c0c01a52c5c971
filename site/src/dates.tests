// The tests' clock begins on March 1, 2027.
import clock { FakeClock }
import test_tabs { BrowserTab, css, open_blank_tab, role, wait }
import time
import ./helpers { drag, enter, open_plan_view, row, salt_cone, saved_plan, to_clear, toasts }
import ./rules/cargo { Cargo, Day }
import ./rules/geometry { Span }
import ./rules/plan { Plan }
import ./rules/yard { Yard }

with test_tabs

fn day_of(date: Str) -> Day {
  time.Date.parse(date)?.day_number() else panic("it isn't a date")
}

fn open_salt_and_ore(salt_arrives: Str, ore_arrives: Str, yard: Yard = Yard {}) -> BrowserTab {
  salt = Cargo { ..Cargo(1, :salt, day_of(salt_arrives), Span(60, 40, 60, 40)), tons: 3000 }
  ore = Cargo { ..Cargo(2, :ore, day_of(ore_arrives), Span(70, 40, 70, 40)), tons: 1000 }
  open_plan_view(Plan { yard, cargoes: [salt, ore] })
}

test "a ship that's due next year is shown with its year" {
  tab = open_salt_and_ore("2027-03-01", "2028-03-03")
  expect (row(tab, 0)[1], row(tab, 1)[1]) == ("Mar 1 – Mar 7", "Mar 3, 2028 – Mar 9, 2028")
  expect to_clear(tab)[1] == "Nothing is in its way."
  enter(tab, "Arrives", "2027-12-28")
  expect row(tab, 0)[1] == "Dec 28 – Jan 3, 2028"
  enter(tab, "Days on the quay", "60")
  expect to_clear(tab)[1]
    == "Salt: all 3,000 t must go by Mar 2, 2028. It goes with 6 days to spare."
}

const digits = ascii_set("0123456789")

// What follows the day in each of this month's dates, anywhere on the page.
fn after_dates(tab: BrowserTab, month: Str) -> List<Text> {
  parts = tab.screen().split_text("{month} ").list().map(part => "{part}")
  parts[1..].map(part => "{part[part.bytes.skip(0, digits)..]}")
}

test "every date on the page and its printout has its year, unless that's this year" {
  set_time_limit(2m)
  year = each(2000, 2026, 2027, 2028, 2098)

  // The salt is late in clearing, and the two overload the quay, so each kind of sentence shows.
  tab = open_salt_and_ore("{year}-12-28", "{year}-12-31", yard: Yard { load_limit: 16.0 })
  for is_printing in [false, true] {
    tab.set_printing(is_printing)
    expect tab.count(css("#warnings li")) == 2
    for (month, its_year) in [("Dec", year), ("Jan", year + 1)] {
      expect after_dates(tab, month).size >= 8
      for rest in after_dates(tab, month) {
        expect rest.starts_with(", {its_year}") == (its_year != 2027)
      }
    }
  }
}

// It's 30 seconds to midnight in Tokyo.
test "the year turns by the browser's clock while the page is open, and the plan stays as it was"
    with Clock = FakeClock { ms: 1_830_265_170_000 } {
  tab = open_blank_tab()
  tab.set_time_zone("Asia/Tokyo")
  tab.visit("/")
  expect row(tab, 0)[1] == "Dec 31 – Jan 7, 2028"
  wait(32s)
  expect row(tab, 0)[1] == "Dec 31, 2027 – Jan 7"
}

// Presses each digit, from the field's first part.
fn type_keys(tab: BrowserTab, keys: Str) {
  tab.focus(role(:field, "Natural slope"))
  tab.press("tab")
  for digit in keys.chars {
    if digit != ' ' { tab.press("{digit}") }
  }
}

fn leave(tab: BrowserTab) { tab.click(role(:field, "Ship")) }

const refusal = "That date was refused. Enter a whole date that exists, from 2000 to 2099."

test "a mistyped date is refused, and the plan stays as it was" {
  set_time_limit(2m)
  keys = each("04 31 2027", "02 29 2027", "01 15 28", "03 15 1999")
  tab = open_plan_view()
  type_keys(tab, keys)
  tab.press("enter")
  leave(tab)
  expect row(tab, 0)[1] == "Mar 1 – Mar 8" and tab.value("Arrives") == "2027-03-01"
  expect toasts(tab) == [refusal] and tab.is_disabled("Undo")
}

test "a typed date counts once it's entered, as one change" {
  tab = open_plan_view()
  type_keys(tab, "12 31 2028")
  expect row(tab, 0)[1] == "Mar 1 – Mar 8"
  if each(true, false) { tab.press("enter") } else { leave(tab) }
  expect row(tab, 0)[1] == "Dec 31, 2028 – Jan 7, 2029" and toasts(tab) == []
  tab.click("Undo")
  expect row(tab, 0)[1] == "Mar 1 – Mar 8" and tab.is_disabled("Undo")
  expect tab.value("Arrives") == "2027-03-01"
}

test "a date that's picked from the calendar counts at once, even after a mistyped one" {
  tab = open_plan_view()
  type_keys(tab, each("", "03 0"))
  tab.press("space")
  wait(1s)
  for key in ["down", "enter"] { tab.press(key) }
  picked = tab.value("Arrives")
  expect picked != "2027-03-01" and toasts(tab) == []
  tab.reload()
  expect tab.value("Arrives") == picked
}

// The browser has its own ways with a bad part. It makes 13 into 12 and 00 into 01, and moves the 5
// of a 25th month on to the day.
test "whatever is typed, the plan takes just that date, or keeps its own and says so" {
  set_time_limit(4m)
  (tab, is_left) = (open_plan_view(Plan { cargoes: [salt_cone(100, 0)] }), each(true, false))
  var kept = "2027-03-01", count = 0
  for month in [0, 2, 12, 13, 25] {
    for day in [0, 1, 29, 32, 40] {
      for year in [[2028, 1999, 2000, 28, 2099, 2100][count % 6], 2027] {
        type_keys(tab, "{month.zero_pad(2)} {day.zero_pad(2)} {year}")
        expect saved_date(tab) == kept
        if not is_left { tab.press("enter") }
        leave(tab)
        typed = if 2000 <= year <= 2099 { time.Date.of(year, month, day) } else { none }
        if typed is some(date) { kept = "{date}" }
        expect (saved_date(tab), tab.value("Arrives")) == (kept, kept)
        expect toasts(tab).size == if typed is none { 1 } else { 0 }
        if typed is none { tab.press_in(css(".toast button"), "enter") }
      }

      count += 1
    }
  }
}

fn saved_date(tab: BrowserTab) -> Text {
  "{time.Date.from_day_number(saved_plan(tab).cargoes[0].arrives)}"
}

test "a part that's left unfinished is refused, however the field is left" {
  set_time_limit(2m)
  keys = each("0", "backspace")
  tab = open_plan_view()
  for way in 0..4 {
    type_keys(tab, "")
    tab.press(keys)
    match way {
      0 => tab.press("enter")
      1 => for _ in 0..4 { tab.press("tab") }
      2 => {
        tab.point_at("Arrives", 18.0, 16.0)
        tab.click("Arrives")
      }
      else => {}
    }

    leave(tab)
    expect tab.value("Arrives") == "2027-03-01" and tab.is_disabled("Undo")
    expect toasts(tab) == [refusal]
    tab.press_in(css(".toast button"), "enter")
  }
}

test "a date can be typed in part, stepped, or put right before it's entered" {
  set_time_limit(2m)
  (keys, date) = each(
    ("4", "2027-04-01"),
    ("1 tab 5 2 0 2 8", "2028-01-05"),
    ("right up up", "2027-03-03"),
    ("0 4 3 1 2 0 2 8 left 3 0", "2028-04-30"),
    ("1 3 left 1 1", "2027-11-01"),
  )
  tab = open_plan_view()
  type_keys(tab, "")
  for key in keys.words() { tab.press(key) }
  expect tab.is_disabled("Undo")
  tab.press("enter")
  expect saved_date(tab) == date and toasts(tab) == []
}

test "a date that's left typed goes to the cargo that it was typed for" {
  set_time_limit(2m)
  tab = open_plan_view()
  type_keys(tab, "03 02")
  match each(0..4) {
    0 => tab.click(css(".choice", text: "Gravel"))
    1 => tab.click("Walls")
    2 => tab.tap("Walls")
    else => drag(tab, (142, 42), (142, 40))
  }

  expect (row(tab, 0)[1], row(tab, 1)[1]) == ("Mar 2 – Mar 9", "Mar 3 – Mar 13")
}

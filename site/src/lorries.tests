import test_tabs { BrowserTab, css, role }
import ./helpers { enter, open_plan_view, row, salt_cone, stock_on, to_clear, warnings }
import ./rules/cargo { Cargo, LorryLoad, Tons }
import ./rules/geometry { Span }
import ./rules/plan { Plan }
import ./rules/samples { largest_quay }

with test_tabs

fn open_salt(tons: Tons, rate: Tons, lorry_load: LorryLoad) -> BrowserTab {
  open_plan_view(Plan { cargoes: [Cargo { ..salt_cone(tons, rate), lorry_load }] })
}

fn dates(tab: BrowserTab) -> Text { row(tab, 0)[1] }

fn counted(tab: BrowserTab) -> List<Text> { tab.texts(css(".lorries, .last-load")) }

test "the stock and the picture fall by what full lorries take, and the rate stays as typed" {
  tab = open_salt(5000, 800, 0)
  enter(tab, "Lorry load", "28")
  expect counted(tab) == ["28 lorries take 784 t a day."]
  expect tab.value(role(:field, "Collected a day")) == "800"
  expect stock_on(tab, 4) == ["2,352 t", "2,648 t"]
  expect tab.texts(css(".tag")) == ["Salt · 2,648 t"]
  expect stock_on(tab, 7) == ["4,704 t", "296 t"] and dates(tab) == "Mar 1 – Mar 7"
}

test "a load that doesn't divide the rate can take a day longer, and one Undo takes it back" {
  tab = open_salt(4000, 800, 0)
  expect dates(tab) == "Mar 1 – Mar 5" and counted(tab) == []
  enter(tab, "Lorry load", "25")
  expect dates(tab) == "Mar 1 – Mar 5" and counted(tab) == ["32 lorries take 800 t a day."]
  enter(tab, "Lorry load", "28")
  expect stock_on(tab, 6)[1] == "80 t" and dates(tab) == "Mar 1 – Mar 6"
  tab.click("Undo")
  expect tab.value(role(:field, "Lorry load")) == "25" and dates(tab) == "Mar 1 – Mar 5"
}

test "the last lorry may go part full, but no extra one comes for what's within the rate" {
  tab = open_salt(780, 800, 28)
  expect stock_on(tab, 2) == ["780 t", "0 t"] and dates(tab) == "Mar 1"
  enter(tab, "Tonnage", "790")
  expect stock_on(tab, 2) == ["784 t", "6 t"] and dates(tab) == "Mar 1 – Mar 2"
}

test "full lorries wait and keep to weekdays, and the rest goes on the last day" {
  tab = open_salt(5000, 800, 28)
  enter(tab, "Days before collection", "2")
  tab.click("Collect at weekends")
  enter(tab, "Days on the quay", "8")
  expect [4, 6, 7, 8].map(date => stock_on(tab, date)[1])
    == ["4,216 t", "2,648 t", "2,648 t", "2,648 t"]
  expect counted(tab) == [
    "28 lorries take 784 t a day.",
    "That rate won't empty it, so 2,648 t go on Mar 8, its last day, in 95 lorries.",
  ]
  expect stock_on(tab, 9) == ["5,000 t", "0 t"]
}

test "a rate under one load takes nothing before the last day, and gets no warning" {
  tab = open_salt(5000, 27, 28)
  expect stock_on(tab, 14) == ["0 t", "5,000 t"] and warnings(tab) == []
  expect counted(tab) == [
    "27 t a day fills no lorry, so nothing goes before the last day.",
    "That rate won't empty it, so 5,000 t go on Mar 14, its last day, in 179 lorries.",
  ]
  enter(tab, "Collected a day", "28")
  expect stock_on(tab, 14) == ["364 t", "4,636 t"]
  expect counted(tab) == [
    "1 lorry takes 28 t a day.",
    "That rate won't empty it, so 4,636 t go on Mar 14, its last day, in 166 lorries.",
  ]
}

test "a load with no rate counts no lorries" {
  tab = open_salt(5000, 0, 28)
  expect counted(tab) == [] and dates(tab) == "Mar 1 – Mar 14"
}

test "the last day's tons are told once they're more than its lorries carry, even within the rate" {
  tab = open_salt(784, 800, 28)
  enter(tab, "Days on the quay", "1")
  expect counted(tab) == ["28 lorries take 784 t a day."]
  for (tons, lorries) in [(785, 29), (812, 29), (813, 30)] {
    enter(tab, "Tonnage", "{tons}")
    expect counted(tab)[1]
      == "That rate won't empty it, so {tons} t go on Mar 1, its last day, in {lorries} lorries."
  }
}

test "lorries take only the example's gravel that had room" {
  tab = open_plan_view()
  tab.click(css(".choice", text: "Gravel"))
  enter(tab, "Collected a day", "1000")
  enter(tab, "Lorry load", "29")
  expect counted(tab) == ["34 lorries take 986 t a day."]
  expect stock_on(tab, 7, index: 1) == ["3,944 t", "5,609 t"]
  expect row(tab, 1)[1..5] == ["Mar 3 – Mar 12", "10,500 t", "9,553 t", "947 t"]
  tab.reload()
  tab.click(css(".choice", text: "Gravel"))
  expect tab.value(role(:field, "Lorry load")) == "29"
}

// 2,434 t must go in six days. Fourteen lorries a day take 2,352 t.
test "a rate that was enough for the next ship gets a warning once its lorries take less" {
  tab = open_plan_view()
  enter(tab, "Collected a day", "406")
  expect warnings(tab) == ["Gravel: no room for 947 t"]
  enter(tab, "Lorry load", "28")
  expect warnings(tab) == ["Salt and Iron ore: 2.9 m apart", "Gravel: no room for 947 t"]
}

test "a ship is told a rate of whole loads, which is enough and no more" {
  tab = open_plan_view()
  enter(tab, "Lorry load", "28")
  enter(tab, "Collected a day", "419")
  expect to_clear(tab)[2]
    == "Salt: 2,434 t must go by Mar 6. It's 1 day late, and 420 t a day would do."
  tab.click("Collect Salt at 420 t a day")
  expect warnings(tab) == ["Gravel: no room for 947 t"]
  expect to_clear(tab)[2] == "Salt: 2,434 t must go by Mar 6. It goes just in time."
}

// At the highest rate, lorries of 28 t take 999,992 t.
test "no rate is offered if its lorries would need more than can be entered" {
  set_time_limit(2m)
  crest = Span(100, 100, 300, 100)
  first = Cargo { ..salt_cone(1_000_000, 1_000_000), density: 5000, crest, lorry_load: 28 }
  second = Cargo { ..first, id: 2, tons: 5000, arrives: first.arrives + 1 }
  tab = open_plan_view(Plan { yard: largest_quay, cargoes: [first, second] })
  expect counted(tab) == ["35,714 lorries take 999,992 t a day."]
  expect tab.texts(css(".arrivals .late")) == [
    "Salt: all 1,000,000 t must go by Mar 1. It's 1 day late, and no rate up to 1,000,000 t a day would do in these lorries.",
  ]
  expect tab.texts(css(".arrivals button")) == ["Clear Salt by Mar 1"]
  enter(tab, "Collected a day", "0")
  enter(tab, "Lorry load", "25")
  expect tab.texts(css(".arrivals button"))
    == ["Collect Salt at 1,000,000 t a day", "Clear Salt by Mar 1"]
}

import test_tabs { BrowserTab, css, open_tab, role }
import ./helpers {
  enter, open_file, open_plan_view, pick, row, salt_cone, stock_on, totals, warnings,
}
import ./rules/cargo { Cargo }
import ./rules/plan { Plan }

with test_tabs

fn settings(tab: BrowserTab) -> (Text, Text, Text, Bool) {
  (
    tab.value(role(:field, "Collected a day")),
    tab.value(role(:field, "Lorry load")),
    tab.value(role(:field, "Days before collection")),
    tab.is_checked("Collect at weekends"),
  )
}

fn change_each_setting(tab: BrowserTab) {
  enter(tab, "Collected a day", "800")
  enter(tab, "Lorry load", "28")
  enter(tab, "Days before collection", "2")
  tab.click("Collect at weekends")
}

test "each of the four settings can be undone, and they're saved in the browser and in a file" {
  set_time_limit(2m)
  tab = open_tab("/")
  change_each_setting(tab)
  for before in [
    ("800", "28", "2", true),
    ("800", "28", "0", true),
    ("800", "0", "0", true),
    ("0", "0", "0", true),
  ] {
    tab.click("Undo")
    expect settings(tab) == before
  }

  for _ in 0..4 { tab.click("Redo") }
  tab.reload()
  expect settings(tab) == ("800", "28", "2", false)
  pick(tab, "Save to a file")
  pick(tab, "Start with the example")
  expect settings(tab) == ("0", "0", "0", true)
  open_file(tab, tab.downloads()[0].body)
  expect settings(tab) == ("800", "28", "2", false)
}

test "each cargo's settings are printed" {
  tab = open_tab("/")
  change_each_setting(tab)
  tab.set_printing(true)
  expect tab.texts(css(".settings li")) == [
    "Salt. Collected a day: 800 t. Lorry load: 28 t. Days before collection: 2. Collect at weekends: no.",
    "Gravel. Collected a day: 0 t. Lorry load: 0 t. Days before collection: 0. Collect at weekends: yes.",
    "Iron ore. Collected a day: 0 t. Lorry load: 0 t. Days before collection: 0. Collect at weekends: yes.",
  ]
}

test "the whole table fits on paper, with the largest figures and dates in another year" {
  salt = Cargo { ..salt_cone(1_000_000, 1), arrives: 21_500, stay: 999 }
  tab = open_plan_view(Plan { cargoes: [salt] })
  tab.resize(700, 1000)
  tab.set_printing(true)
  (table, panel) = (tab.bounding_box(css(".manifest table")), tab.bounding_box(css(".manifest")))
  expect table.x + table.width <= panel.x + panel.width
}

test "a rate, a load or a wait that's out of range or not whole is refused, and the largest is taken" {
  tab = open_tab("/")
  for text in ["-1", "2.5", "1000001", "1,000,001", ""] { enter(tab, "Collected a day", text) }
  for text in ["-1", "2.5", "101", ""] { enter(tab, "Lorry load", text) }
  for text in ["-1", "2.5", "999", ""] { enter(tab, "Days before collection", text) }
  expect tab.is_disabled("Undo")
  enter(tab, "Collected a day", "1000000")
  enter(tab, "Lorry load", "100")
  enter(tab, "Days before collection", "998")
  tab.reload()
  expect settings(tab) == ("1000000", "100", "998", true)
}

// This is the example, as it was saved before cargo could be collected.
const old_plan = `{"yard":{"length":190,"width":70,"apron":8,"load_limit":25.0,`
  + `"stacker_height":14.0,"walls":[`
  + `{"id":1,"line":{"from":{"x":8,"y":26},"to":{"x":8,"y":56}},"height":6.0},`
  + `{"id":2,"line":{"from":{"x":8,"y":26},"to":{"x":46,"y":26}},"height":5.5},`
  + `{"id":3,"line":{"from":{"x":46,"y":26},"to":{"x":46,"y":56}},"height":4.0}],"patches":[`
  + `{"id":1,"diagonal":{"from":{"x":168,"y":9},"to":{"x":190,"y":70}},"limit":6.0}]},`
  + `"gap":3.0,"cargoes":[`
  + `{"id":1,"name":"Salt","ship":"Arklow Tern","material":"salt","tons":11000,"density":1200,`
  + `"slope":32.0,"arrives":20878,"stay":8,"crest":{"from":{"x":80,"y":38},"to":{"x":94,"y":42}}},`
  + `{"id":2,"name":"Gravel","ship":"Nordic Stone","material":"gravel","tons":10500,`
  + `"density":1650,"slope":37.0,"arrives":20880,"stay":11,`
  + `"crest":{"from":{"x":19,"y":37},"to":{"x":34,"y":37}}},`
  + `{"id":3,"name":"Iron ore","ship":"Cape Kestrel","material":"ore","tons":14000,`
  + `"density":2500,"slope":38.0,"arrives":20884,"stay":9,`
  + `"crest":{"from":{"x":128,"y":46},"to":{"x":156,"y":28}}}]}`

test "a plan or a file from before cargo was collected has the defaults, and the warnings that it had" {
  tab = open_tab("/")
  change_each_setting(tab)
  if each(true, false) {
    open_file(tab, old_plan)
  } else {
    tab.store(:local, "plan", old_plan)
    tab.reload()
  }

  expect settings(tab) == ("0", "0", "0", true) and tab.count(role(:alert)) == 0
  expect warnings(tab) == ["Salt and Iron ore: 1.1 m apart", "Gravel: no room for 947 t"]
}

test "a plan or a file from before lorries were counted keeps its other settings, and has no load" {
  collected =
    old_plan.replace(`"stay":8,`, `"stay":8,"rate":800,"wait":2,"collects_at_weekends":false,`)
  tab = open_tab("/")
  enter(tab, "Lorry load", "28")
  if each(true, false) {
    open_file(tab, collected)
  } else {
    tab.store(:local, "plan", collected)
    tab.reload()
  }

  expect settings(tab) == ("800", "0", "2", false) and tab.count(role(:alert)) == 0
}

test "the table has each morning's stock, and the heap's dates end when it's empty" {
  tab = open_plan_view(Plan { cargoes: [salt_cone(5000, 800)] })
  expect tab.texts(css(".manifest th"))[7..] == ["Collected", "Still there"]
  for (date, collected, left) in [
    (1, "0 t", "5,000 t"),
    (4, "2,400 t", "2,600 t"),
    (7, "4,800 t", "200 t"),
    (8, "5,000 t", "0 t"),
  ] {
    expect stock_on(tab, date) == [collected, left]
    expect tab.is_visible("What's collected and still there is for the morning of Mar {date}.")
    expect row(tab, 0)[1..6] == ["Mar 1 – Mar 7", "5,000 t", "5,000 t", "0 t", "8,824 t"]
    expect totals(tab) == ["5,000 t", "5,000 t", "0 t"]
    expect tab.texts(css(".profile dd")) == ["11.6 m", "4,166 m³", "13.9 t/m²"]
    expect tab.value("Tip more or less") == "5000"
  }
}

test "lorries wait and keep to weekdays, and the panel says what's left for the last day" {
  tab = open_plan_view(Plan { cargoes: [salt_cone(5000, 0)] })
  expect tab.count(css(".last-load")) == 0
  change_each_setting(tab)
  enter(tab, "Lorry load", "0")
  expect [3, 4, 6, 7, 8, 11].map(date => stock_on(tab, date)[1])
    == ["5,000 t", "4,200 t", "2,600 t", "2,600 t", "2,600 t", "200 t"]
  expect row(tab, 0)[1] == "Mar 1 – Mar 11" and tab.count(css(".last-load")) == 0
  enter(tab, "Days on the quay", "8")
  expect tab.texts(css(".last-load"))
    == ["That rate won't empty it, so 2,600 t go on Mar 8, its last day."]
  expect warnings(tab) == [] and stock_on(tab, 9) == ["5,000 t", "0 t"]
}

test "tons with no room are never collected, and never join the heap" {
  tab = open_plan_view()
  tab.click(css(".choice", text: "Gravel"))
  enter(tab, "Collected a day", "1000")
  expect stock_on(tab, 2, index: 1) == ["0 t", "0 t"]
  expect stock_on(tab, 7, index: 1) == ["4,000 t", "5,553 t"]
  expect row(tab, 1)[1..5] == ["Mar 3 – Mar 12", "10,500 t", "9,553 t", "947 t"]
  expect warnings(tab).has("Gravel: no room for 947 t")
  expect stock_on(tab, 13, index: 1) == ["9,553 t", "0 t"]
}

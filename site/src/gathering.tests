// The message about what a smaller quay has brought in.
import json
import test_tabs { BrowserTab, css, open_tab, role }
import ./helpers { enter, open_file, open_quay_form, place }
import ./rules/example
import ./rules/plan { Plan }
import ./rules/samples { monday }

with test_tabs

const its_undo = css(".toast button", text: "Undo")

fn messages(tab: BrowserTab) -> List<Text> {
  tab.texts(css(".toast > :first-child")).filter(text => text.starts_with("Moved"))
}

test "a smaller quay names what it moves, and offers to undo that" {
  tab = open_quay_form()
  enter(tab, "Quay length", "100")
  expect messages(tab) == ["Moved Iron ore to fit on the quay."]
  tab.click(its_undo)
  expect tab.value(role(:field, "Quay length")) == "190"
  enter(tab, "Quay width", "50")
  expect messages(tab) == ["Moved Wall 1 and Wall 3 to fit on the quay."]
  tab.click(its_undo)
  enter(tab, "Quay length", "160")
  expect messages(tab) == []
  tab.press_in("Move Iron ore", "enter")
  expect place(tab) == "128 46 156 28"
}

test "so does a file that has a heap outside its quay" {
  tab = open_quay_form()
  var short = example.plan(monday)
  short.yard.length = 100
  open_file(tab, json.encode(short))
  expect messages(tab) == ["Moved Iron ore to fit on the quay."]
  tab.click(its_undo)
  tab.click("Quay")
  expect tab.value(role(:field, "Quay length")) == "190"
}

// What the page says that a position holds, beside what the real cone or ridge would.
import test_tabs { BrowserTab, css, open_tab }
import ./helpers { open_plan_view, row, tons_of, warnings }
import ./rules/cargo { Cargo, Tons }
import ./rules/geometry { Span }
import ./rules/plan { Plan }
import ./rules/samples { march_1 }
import ./rules/yard { LoadLimit, Patch, Yard }

with test_tabs

const deck = Span(10, 10, 190, 68)

fn open_ore(diagonal: Span, limit: LoadLimit, crest: Span, tons: Tons = 5000) -> BrowserTab {
  yard = Yard { patches: [Patch { id: 1, diagonal, limit }] }
  open_plan_view(Plan { yard, cargoes: [Cargo { ..Cargo(1, :ore, march_1, crest), tons }] })
}

// The tons in a row's cells: arriving, in the heap, with no room, and what the position holds.
fn tons_in(tab: BrowserTab, index: Int) -> List<Int> {
  row(tab, index)[2..6].map(cell => tons_of(cell))
}

fn expect_holds(tab: BrowserTab, least: Int, most: Int) {
  holds = tons_in(tab, 0)[3]
  expect least <= holds <= most
  expect tons_in(tab, 0) == [5000, holds, 5000 - holds, holds]
}

// The real ridge is 1.2 m high at 468.2 t, and 0.4 m high at 51.5 t.
test "a low ridge of ore holds no more than its deck bears" {
  (end, limit, least, most) = each((40, 30, 445, 468), (41, 30, 445, 468), (40, 10, 40, 51))
  expect_holds(open_ore(deck, LoadLimit.units(limit), Span(50, 40, 150, end)), least, most)
}

// The real load is 2.91 t/m².
test "the greatest load of a low ridge isn't understated" {
  tab = open_ore(deck, 3.0, Span(50, 40, 150, 40), tons: 440)
  expect tab.texts(css(".profile dd"))[2] is "2.9 t/m²" | "3.0 t/m²"
}

// The real cone comes to the patch's edge, 5.5 m away, at 340.3 t.
test "a cone holds no more than keeps it off ground that bears nothing" {
  expect_holds(open_ore(Span(106, 30, 120, 50), 0.0, Span(100, 40, 100, 40)), 330, 340)
}

test "the example's positions hold nearly what their real heaps do, and it has its two warnings" {
  tab = open_tab("/")
  expect 14_280 <= tons_in(tab, 0)[3] <= 14_311
  expect (tons_in(tab, 1)[3] - 9566).abs() <= 50
  expect 14_910 <= tons_in(tab, 2)[3] <= 14_940
  expect warnings(tab).map(warning => "{warning.cut(':').0}") == ["Salt and Iron ore", "Gravel"]
}

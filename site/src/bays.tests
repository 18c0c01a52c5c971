// Ships that take four walled bays in turn. test/year_of_ships.mjs times a whole year of them.
import test_tabs { css }
import ./helpers { enter, open_plan_view, to_clear, warnings }
import ./rules/cargo { Cargo }
import ./rules/geometry { Span }
import ./rules/plan { Plan }
import ./rules/samples { march_1, walled }
import ./rules/wall { Wall }

with test_tabs

fn forty_ships(tons_fewer_each_time: Int) -> Plan {
  lines = List.filled_by(5, i => Span(10 + 45 * i, 25, 10 + 45 * i, 65)) + [Span(10, 65, 190, 65)]
  cargoes = List.filled_by(40, i => {
    x = 27 + 45 * (i % 4)
    cargo = Cargo(i + 1, :salt, march_1 + 2 * i, Span(x, 48, x + 11, 48))
    Cargo { ..cargo, tons: 8000 - tons_fewer_each_time * i, stay: 2 }
  })

  Plan { yard: walled(lines, height: 5.0), cargoes }
}

// The page's clock is simulated, so this goes by the lines in the ships' list. Each takes a search,
// and those are nearly all of the time.
test "ships are told of just the last week's heaps, before and after a wall is raised" {
  set_time_limit(2m)
  tab = open_plan_view(forty_ships(each(0, 1)))
  expect tab.count(css(".arrivals .hint")) == 94 and warnings(tab) == []
  expect to_clear(tab)[1] == "Salt: 4,016 t must go by Mar 2. It goes just in time."
  tab.click("Walls")
  enter(tab, "Wall height", "6")
  expect tab.count(css(".arrivals .hint")) == 94 and warnings(tab) == []
}

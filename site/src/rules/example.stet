// The plan that the page opens with. It has two faults for the planner to mend: the gravel is too
// much for its bay, and the salt is still there when the ore arrives.
import ./cargo { Cargo, Day }
import ./geometry { Span }
import ./plan { Plan }
import ./wall { Wall }
import ./yard { Patch, Yard }

const quay = Yard {
  length: 190,
  width: 70,
  load_limit: 25.0,
  walls: [
    Wall { id: 1, line: Span(8, 26, 8, 56), height: 6.0 },
    Wall { id: 2, line: Span(8, 26, 46, 26), height: 5.5 },
    Wall { id: 3, line: Span(46, 26, 46, 56), height: 4.0 },
  ],
  patches: [Patch { id: 1, diagonal: Span(168, 9, 190, 70), limit: 6.0 }],
}

pub fn plan(today: Day) -> Plan {
  salt = Cargo {
    ..Cargo(1, :salt, today, Span(80, 38, 94, 42)),
    ship: "Arklow Tern",
    tons: 11_000,
    stay: 8,
  }

  gravel = Cargo {
    ..Cargo(2, :gravel, today + 2, Span(19, 37, 34, 37)),
    ship: "Nordic Stone",
    tons: 10_500,
    stay: 11,
  }

  ore = Cargo {
    ..Cargo(3, :ore, today + 6, Span(128, 46, 156, 28)),
    ship: "Cape Kestrel",
    tons: 14_000,
    stay: 9,
  }

  Plan { yard: quay, cargoes: [salt, gravel, ore] }
}

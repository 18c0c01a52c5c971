// Things for the rules' tests to start from.
import ./cargo { Cargo, Day, Stay, Tons }
import ./geometry { Span }

pub const monday = 20_822

// At 45° and a ton to the cubic metre, a cone of radius r is r high and weighs πr³/3 tons.
pub fn cone(
  x: Int,
  y: Int,
  tons: Tons = 1047,
  id: Int = 1,
  arrives: Day = monday,
  stay: Stay = 5,
) -> Cargo {
  Cargo {
    id,
    name: "Cargo {id}",
    ship: "Ship {id}",
    material: :salt,
    tons,
    density: 1000,
    slope: 45.0,
    arrives,
    stay,
    crest: Span(x, y, x, y),
  }
}

pub fn is_just_under(found: Int, real: F64, percent: F64) -> Bool {
  real * (1.0 - percent / 100.0) <= F64(found) <= real
}

pub fn is_within_percent(found: Int, expected: F64, percent: F64) -> Bool {
  F64(found).is_near(expected, expected * percent / 100.0)
}

// Things for any test to start from.
import math { pi }
import ./cargo { Cargo, Day, Stay, Tons }
import ./geometry { Span }
import ./height { Height }
import ./wall { Wall }
import ./yard { LoadLimit, Yard }

// Every test begins on this Monday in 2027, as the page tests' clock does.
pub const march_1 = 20_878

// These are the ranges that several files draw from. One that only one file uses is declared there,
// under a name of its own.
pub type FewTons = Int where 1 <= it <= 600
pub type ShortStay = Int where 1 <= it <= 4
pub type Weak = LoadLimit where it <= 4.0

// At 45° and a ton to the cubic metre, a cone of radius r is r high and weighs πr³/3 tons.
pub fn cone(
  x: Int,
  y: Int,
  tons: Tons = 1047,
  id: Int = 1,
  arrives: Day = march_1,
  stay: Stay = 5,
) -> Cargo {
  Cargo {
    id,
    name: "Cargo {id}",
    ship: "Ship {id}",
    material: :salt,
    tons,
    density: 1000,
    slope: 45.0,
    arrives,
    stay,
    crest: Span(x, y, x, y),
  }
}

// The radius of such a cone, by the formula.
pub fn cone_radius(tons: Int) -> F64 { (3.0 * F64(tons) / pi).cbrt() }

// They're numbered from 1, as the page numbers them.
pub fn walls_along(lines: [Span], height: Height) -> List<Wall> {
  List.filled_by(lines.size, i => Wall { id: i + 1, line: lines[i], height })
}

// The usual quay, with these walls on it.
pub fn walled(lines: [Span], height: Height = 4.0) -> Yard {
  Yard { walls: walls_along(lines, height) }
}

pub const largest_quay = Yard {
  length: 400,
  width: 200,
  apron: 0,
  load_limit: 200.0,
  stacker_height: 30.0,
}

pub fn is_just_under(found: Int, real: F64, percent: F64) -> Bool {
  real * (1.0 - percent / 100.0) <= F64(found) <= real
}

pub fn is_within_percent(found: Int, expected: F64, percent: F64) -> Bool {
  F64(found).is_near(expected, expected * percent / 100.0)
}

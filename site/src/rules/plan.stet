// All that the planner has entered. Everything else on the page is worked out from it.
import json { Json }
import ./cargo { Cargo }
import ./wall { Wall }
import ./yard { Patch, Yard }

pub type Gap = Decimal(1) where 1.0 <= it <= 30.0, "Enter from 1 to 30 m."

pub data Plan { yard: Yard = Yard {}, gap: Gap = 3.0, cargoes: List<Cargo> }
pub Plan is Json

const one_metre: Gap = 1.0

pub fn Plan.gap_centimetres(self) -> Int {
  claim result * one_metre.units == 100 * @gap.units

  @gap.units * 10
}

pub fn Plan.edit_cargo(edit self, id: Int, change: fn(edit Cargo)) {
  for edit cargo in @cargoes {
    if cargo.id == id { change(edit cargo) }
  }
}

pub fn Plan.edit_wall(edit self, id: Int, change: fn(edit Wall)) {
  for edit wall in @yard.walls {
    if wall.id == id { change(edit wall) }
  }
}

pub fn Plan.edit_patch(edit self, id: Int, change: fn(edit Patch)) {
  for edit patch in @yard.patches {
    if patch.id == id { change(edit patch) }
  }
}

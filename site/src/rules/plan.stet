// All that the planner has entered. Everything else on the page is worked out from it.
import json { Json }
import ./cargo { Cargo }
import ./yard { Yard }

pub type Gap = Decimal(1) where 1.0 <= it <= 30.0, "Enter from 1 to 30 m."

pub data Plan { yard: Yard = Yard {}, gap: Gap = 3.0, cargoes: List<Cargo> = [] }
pub Plan is Json

pub fn Plan.gap_centimetres(self) -> Int { @gap.units * 10 }

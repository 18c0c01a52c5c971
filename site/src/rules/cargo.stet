import json { Json }
import ./geometry { Span }
import ./yard { Density }

pub type Tons = Int where 0 <= it <= 1_000_000, "Enter from 0 to 1,000,000 t."
pub type Slope = Decimal(1) where 15.0 <= it <= 60.0, "Enter from 15 to 60 degrees."

// Those slopes, in millimetres to the metre.
pub type Gradient = F64 where 267.0 <= it <= 1733.0

// Days are counted from the start of 1970, and these are the years 2000 to 2099.
pub type Day = Int where 10_957 <= it <= 47_481
pub type Stay = Int where 1 <= it <= 999, "Enter from 1 to 999 days."
pub type Wait = Int where 0 <= it <= 998, "Enter from 0 to 998 days."
pub type LorryLoad = Int where 0 <= it <= 100, "Enter from 0 to 100 t."

// The figures are typical ones, to start from.
pub table Material | label: Str   | density: Density | slope: Slope {
  salt             | "Salt"       | 1200             | 32.0
  gravel           | "Gravel"     | 1650             | 37.0
  ore              | "Iron ore"   | 2500             | 38.0
  coal             | "Coal"       | 850              | 36.0
  sand             | "Sand"       | 1600             | 33.0
  sulphur          | "Sulphur"    | 1250             | 28.0
  wood_chips       | "Wood chips" | 320              | 45.0
}

pub Material is Json

// One ship's cargo. Two of the same material are still different cargoes, and are kept apart.
pub data Cargo {
  key id: Int,
  name: Text,
  ship: Text,
  material: Material,
  tons: Tons,
  density: Density,
  slope: Slope,
  arrives: Day,
  stay: Stay,
  // Where it's tipped. One spot makes a cone, and a line makes a ridge.
  crest: Span,
  // Lorries take up to this many tons on each collection day.
  rate: Tons = 0,
  // The calendar days from its ship's until they begin.
  wait: Wait = 0,
  collects_at_weekends: Bool = true,
  // The tons in a full lorry, or 0 if lorries aren't counted.
  lorry_load: LorryLoad = 0,
}

pub Cargo is Json

pub fn Cargo.new(id: Int, material: Material, arrives: Day, crest: Span) -> Cargo {
  (name, density, slope) = (material.label, material.density, material.slope)
  Cargo { id, name, ship: "", material, tons: 1500, density, slope, arrives, stay: 7, crest }
}

pub fn Cargo.title(self) -> Text {
  if @name.is_blank() { @material.label } else { @name }
}

pub fn Cargo.ship_title(self) -> Text {
  if @ship.is_blank() { "Ship {@id}" } else { @ship }
}

// This is the latest that it stays. Lorries may empty its heap sooner.
pub fn Cargo.last_day(self) -> Int { @arrives + @stay - 1 }

pub fn Cargo.is_within_stay(self, day: Int) -> Bool { @arrives <= day < @arrives + @stay }

// Has the heap go just in time for a ship that needs its ground on this day.
pub fn Cargo.clear_for(edit self, day: Int) {
  require @arrives < day <= @last_day()
  claim @is_within_stay(day - 1) and not @is_within_stay(day)
  claim self == Cargo { ..old self, stay: @stay }

  @stay = day - @arrives
}

// Day 0 was a Thursday, so these are Saturdays and Sundays.
spec fn is_weekend(day: Int) -> Bool { day % 7 == 2 or day % 7 == 3 }

pub spec fn Cargo.is_collected_on(self, day: Int) -> Bool {
  day >= @arrives + @wait and (@collects_at_weekends or not is_weekend(day))
}

// The full lorries that fit within the rate.
pub fn Cargo.lorries_a_day(self) -> Int {
  require @lorry_load > 0
  claim result * @lorry_load <= @rate < (result + 1) * @lorry_load

  @rate / @lorry_load
}

// The lorries that these tons need, counting one that's part full.
pub fn Cargo.lorries_for(self, tons: Tons) -> Int {
  require @lorry_load > 0
  claim (result - 1) * @lorry_load < tons <= result * @lorry_load

  tons.ceil_div(@lorry_load)
}

// What a collection day takes, if there's that much left.
pub fn Cargo.tons_a_day(self) -> Tons {
  claim if @lorry_load == 0 {
    result == @rate
  } else {
    result % @lorry_load == 0 and result <= @rate < result + @lorry_load
  }

  if @lorry_load == 0 { @rate } else { @lorries_a_day() * @lorry_load }
}

// The least rate at which a collection day takes this many tons, if one can be entered.
pub fn Cargo.rate_to_take(self, tons: Tons) -> Tons? {
  claim every rate: Tons {
    (Cargo { ..self, rate }.tons_a_day() < tons) == (result is none or rate < (result else 0))
  }

  if @lorry_load == 0 { tons } else { Tons.of(tons.round_up(@lorry_load)) }
}

// A day that's in some cargo's stay, or just after it.
pub type PlannedDay = Int where 10_957 <= it <= 47_481 + 999

// How many days there are for collecting, before the morning of this one.
pub fn Cargo.collection_days_before(self, day: PlannedDay) -> Int {
  claim 0 <= result <= max(0, day - @arrives)

  first = @arrives + @wait
  if day <= first { return 0 }
  if @collects_at_weekends { day - first } else { weekdays_before(day) - weekdays_before(first) }
}

// They're counted from the last Monday of 1969.
fn weekdays_before(day: PlannedDay) -> Int { (day + 3) / 7 * 5 + min((day + 3) % 7, 5) }

pub proof fn each_collection_day_counts(cargo: Cargo, day: PlannedDay, next: PlannedDay) {
  require next == day + 1
  claim cargo.collection_days_before(next)
    == cargo.collection_days_before(day) + if cargo.is_collected_on(day) { 1 } else { 0 }
}

// The same cargo, had its ship brought this many tons that nobody collects.
pub fn Cargo.tipped_afresh(self, tons: Tons) -> Cargo { Cargo { ..self, tons, rate: 0 } }

// How many millimetres the heap's side falls in a metre.
pub fn Cargo.gradient(self) -> Gradient { (F64(@slope.units) / 10.0).to_radians().tan() * 1000.0 }

// How many metres it falls in a metre.
pub fn Cargo.steepness(self) -> F64 { @gradient() / 1000.0 }

// Takes the material's typical figures, and its name too unless the cargo has one of its own.
pub fn Cargo.set_material(edit self, material: Material) {
  if @name == @material.label { @name = material.label }
  (@material, @density, @slope) = (material, material.density, material.slope)
}

// Heights are entered in metres, and worked with in whole millimetres.

pub type Height = Decimal(1) where 0.5 <= it <= 30.0, "Enter from 0.5 to 30 m."

pub fn millimetres(height: Height) -> Int { height.units * 100 }

// This many millimetres, in the metres that the page draws and shows.
pub fn in_metres(count: Int) -> F64 { F64(count) / 1000.0 }

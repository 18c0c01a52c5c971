// The shape that a cargo would take at one place on the quay, and the most that it could hold
// there.
import ./cargo { Cargo }
import ./geometry { Spot }
import ./spread
import ./yard { Density, Limit, Yard, grams_per_ton, millimetres }

// A heap of any size has the same shape: on this square, it's `drop` millimetres below its peak.
pub data Square { spot: Spot, drop: Int }

pub fn Square.depth(self, peak: Int) -> Int { max(0, peak - @drop) }

// The place where a growing heap first meets a limit.
pub data Pinch { spot: Spot, depth: Int, limit: Limit }

pub type Position {
  pub readonly yard: Yard,
  pub readonly density: Density,
  pub readonly squares: List<Square>,
  pub readonly highest_peak: Int,
  // This is none if there's no ground under the crest.
  pub readonly pinch: Pinch?,
}
  claim @highest_peak >= 0
  // At its highest, the heap keeps every limit on every square.
  claim every square in @squares {
    @yard.allows(square.spot, @highest_peak - square.drop, @density)
  }
  // One more millimetre would break one.
  claim @squares.is_empty() or any square in @squares {
    not @yard.allows(square.spot, @highest_peak + 1 - square.drop, @density)
  }

pub fn Position.new(yard: Yard, cargo: Cargo) -> Position {
  claim result.yard == yard and result.density == cargo.density

  squares = shape(yard, cargo)
  density = cargo.density
  tightest = squares.min_by(square => square.drop + yard.ceiling(square.spot, density).depth)
    else return Position { yard, density, squares, highest_peak: 0, pinch: none }

  ceiling = yard.ceiling(tightest.spot, density)
  highest_peak = tightest.drop + ceiling.depth
  pinch = Pinch { spot: tightest.spot, depth: ceiling.depth, limit: ceiling.limit }
  Position { yard, density, squares, highest_peak, pinch }
}

// Covers the tallest heap that the stacker could build, and a little more, so that its toe is
// inside.
fn shape(yard: Yard, cargo: Cargo) -> List<Square> {
  claim every square in result { square.drop >= 0 }

  gradient = cargo.gradient()
  radius = F64(millimetres(yard.stacker_height)) / gradient + 3.0
  spread.runs(yard, cargo.crest, radius).map(run => {
    Square { spot: run.spot, drop: (run.metres * gradient).round().to_int_clamped(low: 0) }
  })
}

pub fn Position.litres(self, peak: Int) -> Int { @squares.sum(square => square.depth(peak)) }

pub fn Position.grams(self, peak: Int) -> Int { @litres(peak) * @density }

// The most whole tons that fit.
pub fn Position.capacity(self) -> Int {
  claim result >= 0
  claim result * grams_per_ton <= @grams(@highest_peak) < (result + 1) * grams_per_ton

  @grams(@highest_peak) / grams_per_ton
}

// The peak at which the heap comes to weigh this much.
pub fn Position.peak_for(self, tons: Int) -> Int {
  require 0 <= tons <= @capacity()
  claim 0 <= result <= @highest_peak
  claim @grams(result) >= tons * grams_per_ton
  claim result == 0 or @grams(result - 1) < tons * grams_per_ton

  var low = 0, high = @highest_peak
  while low < high {
    middle = (low + high) / 2
    if @grams(middle) >= tons * grams_per_ton { high = middle } else { low = middle + 1 }
  }

  high
}

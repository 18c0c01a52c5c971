// The search for how high a heap has to be to weigh its tons.
part of position

// The lowest peak, up to this one, at which the heap weighs that much.
pub spec fn Position.least_peak(self, tons: Int, high: Int) -> Int {
  require high >= 0
  claim 0 <= result <= high
  claim result == high or @weighs(result, tons)
  claim result == 0 or not @weighs(result - 1, tons)

  if high > 0 and @weighs(high - 1, tons) { @least_peak(tons, high - 1) } else { high }
}

// The peak at which the heap comes to weigh this much.
pub fn Position.peak_for(self, tons: Int) -> Int {
  require 0 <= tons <= @capacity()
  claim 0 <= result <= @highest_peak
  claim @weighs(result, tons)
  claim result == 0 or not @weighs(result - 1, tons)

  wanted = tons * centigrams_per_ton
  var low = 0, high = @highest_peak, guess = @highest_peak, tries = 0
  while low < high {
    peak = if tries < most_guesses { guess.clamp(low, high - 1) } else { (low + high) / 2 }
    weight = @centigrams(peak)
    if weight >= wanted { high = peak } else { low = peak + 1 }
    (guess, tries) = (scaled(peak, weight, wanted), tries + 1)
  }

  high
}

// Guessing usually finds a peak in five or six tries. If it hasn't after this many, halving does.
const most_guesses = 10

// A ridge's weight goes with the square of its height, and a cone's with the cube.
fn scaled(peak: Int, weight: Int, wanted: Int) -> Int {
  (F64(peak) * (F64(wanted) / F64(max(1, weight))).pow(0.4)).to_int_clamped()
}

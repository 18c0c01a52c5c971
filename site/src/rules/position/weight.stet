// What a heap weighs with its peak at any height, and so what its position holds.
part of position

// Whether the heap weighs at least this many tons, both by its squares' quarters, which never make
// too much of a crest, and by their middles, from which it's drawn and marked. A millimetre on a
// hundredth of a square metre is a hundredth of a litre, there are 1,000 litres in a cubic metre,
// and 1,000 kg in a ton.
pub spec fn Position.weighs(self, peak: Int, tons: Int) -> Bool {
  volume_by_quarters(@squares, peak) / 4 * @density >= 100 * 1000 * 1000 * tons
    and volume_by_middles(@squares, peak) * @density >= 100 * 1000 * 1000 * tons
}

// In quarters of a centilitre.
spec fn volume_by_quarters(squares: [Square], peak: Int) -> Int {
  claim result >= 0

  squares.sum(square => {
    (a, b, c, d) = square.quarters
    (max(0, peak - a) + max(0, peak - b) + max(0, peak - c) + max(0, peak - d)) * square.floor_area
  })
}

spec fn volume_by_middles(squares: [Square], peak: Int) -> Int {
  claim result >= 0

  squares.sum(square => max(0, peak - square.drop) * square.floor_area)
}

pub fn Position.centilitres(self, peak: Int) -> Int {
  claim result == min(volume_by_quarters(@squares, peak) / 4, volume_by_middles(@squares, peak))

  var by_quarters = 0, by_middles = 0
  for square in @squares {
    by_quarters += square.quarter_depths(peak) * square.floor_area
    by_middles += square.depth(peak) * square.floor_area
  }

  min(by_quarters / 4, by_middles)
}

fn Position.centigrams(self, peak: Int) -> Int { @centilitres(peak) * @density }

// The most whole tons that fit.
pub fn Position.capacity(self) -> Int {
  claim result >= 0
  claim @weighs(@highest_peak, result) and not @weighs(@highest_peak, result + 1)

  @centigrams(@highest_peak) / centigrams_per_ton
}

pub proof fn more_weighs_more(position: Position, low: Int, high: Int, fewer: Int, tons: Int) {
  require low <= high, fewer <= tons, position.weighs(low, tons)
  claim position.weighs(high, fewer)

  prove volume_by_quarters(position.squares, low) <= volume_by_quarters(position.squares, high)
  prove volume_by_middles(position.squares, low) <= volume_by_middles(position.squares, high)
}

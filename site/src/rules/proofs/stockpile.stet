// Why a heap with fewer tons lies inside one with more.
part of stockpile

proof fn is_the_least_peak(heap: Stockpile, smaller: Stockpile) {
  require identical(smaller.position, heap.position), smaller.heaped <= heap.heaped

  spec least = heap.position.least_peak(smaller.heaped, heap.peak)
  claim smaller.peak == least

  if least < smaller.peak {
    more_weighs_more(heap.position, least, smaller.peak - 1, smaller.heaped, smaller.heaped)
  } else if smaller.peak < least {
    more_weighs_more(heap.position, smaller.peak, least - 1, smaller.heaped, smaller.heaped)
  }
}

// The quay and the cargo decide all the rest.
pub proof fn grows_one_way(a: Stockpile, b: Stockpile) {
  require a.cargo == b.cargo, a.position.yard == b.position.yard
  claim identical(a, b)

  fewer_tons_lie_lower(a, b)
  fewer_tons_lie_lower(b, a)
}

proof fn fewer_tons_lie_lower(a: Stockpile, b: Stockpile) {
  require identical(a.position, b.position), a.heaped <= b.heaped
  claim a.peak <= b.peak

  if b.peak < a.peak {
    more_weighs_more(a.position, b.peak, a.peak - 1, a.heaped, b.heaped)
  }
}

pub proof fn peak_rises_with_tons(heap: Stockpile, fewer: Int, tons: Int) {
  require fewer <= tons

  spec low = heap.peak_with(fewer)
  spec high = heap.peak_with(tons)
  claim low <= high

  if high < low { more_weighs_more(heap.position, high, low - 1, fewer, tons) }
}

pub proof fn only_shrinks(heap: Stockpile, day: Int, later: Int, spot: Spot) {
  require heap.cargo.arrives <= day <= later
  claim heap.load_on(later, spot) <= heap.load_on(day, spot)
  claim if heap.lies_on(later, spot) { heap.lies_on(day, spot) }

  stock_never_rises(heap, day, later)
  peak_rises_with_tons(heap, heap.stock_on(later), heap.stock_on(day))
}

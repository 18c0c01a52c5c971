// Why the days that are searched settle all the others.
part of nearness

// Where a search between these tons ends.
spec fn turning_point(heap: Stockpile, theirs: Footprint, gap: Int, low: Int, high: Int) -> Int {
  require 0 <= low < high <= heap.heaped
  claim low <= result < high
  claim result == low or not come_within(marks_with(heap, result), theirs.marks, gap)
  claim result + 1 == high or come_within(marks_with(heap, result + 1), theirs.marks, gap)
  decreases high - low

  if high - low == 1 { return low }
  tons = next_try(heap.cargo.crest, theirs, low, high)
  if come_within(marks_with(heap, tons), theirs.marks, gap) {
    turning_point(heap, theirs, gap, low, tons)
  } else {
    turning_point(heap, theirs, gap, tons, high)
  }
}

proof fn either_way_round(day: Int, a: Lot, b: Lot, gap: Int) {
  claim keep_gap_on(day, a, b, gap) == keep_gap_on(day, b, a, gap)
  claim break_gap_on(day, a, b, gap) == break_gap_on(day, b, a, gap)

  prove every ours in 0..=a.heap.heaped {
    every theirs in 0..=b.heap.heaped {
      are_near(a, ours, b, theirs, gap) == are_near(b, theirs, a, ours, gap)
    }
  }
}

proof fn keep_the_gap_before(day: Int, a: Lot, b: Lot, gap: Int) {
  require day < max(a.heap.cargo.arrives, b.heap.cargo.arrives)
  claim keep_gap_on(day, a, b, gap)

  prove not are_near_on(day, a, b, gap)
}

proof fn keep_the_gap_from(first: Int, day: Int, a: Lot, b: Lot, gap: Int) {
  require max(a.heap.cargo.arrives, b.heap.cargo.arrives) <= first <= day,
    keep_gap_on(first, a, b, gap)
  claim keep_gap_on(day, a, b, gap)

  stock_never_rises(a.heap, first, day)
  stock_never_rises(b.heap, first, day)
}

proof fn break_the_gap_until(last: Int, day: Int, a: Lot, b: Lot, gap: Int) {
  require max(a.heap.cargo.arrives, b.heap.cargo.arrives) <= day <= last,
    break_gap_on(last, a, b, gap)
  claim break_gap_on(day, a, b, gap)

  stock_never_rises(a.heap, day, last)
  stock_never_rises(b.heap, day, last)
}

// Each of the ways in which a day can be found to be the last that's too close.
proof fn ends_where_it_should(earlier: Lot, later: Lot, gap: Int, last: Int) {
  require are_near_when_full(earlier, later, gap), last < Int.max_value()

  spec most = most_allowed(earlier, later, gap)
  claim if earlier.heap.stock_on(last) > most and later.heap.stock_on(last) == later.heap.heaped {
    break_gap_on(last, earlier, later, gap)
  }

  claim if earlier.heap.stock_on(last + 1) <= most { keep_gap_on(last + 1, earlier, later, gap) }
}

proof fn keep_it_unless_held_up(earlier: Lot, later: Lot, gap: Int, day: Int) {
  require earlier.heap.cargo.arrives <= later.heap.cargo.arrives, not holds_up(earlier, later, gap)
  claim keep_gap_on(day, earlier, later, gap)

  if day < later.heap.cargo.arrives {
    keep_the_gap_before(day, earlier, later, gap)
  } else if are_near_when_full(earlier, later, gap) {
    stock_never_rises(earlier.heap, later.heap.cargo.arrives, day)
  }
}

proof fn larger_heaps_are_marked_there(lot: Lot, day: Int, spot: Spot) {
  require lot.heap.lies_on(day, spot)
  claim every tons in lot.heap.stock_on(day)..=lot.heap.heaped {
    lot.marks_with(tons).has(Mark.of(spot))
  } by {
    peak_rises_with_tons(lot.heap, lot.heap.stock_on(day), tons)
  }
}

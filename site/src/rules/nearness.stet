// The days on which two heaps are within the gap, as lorries draw them down.
//
// A smaller heap lies inside a larger one, but its marks can be a few centimetres further out, as
// when it comes away from a wall. Judging each tonnage by its own marks could then warn of one and
// not of a ton more. So one search finds the most that may be left, and all else goes by that.
import ./footprint {
  Approach, Footprint, Mark, apart_squared, approach, are_within, come_within, is_shortest,
}
import ./geometry { Span }
import ./schedule { Period }
import ./stockpile { Stockpile }
import ./survey { Lot, holding }

// Whether two heaps' marks are within the gap when they hold these tons.
pub spec fn are_near(a: Lot, ours: Int, b: Lot, theirs: Int, gap: Int) -> Bool {
  require 0 <= ours <= a.heap.heaped, 0 <= theirs <= b.heap.heaped

  come_within(a.marks_with(ours), b.marks_with(theirs), gap)
}

pub spec fn are_near_when_full(a: Lot, b: Lot, gap: Int) -> Bool {
  come_within(a.footprint.marks, b.footprint.marks, gap)
}

// The most tons of a heap that keep the gap from one that's just been tipped.
pub fn most_to_leave(lot: Lot, arriving: Lot, gap: Int) -> Int {
  require gap > 0
  proved require are_near_when_full(lot, arriving, gap)
  claim 0 <= result < lot.heap.heaped
  claim not are_near(lot, result, arriving, arriving.heap.heaped, gap)
  claim are_near(lot, result + 1, arriving, arriving.heap.heaped, gap)

  tons = lot.heap.heaped
  most_between(lot.heap.holding(tons), arriving.footprint, gap, 0, tons)
}

fn is_near_with(heap: Stockpile, tons: Int, theirs: Footprint, gap: Int) -> Bool {
  are_within(Footprint(heap.holding(tons)), theirs, gap)
}

// Ships often tip where the last one did. All of that heap has to go, which one try shows.
fn next_try(crest: Span, theirs: Footprint, low: Int, high: Int) -> Int {
  require 0 <= low < high - 1
  claim low < result < high

  if low == 0 and theirs.marks.has(Mark.of(crest.middle())) { 1 } else { (low + high) / 2 }
}

// The heap keeps the gap with `low` tons, and doesn't with `high`.
fn most_between(heap: Stockpile, theirs: Footprint, gap: Int, low: Int, high: Int) -> Int {
  require 0 <= low < high <= heap.heaped, gap > 0
  claim low <= result < high
  claim result == low or not is_near_with(heap, result, theirs, gap)
  claim result + 1 == high or is_near_with(heap, result + 1, theirs, gap)

  if high - low == 1 { return low }
  tons = next_try(heap.cargo.crest, theirs, low, high)
  if is_near_with(heap, tons, theirs, gap) {
    most_between(heap, theirs, gap, low, tons)
  } else {
    most_between(heap, theirs, gap, tons, high)
  }
}

// The nearest of these days to the first morning on which few enough tons are left. It's the same
// search, but stops as soon as the day is certain, which with no lorries is at once.
fn clear_day(
  heap: Stockpile,
  theirs: Footprint,
  gap: Int,
  low: Int,
  high: Int,
  days: Period,
) -> Int {
  require 0 <= low < high <= heap.heaped, gap > 0, days.first <= days.last
  spec most = most_between(heap.holding(heap.heaped), theirs, gap, low, high)
  claim result == days.nearest_to(heap.first_morning_with(most))

  soonest = days.nearest_to(heap.first_morning_with(high - 1))
  if soonest == days.nearest_to(heap.first_morning_with(low)) { return soonest }
  tons = next_try(heap.cargo.crest, theirs, low, high)
  if is_near_with(heap, tons, theirs, gap) {
    clear_day(heap, theirs, gap, low, tons, days)
  } else {
    clear_day(heap, theirs, gap, tons, high, days)
  }
}

// Too much of the earlier heap is left when the later one comes. Both only shrink after that.
pub spec fn holds_up(earlier: Lot, later: Lot, gap: Int) -> Bool {
  gap > 0
    and are_near_when_full(earlier, later, gap)
    and earlier.heap.stock_on(later.heap.cargo.arrives) > most_to_leave(earlier, later, gap)
}

pub spec fn needs_warning(a: Lot, b: Lot, gap: Int) -> Bool {
  if a.heap.cargo.arrives <= b.heap.cargo.arrives {
    holds_up(a, b, gap)
  } else {
    holds_up(b, a, gap)
  }
}

fn in_order(a: Frozen<Lot>, b: Frozen<Lot>) -> (Frozen<Lot>, Frozen<Lot>) {
  if a.heap.cargo.arrives <= b.heap.cargo.arrives { (a, b) } else { (b, a) }
}

pub fn are_ever_too_close(a: Frozen<Lot>, b: Frozen<Lot>, gap: Int) -> Bool {
  require gap > 0
  claim result == needs_warning(a, b, gap)

  (earlier, later) = in_order(a, b)
  (heap, day) = (earlier.heap, later.heap.cargo.arrives)
  heap.stock_on(day) > 0
    and are_within(earlier.footprint, later.footprint, gap)
    and clear_day(heap, later.footprint, gap, 0, heap.heaped, Period { first: day, last: day + 1 })
      > day
}

// Where two heaps are nearest, if they're ever too close. That's on the first day that they share.
pub fn conflict(a: Frozen<Lot>, b: Frozen<Lot>, gap: Int) -> Approach? {
  require gap > 0
  claim (result is not none) == needs_warning(a, b, gap)

  if not are_ever_too_close(a, b, gap) { return none }
  (earlier, later) = in_order(a, b)
  approach_on(later.heap.cargo.arrives, a, b, gap) else first_approach(earlier, later, gap)
}

// This takes a search for a cargo that's collected, so it's left until it's wanted.
pub fn days_too_close(a: Frozen<Lot>, b: Frozen<Lot>, gap: Int) -> Period {
  proved require needs_warning(a, b, gap)

  (earlier, later) = in_order(a, b)
  (heap, first) = (earlier.heap, later.heap.cargo.arrives)

  // For as long as the later heap is full, the days are just those that its ship is told of.
  shrinks_on = later.heap.first_morning_with(later.heap.heaped - 1)
  clear_on =
    clear_day(heap, later.footprint, gap, 0, heap.heaped, Period { first, last: shrinks_on })
  last = if clear_on < shrinks_on { clear_on - 1 } else { last_near_day(a, b, gap, shrinks_on - 1) }
  Period { first, last }
}

// They're too close on the day that's given.
fn last_near_day(a: Frozen<Lot>, b: Frozen<Lot>, gap: Int, since: Int) -> Int {
  var near = since, clear = min(a.heap.dates().last, b.heap.dates().last) + 1
  while clear - near > 1 {
    day = (near + clear) / 2
    (ours, theirs) = (holding(a, a.heap.stock_on(day)), holding(b, b.heap.stock_on(day)))
    if are_within(ours.footprint, theirs.footprint, gap) { near = day } else { clear = day }
  }

  near
}

// Where that day's heaps are nearest, if their marks are within the gap.
pub fn approach_on(day: Int, a: Frozen<Lot>, b: Frozen<Lot>, gap: Int) -> Approach? {
  (ours, theirs) = (holding(a, a.heap.stock_on(day)), holding(b, b.heap.stock_on(day)))
  approach(ours.footprint, theirs.footprint, gap)
}

// Where they're nearest with a ton too many left.
fn first_approach(earlier: Frozen<Lot>, later: Frozen<Lot>, gap: Int) -> Approach {
  proved require gap > 0 and are_near_when_full(earlier, later, gap)

  too_much = holding(earlier, most_to_leave(earlier, later, gap) + 1)
  approach(too_much.footprint, later.footprint, gap) else panic("the search found them near")
}

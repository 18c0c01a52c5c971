// The days on which two heaps are within the gap, as lorries draw them down.
//
// A smaller heap lies inside a larger one, but its marks can be a few centimetres further out, as
// when it comes away from a wall. Judging each tonnage by its own marks could then warn of one and
// not of a ton more. So one search finds the most that may be left, and all else goes by that.
import ./footprint {
  Approach, Footprint, Mark, apart_squared, approach, are_within, come_within, is_shortest,
  marks_with,
}
import ./geometry { Span, Spot }
import ./lot { Lot, heap_to_mark, holding }
import ./schedule { Period }
import ./stockpile { Stockpile, peak_rises_with_tons, stock_never_rises }

part proofs/nearness

// Whether two heaps' marks are within the gap when they hold these tons.
pub spec fn are_near(a: Lot, ours: Int, b: Lot, theirs: Int, gap: Int) -> Bool {
  come_within(a.marks_with(ours), b.marks_with(theirs), gap)
}

spec fn are_near_on(day: Int, a: Lot, b: Lot, gap: Int) -> Bool {
  are_near(a, a.heap.stock_on(day), b, b.heap.stock_on(day), gap)
}

pub spec fn are_near_when_full(a: Lot, b: Lot, gap: Int) -> Bool {
  come_within(a.footprint.marks, b.footprint.marks, gap)
}

// That day's heaps lie inside some whose marks keep the gap.
pub spec fn keep_gap_on(day: Int, a: Lot, b: Lot, gap: Int) -> Bool {
  any ours in a.heap.stock_on(day)..=a.heap.heaped {
    any theirs in b.heap.stock_on(day)..=b.heap.heaped { not are_near(a, ours, b, theirs, gap) }
  }
}

// Some whose marks are within the gap lie inside that day's heaps.
pub spec fn break_gap_on(day: Int, a: Lot, b: Lot, gap: Int) -> Bool {
  any ours in 1..=a.heap.stock_on(day) {
    any theirs in 1..=b.heap.stock_on(day) { are_near(a, ours, b, theirs, gap) }
  }
}

pub spec fn are_days_too_close(days: Period, a: Lot, b: Lot, gap: Int) -> Bool {
  days.first == max(a.heap.cargo.arrives, b.heap.cargo.arrives)
    and days.first <= days.last
    and every day: Int {
      if days.has(day) { break_gap_on(day, a, b, gap) } else { keep_gap_on(day, a, b, gap) }
    }
}

// It's under the gap, and it's the shortest way between the first day's marks if any of those is.
pub spec fn is_nearest(way: Approach, a: Lot, b: Lot, gap: Int) -> Bool {
  day = max(a.heap.cargo.arrives, b.heap.cargo.arrives)
  (ours, theirs) = (a.marks_with(a.heap.stock_on(day)), b.marks_with(b.heap.stock_on(day)))
  apart_squared(way.from, way.to) < gap * gap
    and if come_within(ours, theirs, gap) { is_shortest(way, ours, theirs) }
}

// The most tons of a heap that keep the gap from one that's just been tipped.
pub spec fn most_allowed(lot: Lot, arriving: Lot, gap: Int) -> Int {
  opaque

  require are_near_when_full(lot, arriving, gap)
  claim 0 <= result < lot.heap.heaped
  claim not are_near(lot, result, arriving, arriving.heap.heaped, gap)
  claim are_near(lot, result + 1, arriving, arriving.heap.heaped, gap)

  turning_point(lot.heap.without_rate(), arriving.footprint, gap, 0, lot.heap.heaped)
}

pub fn most_to_leave(lot: Lot, arriving: Lot, gap: Int) -> Int {
  require gap > 0
  proved require are_near_when_full(lot, arriving, gap)
  claim result == most_allowed(lot, arriving, gap)

  most_between(lot.heap, arriving.footprint, gap, 0, lot.heap.heaped)
}

fn is_near_with(heap: Stockpile, tons: Int, theirs: Footprint, gap: Int) -> Bool {
  require 0 <= tons <= heap.heaped, gap > 0
  claim result == come_within(marks_with(heap.without_rate(), tons), theirs.marks, gap)

  are_within(Footprint(heap_to_mark(heap, tons)), theirs, gap)
}

// Ships often tip where the last one did. All of that heap has to go, which one try shows.
fn next_try(crest: Span, theirs: Footprint, low: Int, high: Int) -> Int {
  require 0 <= low < high - 1 < 1_000_000
  claim low < result < high

  if low == 0 and theirs.marks.has(Mark.of(crest.middle())) { 1 } else { (low + high) / 2 }
}

// The heap keeps the gap with `low` tons, and doesn't with `high`.
fn most_between(heap: Stockpile, theirs: Footprint, gap: Int, low: Int, high: Int) -> Int {
  require 0 <= low < high <= heap.heaped, gap > 0
  claim result == turning_point(heap.without_rate(), theirs, gap, low, high)

  if high - low == 1 { return low }
  tons = next_try(heap.cargo.crest, theirs, low, high)
  if is_near_with(heap, tons, theirs, gap) {
    most_between(heap, theirs, gap, low, tons)
  } else {
    most_between(heap, theirs, gap, tons, high)
  }
}

// The nearest of these days to the first morning on which few enough tons are left. It's the same
// search, but stops as soon as the day is certain, which with no lorries is at once.
fn clear_day(
  heap: Stockpile,
  theirs: Footprint,
  gap: Int,
  low: Int,
  high: Int,
  days: Period,
) -> Int {
  require 0 <= low < high <= heap.heaped, gap > 0, heap.cargo.arrives <= days.first <= days.last
  spec most = turning_point(heap.without_rate(), theirs, gap, low, high)
  claim days.has(result)
  claim every day in days.first..days.last { (heap.stock_on(day) > most) == (day < result) }

  soonest = days.nearest_to(heap.first_morning_with(high - 1))
  if soonest == days.nearest_to(heap.first_morning_with(low)) { return soonest }
  tons = next_try(heap.cargo.crest, theirs, low, high)
  if is_near_with(heap, tons, theirs, gap) {
    clear_day(heap, theirs, gap, low, tons, days)
  } else {
    clear_day(heap, theirs, gap, tons, high, days)
  }
}

// Too much of the earlier heap is left when the later one comes. Both only shrink after that.
pub spec fn holds_up(earlier: Lot, later: Lot, gap: Int) -> Bool {
  are_near_when_full(earlier, later, gap)
    and earlier.heap.stock_on(later.heap.cargo.arrives) > most_allowed(earlier, later, gap)
}

pub spec fn needs_warning(a: Lot, b: Lot, gap: Int) -> Bool {
  if a.heap.cargo.arrives <= b.heap.cargo.arrives {
    holds_up(a, b, gap)
  } else {
    holds_up(b, a, gap)
  }
}

fn in_order(a: Frozen<Lot>, b: Frozen<Lot>) -> (Frozen<Lot>, Frozen<Lot>) {
  if a.heap.cargo.arrives <= b.heap.cargo.arrives { (a, b) } else { (b, a) }
}

pub fn are_ever_too_close(a: Frozen<Lot>, b: Frozen<Lot>, gap: Int) -> Bool {
  require gap > 0
  claim result == needs_warning(a, b, gap)

  (earlier, later) = in_order(a, b)
  (heap, day) = (earlier.heap, later.heap.cargo.arrives)
  heap.stock_on(day) > 0
    and are_within(earlier.footprint, later.footprint, gap)
    and clear_day(heap, later.footprint, gap, 0, heap.heaped, Period { first: day, last: day + 1 })
      > day
}

// Where two heaps are nearest, if they're ever too close. That's on the first day that they share.
pub fn conflict(a: Frozen<Lot>, b: Frozen<Lot>, gap: Int) -> Approach? {
  require gap > 0
  claim (result is not none) == needs_warning(a, b, gap)
  claim if result is some(way) { is_nearest(way, a, b, gap) }

  if not are_ever_too_close(a, b, gap) { return none }
  (earlier, later) = in_order(a, b)
  approach_on(later.heap.cargo.arrives, a, b, gap) else first_approach(earlier, later, gap)
}

// This takes a search for a cargo that's collected, so it's left until it's wanted.
pub fn days_too_close(a: Frozen<Lot>, b: Frozen<Lot>, gap: Int) -> Period {
  proved require needs_warning(a, b, gap)
  claim are_days_too_close(result, a, b, gap)
  claim if a.heap.cargo.rate == 0 and b.heap.cargo.rate == 0 {
    result.last == min(a.heap.cargo.last_day(), b.heap.cargo.last_day())
  }

  (earlier, later) = in_order(a, b)
  (heap, first) = (earlier.heap, later.heap.cargo.arrives)

  // For as long as the later heap is full, the days are just those that its ship is told of.
  shrinks_on = later.heap.first_morning_with(later.heap.heaped - 1)
  clear_on =
    clear_day(heap, later.footprint, gap, 0, heap.heaped, Period { first, last: shrinks_on })
  last = if clear_on < shrinks_on { clear_on - 1 } else { last_near_day(a, b, gap, shrinks_on - 1) }
  days = Period { first, last }
  proof ends_where_it_should(earlier, later, gap, last)
  proof either_way_round(last, a, b, gap)
  proof either_way_round(last + 1, a, b, gap)
  prove every day: Int {
    if days.has(day) { break_gap_on(day, a, b, gap) } else { keep_gap_on(day, a, b, gap) }
  } by {
    if days.has(day) {
      break_the_gap_until(last, day, a, b, gap)
    } else if day > last {
      keep_the_gap_from(last + 1, day, a, b, gap)
    } else {
      keep_the_gap_before(day, a, b, gap)
    }
  }

  days
}

// They're too close on the day that's given.
fn last_near_day(a: Frozen<Lot>, b: Frozen<Lot>, gap: Int, since: Int) -> Int {
  proved require gap > 0 and a.heap.stock_on(since) > 0 and b.heap.stock_on(since) > 0
  claim result >= since and a.heap.stock_on(result) > 0 and b.heap.stock_on(result) > 0
  claim result == since or are_near_on(result, a, b, gap)
  claim not are_near_on(result + 1, a, b, gap)

  var near = since, clear = min(a.heap.dates().last, b.heap.dates().last) + 1
  while clear - near > 1 {
    invariant since <= near < clear and a.heap.stock_on(near) > 0 and b.heap.stock_on(near) > 0
    invariant (near == since or are_near_on(near, a, b, gap)) and not are_near_on(clear, a, b, gap)

    day = (near + clear) / 2
    (ours, theirs) = (holding(a, a.heap.stock_on(day)), holding(b, b.heap.stock_on(day)))
    if are_within(ours.footprint, theirs.footprint, gap) { near = day } else { clear = day }
  }

  near
}

// Where that day's heaps are nearest, if their marks are within the gap.
pub fn approach_on(day: Int, a: Frozen<Lot>, b: Frozen<Lot>, gap: Int) -> Approach? {
  require gap > 0
  claim (result is not none) == are_near_on(day, a, b, gap)
  claim if result is some(way) {
    is_shortest(way, a.marks_with(a.heap.stock_on(day)), b.marks_with(b.heap.stock_on(day)))
  }

  (ours, theirs) = (holding(a, a.heap.stock_on(day)), holding(b, b.heap.stock_on(day)))
  approach(ours.footprint, theirs.footprint, gap)
}

// Where they're nearest with a ton too many left.
fn first_approach(earlier: Frozen<Lot>, later: Frozen<Lot>, gap: Int) -> Approach {
  proved require gap > 0 and are_near_when_full(earlier, later, gap)
  claim apart_squared(result.from, result.to) < gap * gap

  too_much = holding(earlier, most_to_leave(earlier, later, gap) + 1)
  approach(too_much.footprint, later.footprint, gap) else panic("the search found them near")
}

// With no lorries, two cargoes get a warning just when they share a day and their marks are near.
pub proof fn uncollected_heaps_count_in_full(a: Lot, b: Lot, gap: Int) {
  require gap > 0, a.heap.cargo.rate == 0, b.heap.cargo.rate == 0
  claim needs_warning(a, b, gap)
    == (are_near_when_full(a, b, gap) and any day: Int {
      a.heap.cargo.is_within_stay(day) and b.heap.cargo.is_within_stay(day)
    })
}

// The harm, without the marks: heaps that lie on squares within the gap on some day are warned of,
// for that day, and with no more than their distance.
pub proof fn near_squares_are_warned_of(
  a: Lot,
  b: Lot,
  gap: Int,
  here: Spot,
  there: Spot,
  day: Int,
) {
  spec squared = apart_squared(Mark.of(here), Mark.of(there))

  require a.heap.lies_on(day, here), b.heap.lies_on(day, there), gap > 0, squared < gap * gap

  claim needs_warning(a, b, gap)
  claim every days: Period {
    if are_days_too_close(days, a, b, gap) { days.has(day) }
  }

  claim every way: Approach {
    if is_nearest(way, a, b, gap) { apart_squared(way.from, way.to) <= squared }
  }

  larger_heaps_are_marked_there(a, day, here)
  larger_heaps_are_marked_there(b, day, there)
  prove not keep_gap_on(day, a, b, gap)
  if not needs_warning(a, b, gap) { the_unwarned_keep_the_gap(a, b, gap, day) }
  first = max(a.heap.cargo.arrives, b.heap.cargo.arrives)
  stock_never_rises(a.heap, first, day)
  stock_never_rises(b.heap, first, day)
  prove a.marks_with(a.heap.stock_on(first)).has(Mark.of(here))
  prove b.marks_with(b.heap.stock_on(first)).has(Mark.of(there))
}

// No warning is missed.
pub proof fn the_unwarned_keep_the_gap(a: Lot, b: Lot, gap: Int, day: Int) {
  require not needs_warning(a, b, gap)
  claim keep_gap_on(day, a, b, gap)

  // Whichever came first was small enough by the other's day, and has only shrunk since.
  if a.heap.cargo.arrives <= b.heap.cargo.arrives {
    keep_it_unless_held_up(a, b, gap, day)
  } else {
    keep_it_unless_held_up(b, a, gap, day)
  }

  either_way_round(day, a, b, gap)
}

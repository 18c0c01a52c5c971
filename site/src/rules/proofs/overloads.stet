// Why it's enough to stack the lots that touch, on the days that they arrive.
part of overloads

spec fn is_stack_of(stack: Stack?, there: [Frozen<Lot>], day: Int, place: Place) -> Bool {
  found = stack else return there.is_empty()
  found.cargo_ids == ids_of(there)
    and found.load == load_of(there, day, place)
    and (every lot in there { lot.heap.cargo.arrives <= found.since })
    and (any lot in there { lot.heap.cargo.arrives == found.since })
}

spec fn is_piled(after: Stack?, before: Stack?, cargo: Cargo, load: Int) -> Bool {
  under = before else Stack {}
  after is some(stack)
    and stack.cargo_ids == under.cargo_ids + [cargo.id]
    and stack.load == under.load + load
    and stack.since == max(under.since, cargo.arrives)
}

proof fn one_more_lot(
  before: Stack?,
  after: Stack?,
  lots: [Frozen<Lot>],
  at: Int,
  day: Int,
  place: Place,
) {
  require 0 <= at < lots.size, is_stack_of(before, lying_on(lots[..at], day, place), day, place)
  require if lies_at(lots[at].heap, day, place) {
    is_piled(after, before, lots[at].heap.cargo, load_at(lots[at].heap, day, place))
  } else {
    after == before
  }

  claim is_stack_of(after, lying_on(lots[..at + 1], day, place), day, place)

  if lies_at(lots[at].heap, day, place) {
    prove identical(
      lying_on(lots[..at + 1], day, place),
      lying_on(lots[..at], day, place) + [lots[at]],
    )
  } else {
    prove identical(lying_on(lots[..at + 1], day, place), lying_on(lots[..at], day, place))
  }
}

// A heap comes to the place that day, and it's overloaded.
spec fn begins_at(place: Place, day: Int, lots: [Frozen<Lot>], yard: Yard) -> Bool {
  there = lying_on(lots, day, place)
  (any lot in there { lot.heap.cargo.arrives == day })
    and not bears(yard, place.spot, load_of(there, day, place))
}

spec fn has_any_from(
  found: [Overload],
  day: Int,
  place: Place,
  lots: [Frozen<Lot>],
  yard: Yard,
) -> Bool {
  if begins_at(place, day, lots, yard) {
    any overload in found { overload.day == day and overload.place == place }
  }
}

spec fn has_all_from(found: [Overload], day: Int, lots: [Frozen<Lot>], yard: Yard) -> Bool {
  every spot: Spot { has_any_from(found, day, Place { spot }, lots, yard) }
}

spec fn has_all_along(found: [Overload], day: Int, lots: [Frozen<Lot>], yard: Yard) -> Bool {
  every place: Place {
    if is_along(yard.patches, place) { has_any_from(found, day, place, lots, yard) }
  }
}

spec fn has_all_on_edge(
  found: [Overload],
  day: Int,
  edge: Edge,
  lots: [Frozen<Lot>],
  yard: Yard,
) -> Bool {
  every number in 0..strips_a_metre { has_any_from(found, day, edge.place(number), lots, yard) }
}

spec fn are_real_on_strips(found: [Overload], lots: [Frozen<Lot>], yard: Yard) -> Bool {
  every overload in found {
    is_real(overload, lots, yard) and overload.place.strip is not none
  }
}

spec fn is_most_on_strips(load: Int, spot: Spot, day: Int, lots: [Frozen<Lot>]) -> Bool {
  every strip: Strip {
    load_of(lying_on(lots, day, Place { spot, strip }), day, Place { spot, strip }) <= load
  }
}

spec fn are_peaks_on(day: Int, peaks: [Int], lots: [Frozen<Lot>]) -> Bool {
  peaks.size == lots.size and every i, lot in lots { peaks[i] == lot.heap.peak_on(day) }
}

spec fn stands_for(kept: Overload, other: Overload) -> Bool {
  kept.day == other.day
    and kept.cargo_ids == other.cargo_ids
    and kept.load - kept.bearing >= other.load - other.bearing
}

// The lots whose places in the list are marked true.
spec fn chosen(lots: [Frozen<Lot>], kept: [Bool]) -> [Frozen<Lot>] {
  require kept.size == lots.size

  last = lots.size - 1
  if last < 0 { return [] }
  chosen(lots[..last], kept[..last]) + if kept[last] { [lots[last]] } else { [] }
}

spec fn has_all_that_overlap(crowded: [Frozen<Lot>], lots: [Frozen<Lot>]) -> Bool {
  every day: Int {
    every spot: Spot { has_all_on(crowded, lots, day, spot) }
  }
}

spec fn has_all_on(crowded: [Frozen<Lot>], lots: [Frozen<Lot>], day: Int, spot: Spot) -> Bool {
  (found, there) = (lying_on(crowded, day, Place { spot }), lying_on(lots, day, Place { spot }))
  identical(found, there) or (found.is_empty() and there.size == 1)
}

proof fn overlapping_lots_are_kept(survey: Survey, kept: [Bool]) {
  require kept.size == survey.lots.size
  require every clash in survey.clashes {
    if apart_squared(clash.approach.from, clash.approach.to) <= 0 {
      kept[clash.first] and kept[clash.second]
    }
  }

  claim has_all_that_overlap(chosen(survey.lots, kept), survey.lots)

  prove every day: Int {
    every spot: Spot {
      has_all_on(chosen(survey.lots, kept), survey.lots, day, spot)
    }
  } by {
    prove every j in 0..survey.lots.size {
      every i in 0..j {
        if survey.lots[i].heap.lies_on(day, spot) and survey.lots[j].heap.lies_on(day, spot) {
          kept[i] and kept[j]
        }
      }
    } by {
      near_cargoes_get_a_warning(survey, i, j, spot, spot, day)
    }

    only_a_lone_lot_is_left_out(survey.lots, kept, day, spot)
  }
}

spec fn pairs_are_kept(lots: [Frozen<Lot>], kept: [Bool], day: Int, spot: Spot) -> Bool {
  require kept.size == lots.size

  every j in 0..lots.size {
    every i in 0..j {
      if lots[i].heap.lies_on(day, spot) and lots[j].heap.lies_on(day, spot) { kept[i] and kept[j] }
    }
  }
}

proof fn only_a_lone_lot_is_left_out(lots: [Frozen<Lot>], kept: [Bool], day: Int, spot: Spot) {
  require kept.size == lots.size, pairs_are_kept(lots, kept, day, spot)
  claim has_all_on(chosen(lots, kept), lots, day, spot)
  claim if every i in 0..lots.size { kept[i] or not lots[i].heap.lies_on(day, spot) } {
    identical(
      lying_on(chosen(lots, kept), day, Place { spot }),
      lying_on(lots, day, Place { spot }),
    )
  }

  claim if every i in 0..lots.size { not lots[i].heap.lies_on(day, spot) } {
    lying_on(lots, day, Place { spot }).is_empty()
  }

  last = lots.size - 1
  if last < 0 { return }
  only_a_lone_lot_is_left_out(lots[..last], kept[..last], day, spot)
}

proof fn none_is_missed(
  worst: [Overload],
  all: [Overload],
  crowded: [Frozen<Lot>],
  lots: [Frozen<Lot>],
  yard: Yard,
  day: Int,
  place: Place,
) {
  require every lot in lots { lot.heap.position.yard == yard }
  require if place.strip is none {
    has_all_that_overlap(crowded, lots)
  } else {
    identical(crowded, lots)
  }

  require every overload in all { overload.place != place or is_real(overload, lots, yard) }
  require every lot in crowded {
    has_any_from(all, lot.heap.cargo.arrives, place, crowded, yard)
  }

  require every overload in all {
    any kept in worst { stands_for(kept, overload) }
  }

  claim warn_of(worst, lots, yard, day, place)

  there = lying_on(lots, day, place)
  if bears(yard, place.spot, load_of(there, day, place)) { return }

  // They were all there on the day that the last of them came, so the load was no less.
  since = last_arrival(there)
  prove every lot in there { lies_at(lot.heap, day, place) }
  earlier = lying_on(lots, since, place)
  prove every lot in lots {
    if lies_at(lot.heap, day, place) {
      lies_at(lot.heap, since, place)
        and load_at(lot.heap, day, place) <= load_at(lot.heap, since, place)
    }
  } by {
    prove lot.heap.cargo.arrives <= since <= day
    stockpile.only_shrinks(lot.heap, since, day, place.spot)
    stockpile.peak_rises_with_tons(lot.heap, lot.heap.stock_on(day), lot.heap.stock_on(since))
  }

  more_lots_weigh_more(lots, day, since, place)
  prove every lot in there {
    any same in earlier { identical(same, lot) }
  }

  prove not bears(yard, place.spot, load_of(earlier, since, place))
  if place.strip is none {
    one_heap_is_borne(earlier, yard, since, place.spot)
    prove has_all_on(crowded, lots, since, place.spot)
  }

  prove identical(lying_on(crowded, since, place), earlier)
  prove any lot in earlier { lot.heap.cargo.arrives == since }
  prove any lot in crowded { lot.heap.cargo.arrives == since }
  prove has_any_from(all, since, place, crowded, yard)
  prove any overload in all {
    overload.day == since and overload.cargo_ids == ids_of(earlier)
  }

  prove any kept in worst { kept.day == since and kept.cargo_ids == ids_of(earlier) }
  prove every lot in there { ids_of(earlier).has(lot.heap.cargo.id) }
}

spec fn last_arrival(lots: [Frozen<Lot>]) -> Int {
  claim every lot in lots { lot.heap.cargo.arrives <= result }
  claim lots.is_empty() or any lot in lots { lot.heap.cargo.arrives == result }

  last = lots.last() else return 0
  if lots.size == 1 {
    last.heap.cargo.arrives
  } else {
    max(last_arrival(lots[..lots.size - 1]), last.heap.cargo.arrives)
  }
}

proof fn more_lots_weigh_more(lots: [Frozen<Lot>], day: Int, since: Int, place: Place) {
  require every lot in lots {
    if lies_at(lot.heap, day, place) {
      lies_at(lot.heap, since, place)
        and load_at(lot.heap, day, place) <= load_at(lot.heap, since, place)
    }
  }

  claim load_of(lying_on(lots, day, place), day, place)
    <= load_of(lying_on(lots, since, place), since, place)

  if lots.size > 0 {
    more_lots_weigh_more(lots[..lots.size - 1], day, since, place)
  }
}

proof fn one_lot_lies_alone(lots: [Frozen<Lot>], index: Int, day: Int, spot: Spot) {
  claim if every i, lot in lots { i == index or not lot.heap.lies_on(day, spot) } {
    lying_on(lots, day, Place { spot }).size <= if index < lots.size { 1 } else { 0 }
  }

  if lots.size > 0 { one_lot_lies_alone(lots[..lots.size - 1], index, day, spot) }
}

proof fn one_heap_is_borne(there: [Frozen<Lot>], yard: Yard, day: Int, spot: Spot) {
  require every lot in there { lot.heap.position.yard == yard }
  claim there.size > 1 or bears(yard, spot, load_of(there, day, Place { spot }))
}

// Why it's enough to stack the lots that may share a probe, on the days that they arrive.
part of overloads

// It has just those of the lots that lie at the probe on that day.
spec fn is_stack_of(stack: Stack?, lots: [Frozen<Lot>], day: Int, probe: Probe) -> Bool {
  there = lying_at(lots, day, probe)
  found = stack else return there.is_empty()
  found.cargo_ids == ids_of(there)
    and found.load == load_of(there, day, probe)
    and (every lot in there { lot.heap.cargo.arrives <= found.since })
    and (any lot in there { lot.heap.cargo.arrives == found.since })
}

spec fn is_piled(after: Stack?, before: Stack?, cargo: Cargo, load: Int) -> Bool {
  under = before else Stack {}
  after is some(stack)
    and stack.cargo_ids == under.cargo_ids + [cargo.id]
    and stack.load == under.load + load
    and stack.since == max(under.since, cargo.arrives)
}

proof fn one_more_lot(
  before: Stack?,
  after: Stack?,
  lots: [Frozen<Lot>],
  at: Int,
  day: Int,
  probe: Probe,
) {
  require 0 <= at < lots.size, is_stack_of(before, lots[..at], day, probe)

  spec depth = depth_of(lots[at].heap, day, probe)

  require if depth > 0 {
    is_piled(after, before, lots[at].heap.cargo, depth * lots[at].heap.cargo.density)
  } else {
    after == before
  }

  claim is_stack_of(after, lots[..at + 1], day, probe)

  if depth > 0 {
    prove identical(
      lying_at(lots[..at + 1], day, probe),
      lying_at(lots[..at], day, probe) + [lots[at]],
    )
  } else {
    prove identical(lying_at(lots[..at + 1], day, probe), lying_at(lots[..at], day, probe))
  }
}

spec fn are_real(found: [Overload], kind: ProbeKind, lots: [Frozen<Lot>], yard: Yard) -> Bool {
  every overload in found {
    is_real(overload, lots, yard) and overload.probe.kind() == kind
  }
}

// A heap comes to the probe that day, and it's overloaded.
spec fn begins_at(probe: Probe, day: Int, lots: [Frozen<Lot>], yard: Yard) -> Bool {
  (any lot in lying_at(lots, day, probe) { lot.heap.cargo.arrives == day })
    and not is_borne(lots, yard, day, probe)
}

// If an overload begins at the probe that day, it's among those that were found.
spec fn reports(
  found: [Overload],
  day: Int,
  probe: Probe,
  lots: [Frozen<Lot>],
  yard: Yard,
) -> Bool {
  if begins_at(probe, day, lots, yard) {
    any overload in found { overload.day == day and overload.probe == probe }
  }
}

spec fn reports_one_edge(
  found: [Overload],
  edge: Edge,
  day: Int,
  lots: [Frozen<Lot>],
  yard: Yard,
) -> Bool {
  every number in 0..strips_a_metre {
    reports(found, day, :strip(Strip { edge, number }), lots, yard)
  }
}

spec fn reports_every_probe(
  found: [Overload],
  kind: ProbeKind,
  day: Int,
  lots: [Frozen<Lot>],
  yard: Yard,
) -> Bool {
  every probe: Probe {
    if probe.kind() == kind and is_judged(probe, yard.patches) {
      reports(found, day, probe, lots, yard)
    }
  }
}

// No strip of the edge has more than this load.
spec fn is_most_at(edge: Edge, load: Int, day: Int, lots: [Frozen<Lot>]) -> Bool {
  every strip: Strip {
    if strip.edge == edge {
      load_of(lying_at(lots, day, :strip(strip)), day, :strip(strip)) <= load
    }
  }
}

spec fn are_peaks_on(day: Int, peaks: [Int], lots: [Frozen<Lot>]) -> Bool {
  peaks.size == lots.size and every i, lot in lots { peaks[i] == lot.heap.peak_on(day) }
}

spec fn stands_for(kept: Overload, other: Overload) -> Bool {
  kept.day == other.day
    and kept.cargo_ids == other.cargo_ids
    and kept.load - kept.bearing >= other.load - other.bearing
}

spec fn may_share(kind: ProbeKind, lot: Lot, survey: Survey) -> Bool {
  (cargoes, id) = (survey.plan.cargoes, lot.heap.cargo.id)
  any clash in survey.clashes {
    (cargoes[clash.first].id == id or cargoes[clash.second].id == id)
      and (kind == :strip or apart_squared(clash.approach.from, clash.approach.to) < 50 * 50)
  }
}

spec fn sharers(kind: ProbeKind, survey: Survey) -> [Frozen<Lot>] {
  survey.lots.filter(lot => may_share(kind, lot, survey))
}

// What's found among the lots that may share a probe is just what there is among all that count.
proof fn the_sharers_are_enough(found: [Overload], kind: ProbeKind, survey: Survey) {
  spec lots = sharers(kind, survey)
  spec counted = counted_at(kind, survey)
  spec yard = survey.plan.yard

  require are_real(found, kind, lots, yard)
  require every lot in lots {
    reports_every_probe(found, kind, lot.heap.cargo.arrives, lots, yard)
  }

  claim are_real(found, kind, counted, yard)
  claim every day: Int { reports_every_probe(found, kind, day, counted, yard) }

  prove every overload in found { is_real(overload, counted, yard) } by {
    only_borne_loads_differ(survey, overload.day, overload.probe)
  }

  prove every day: Int {
    every probe: Probe {
      if probe.kind() == kind
          and is_judged(probe, yard.patches)
          and begins_at(probe, day, counted, yard) {
        any overload in found { overload.day == day and overload.probe == probe }
      }
    }
  } by {
    only_borne_loads_differ(survey, day, probe)
    prove begins_at(probe, day, lots, yard)
    prove any lot in lots { lot.heap.cargo.arrives == day }
  }
}

// Leaving out the lots that share no probe changes no stack, unless it's borne either way.
proof fn only_borne_loads_differ(survey: Survey, day: Int, probe: Probe) {
  spec lots = sharers(probe.kind(), survey)
  spec counted = counted_at(probe.kind(), survey)
  spec yard = survey.plan.yard
  claim identical(lying_at(lots, day, probe), lying_at(counted, day, probe))
    or (is_borne(lots, yard, day, probe) and is_borne(counted, yard, day, probe))

  :middle(spot) = probe else {
    prove every lot in survey.lots {
      may_share(:strip, lot, survey) == has_gap_warning(lot.heap.cargo.id, survey)
    }

    prove identical(lots, counted)
    return
  }

  pairs_touch(survey, day, spot)
  only_a_lone_lot_is_left_out(survey.lots, survey, day, spot)
  prove every lot in counted { lot.heap.position.yard == yard }
  one_heap_is_borne(lying_at(counted, day, probe), yard, day, spot)
}

spec fn pairs_may_share(lots: [Frozen<Lot>], survey: Survey, day: Int, spot: Spot) -> Bool {
  every j in 0..lots.size {
    every i in 0..j {
      if lots[i].heap.lies_on(day, spot) and lots[j].heap.lies_on(day, spot) {
        may_share(:middle, lots[i], survey) and may_share(:middle, lots[j], survey)
      }
    }
  }
}

proof fn pairs_touch(survey: Survey, day: Int, spot: Spot) {
  claim pairs_may_share(survey.lots, survey, day, spot)

  lots = survey.lots
  prove every j in 0..lots.size {
    every i in 0..j {
      if lots[i].heap.lies_on(day, spot) and lots[j].heap.lies_on(day, spot) {
        may_share(:middle, lots[i], survey) and may_share(:middle, lots[j], survey)
      }
    }
  } by {
    near_cargoes_get_a_warning(survey, i, j, spot, spot, day)
  }
}

proof fn only_a_lone_lot_is_left_out(lots: [Frozen<Lot>], survey: Survey, day: Int, spot: Spot) {
  require pairs_may_share(lots, survey, day, spot)

  spec kept = lying_at(lots.filter(lot => may_share(:middle, lot, survey)), day, :middle(spot))
  spec there = lying_at(lots, day, :middle(spot))
  claim identical(kept, there) or (kept.is_empty() and there.size == 1)
  claim if every lot in lots {
    may_share(:middle, lot, survey) or not lot.heap.lies_on(day, spot)
  } {
    identical(kept, there)
  }

  claim if every lot in lots { not lot.heap.lies_on(day, spot) } { there.is_empty() }

  if lots.size > 0 {
    only_a_lone_lot_is_left_out(lots[..lots.size - 1], survey, day, spot)
  }
}

proof fn one_heap_is_borne(there: [Frozen<Lot>], yard: Yard, day: Int, spot: Spot) {
  require every lot in there { lot.heap.position.yard == yard }
  claim there.size > 1 or bears(yard, spot, load_of(there, day, :middle(spot)))
}

proof fn the_worst_miss_none(worst: [Overload], all: [Overload], survey: Survey) {
  spec yard = survey.plan.yard

  require every overload in all { is_real_in(overload, survey) }
  require every kind: ProbeKind {
    every day: Int {
      reports_every_probe(all, kind, day, counted_at(kind, survey), yard)
    }
  }

  require every overload in all {
    any kept in worst { stands_for(kept, overload) }
  }

  claim miss_none(worst, survey)

  prove every day: Int {
    every probe: Probe {
      if is_judged(probe, yard.patches) {
        warn_of(worst, counted_at(probe.kind(), survey), yard, day, probe)
      }
    }
  } by {
    none_is_missed(worst, all, counted_at(probe.kind(), survey), yard, day, probe)
  }
}

proof fn none_is_missed(
  worst: [Overload],
  all: [Overload],
  lots: [Frozen<Lot>],
  yard: Yard,
  day: Int,
  probe: Probe,
) {
  require every overload in all { overload.probe != probe or is_real(overload, lots, yard) }
  require every since: Int { reports(all, since, probe, lots, yard) }
  require every overload in all {
    any kept in worst { stands_for(kept, overload) }
  }

  claim warn_of(worst, lots, yard, day, probe)

  if is_borne(lots, yard, day, probe) { return }

  // They were all there on the day that the last of them came, so the load was no less.
  there = lying_at(lots, day, probe)
  since = last_arrival(there)
  earlier = lying_at(lots, since, probe)
  prove every lot in lots {
    depth_of(lot.heap, day, probe) <= depth_of(lot.heap, since, probe)
  } by {
    if depth_of(lot.heap, day, probe) > 0 {
      prove lot.heap.cargo.arrives <= since <= day
      stockpile.stock_never_rises(lot.heap, since, day)
      stockpile.peak_rises_with_tons(lot.heap, lot.heap.stock_on(day), lot.heap.stock_on(since))
    }
  }

  deeper_lots_weigh_more(lots, day, since, probe)
  prove every lot in there {
    any same in earlier { identical(same, lot) }
  }

  prove not is_borne(lots, yard, since, probe)
  prove any lot in earlier { lot.heap.cargo.arrives == since }
  prove reports(all, since, probe, lots, yard)
  prove any overload in all {
    overload.day == since and overload.cargo_ids == ids_of(earlier)
  }

  prove any kept in worst { kept.day == since and kept.cargo_ids == ids_of(earlier) }
  prove every lot in there { ids_of(earlier).has(lot.heap.cargo.id) }
}

spec fn last_arrival(lots: [Frozen<Lot>]) -> Int {
  claim every lot in lots { lot.heap.cargo.arrives <= result }
  claim lots.is_empty() or any lot in lots { lot.heap.cargo.arrives == result }

  last = lots.last() else return 0
  if lots.size == 1 {
    last.heap.cargo.arrives
  } else {
    max(last_arrival(lots[..lots.size - 1]), last.heap.cargo.arrives)
  }
}

proof fn deeper_lots_weigh_more(lots: [Frozen<Lot>], day: Int, since: Int, probe: Probe) {
  require every lot in lots {
    depth_of(lot.heap, day, probe) <= depth_of(lot.heap, since, probe)
  }

  claim load_of(lying_at(lots, day, probe), day, probe)
    <= load_of(lying_at(lots, since, probe), since, probe)

  if lots.size > 0 {
    deeper_lots_weigh_more(lots[..lots.size - 1], day, since, probe)
  }
}

// What has to leave the quay before each ship can unload.
import ./cargo { Cargo, Tons }
import ./footprint { are_within, come_within }
import ./lot { Lot }
import ./nearness { most_allowed, most_to_leave, needs_warning }
import ./stockpile
import ./survey { Clash, Survey }

part proofs/clearing

// A heap is listed for this many days after its last. Each one takes a search, so listing them all
// would freeze the page on a year's ships.
const days_listed = 7

pub data Arrival { cargo: Cargo, in_the_way: List<Blocker> }

// A heap that, at its full size, is within the gap of where an arriving cargo will lie.
pub type Blocker { pub readonly lot: Frozen<Lot>, pub readonly arriving: Frozen<Lot>, gap: Int }
  claim @gap > 0 and must_clear(@lot, @arriving, @gap)

// The least tons that must have gone before the ship, and when they will have. A late heap has no
// rate if no collection day comes before the ship, or if its lorries would need more than the
// highest rate.
pub type Demand =
  | in_time(tons: Int, days_spare: Int)
  | late(tons: Int, days: Int, rate: Tons?)
  | same_day

// The rule: another cargo that has come by then, hadn't gone over a week before, and lies within
// the gap of where this one will.
spec fn must_clear(lot: Lot, arriving: Lot, gap: Int) -> Bool {
  lot.heap.cargo.id != arriving.heap.cargo.id
    and lot.heap.cargo.arrives <= arriving.heap.cargo.arrives
    and arriving.heap.cargo.arrives - lot.heap.dates().last <= 7
    and come_within(lot.footprint.marks, arriving.footprint.marks, gap)
}

spec fn describes(blocker: Blocker, lot: Frozen<Lot>, arriving: Frozen<Lot>, gap: Int) -> Bool {
  identical(blocker.lot, lot) and identical(blocker.arriving, arriving) and blocker.gap == gap
}

// Every heap that must clear is listed, and no other.
spec fn are_blockers_of(
  listed: [Blocker],
  arriving: Frozen<Lot>,
  lots: [Frozen<Lot>],
  gap: Int,
) -> Bool {
  (every lot in lots {
    if must_clear(lot, arriving, gap) {
      any blocker in listed { describes(blocker, lot, arriving, gap) }
    }
  })
    and every blocker in listed {
      any lot in lots {
        must_clear(lot, arriving, gap) and describes(blocker, lot, arriving, gap)
      }
    }
}

// The ships in the order that they arrive.
pub fn arrivals(survey: Survey) -> List<Arrival> {
  claim is_permutation(result.map(arrival => arrival.cargo), survey.plan.cargoes)
  claim every i in 1..result.size { result[i - 1].cargo.arrives <= result[i].cargo.arrives }
  claim every arrival in result {
    any lot in survey.lots {
      arrival.cargo == lot.heap.cargo
        and are_blockers_of(arrival.in_the_way, lot, survey.lots, survey.plan.gap_centimetres())
    }
  }

  // Each pair that has a warning is listed, with the heaps that the warning is about.
  claim every clash in survey.clashes { holds_up_a_ship(clash, survey.plan.cargoes, result) }

  gap = survey.plan.gap_centimetres()
  lots = survey.lots.sorted_by(lot => lot.heap.cargo.arrives)
  var ships = List<Arrival>()
  for at, lot in lots {
    invariant ships.size == at

    ships.push(Arrival { cargo: lot.heap.cargo, in_the_way: blockers(lot, lots, gap) })
  }

  proof permutation_map(lots, survey.lots, lot => lot.heap.cargo)
  prove ships.map(arrival => arrival.cargo) == lots.map(lot => lot.heap.cargo)
  prove survey.lots.map(lot => lot.heap.cargo) == survey.plan.cargoes
  proof the_order_is_ignored(ships, lots, survey.lots, gap)
  prove every clash in survey.clashes { holds_up_a_ship(clash, survey.plan.cargoes, ships) } by {
    the_later_ship_is_held_up(ships, survey.lots, clash.first, clash.second, gap)
    the_later_ship_is_held_up(ships, survey.lots, clash.second, clash.first, gap)
  }

  ships
}

spec fn holds_up_a_ship(clash: Clash, cargoes: [Cargo], ships: [Arrival]) -> Bool {
  require 0 <= clash.first < clash.second < cargoes.size

  (a, b) = (cargoes[clash.first], cargoes[clash.second])
  a.id == b.id
    or if a.arrives <= b.arrives { is_held_up(ships, b, a) } else { is_held_up(ships, a, b) }
}

spec fn is_held_up(ships: [Arrival], cargo: Cargo, by: Cargo) -> Bool {
  any ship in ships {
    ship.cargo == cargo and any blocker in ship.in_the_way {
      blocker.lot.heap.cargo == by and needs_warning(blocker.lot, blocker.arriving, blocker.gap)
    }
  }
}

fn blockers(arriving: Frozen<Lot>, lots: [Frozen<Lot>], gap: Int) -> List<Blocker> {
  require gap > 0
  claim are_blockers_of(result, arriving, lots, gap)

  lots.filter_map(lot => {
    if is_in_the_way(lot, arriving, gap) { some(Blocker { lot, arriving, gap }) } else { none }
  })
}

fn is_in_the_way(lot: Lot, arriving: Lot, gap: Int) -> Bool {
  lot.heap.cargo.id != arriving.heap.cargo.id
    and lot.heap.cargo.arrives <= arriving.heap.cargo.arrives
    and lot.heap.dates().last >= arriving.heap.cargo.arrives - days_listed
    and are_within(lot.footprint, arriving.footprint, gap)
}

// The tons are all but the most that may be left, and they've first gone by the morning of that
// day.
spec fn Blocker.is_cleared(self, tons: Int, gone_on: Int) -> Bool {
  heap = @lot.heap
  tons == heap.heaped - most_allowed(@lot, @arriving, @gap)
    and heap.collected_before(gone_on - 1) < tons <= heap.collected_before(gone_on)
}

// This takes a search, so it's left until it's wanted.
pub fn Blocker.demand(self) -> Demand {
  spec needed_on = @arriving.heap.cargo.arrives
  spec days_to_collect = @lot.heap.cargo.collection_days_before(needed_on)
  spec step = max(1, @lot.heap.cargo.lorry_load)
  spec most_a_day = Cargo { ..@lot.heap.cargo, rate: 1_000_000 }.tons_a_day()
  claim (result is :same_day) == (@lot.heap.cargo.arrives == needed_on)
  claim if result is :in_time(tons, days_spare) {
    days_spare >= 0 and @is_cleared(tons, needed_on - days_spare)
  }

  claim if result is :late(tons, days, rate) {
    days > 0 and @is_cleared(tons, needed_on + days) and match rate {
      some(least) =>
        least % step == 0 and (least - step) * days_to_collect < tons <= least * days_to_collect
      none => days_to_collect == 0 or most_a_day * days_to_collect < tons
    }
  }

  // No ship is told that its ground will be clear if there's a warning that it won't be, or that a
  // heap is late if there's none.
  claim (result is :in_time(_, _)) == not needs_warning(@lot, @arriving, @gap)

  (heap, day) = (@lot.heap, @arriving.heap.cargo.arrives)
  if heap.cargo.arrives == day { return :same_day }
  most = most_to_leave(@lot, @arriving, @gap)
  (tons, gone_on) = (heap.heaped - most, heap.first_morning_with(most))
  if gone_on <= day { return :in_time(tons, day - gone_on) }
  days = heap.cargo.collection_days_before(day)
  rate = if days > 0 { heap.cargo.rate_to_take(tons.ceil_div(days)) } else { none }
  :late(tons, gone_on - day, rate)
}

// The rate that a ship is told is enough, and no more. If it's told none, no rate would do.
pub proof fn the_rate_is_the_least(blocker: Blocker, demand: Demand, rate: Tons, collected: Lot) {
  require blocker.demand() == demand
  require collected.heap.cargo == Cargo { ..blocker.lot.heap.cargo, rate }
  require collected.heap.position.yard == blocker.lot.heap.position.yard

  claim if demand is :late(_, _, told) {
    needs_warning(collected, blocker.arriving, blocker.gap)
      == (told is none or rate < (told else 0))
  }

  // The rate makes no difference to the most that may be left.
  stockpile.grows_one_way(blocker.lot.heap.without_rate(), collected.heap.without_rate())
  prove most_allowed(collected, blocker.arriving, blocker.gap)
    == most_allowed(blocker.lot, blocker.arriving, blocker.gap)
}

// What has to leave the quay before each ship can unload.
import ./cargo { Cargo }
import ./footprint { approach, come_within }
import ./nearness { needs_warning }
import ./survey { Clash, Lot, Survey }

part proofs/clearing

pub data Arrival { cargo: Cargo, in_the_way: List<Blocker> }

// A heap that's within the gap of where an arriving cargo will lie.
pub data Blocker { cargo: Cargo, tons: Int, timing: Timing }

pub type Timing = in_time(days_spare: Int) | late(days: Int, tons_a_day: Int) | same_day

// The rule: another cargo that has come by then, and lies within the gap of where this one will.
spec fn must_clear(lot: Lot, arriving: Lot, gap: Int) -> Bool {
  lot.heap.cargo.id != arriving.heap.cargo.id
    and lot.heap.cargo.arrives <= arriving.heap.cargo.arrives
    and come_within(lot.footprint.marks, arriving.footprint.marks, gap)
}

spec fn describes(blocker: Blocker, lot: Lot, needed_on: Int) -> Bool {
  blocker.cargo == lot.heap.cargo
    and blocker.tons == lot.heap.heaped
    and is_true_of(blocker.timing, blocker.cargo, blocker.tons, needed_on)
}

// Every heap that must clear is listed, and no other.
spec fn are_blockers_of(listed: [Blocker], arriving: Lot, lots: [Frozen<Lot>], gap: Int) -> Bool {
  day = arriving.heap.cargo.arrives
  (every lot in lots {
    if must_clear(lot, arriving, gap) {
      any blocker in listed { describes(blocker, lot, day) }
    }
  })
    and every blocker in listed {
      any lot in lots {
        must_clear(lot, arriving, gap) and describes(blocker, lot, day)
      }
    }
}

// The ships in the order that they arrive.
pub fn arrivals(survey: Survey) -> List<Arrival> {
  claim is_permutation(result.map(arrival => arrival.cargo), survey.plan.cargoes)
  claim every i in 1..result.size { result[i - 1].cargo.arrives <= result[i].cargo.arrives }
  claim every arrival in result {
    any lot in survey.lots {
      arrival.cargo == lot.heap.cargo
        and are_blockers_of(arrival.in_the_way, lot, survey.lots, survey.plan.gap_centimetres())
    }
  }

  // No ship is told that its ground will be clear, if there's a warning that it won't be.
  claim every clash in survey.clashes { holds_up_a_ship(clash, survey.plan.cargoes, result) }

  gap = survey.plan.gap_centimetres()
  lots = survey.lots.sorted_by(lot => lot.heap.cargo.arrives)
  var ships = List<Arrival>()
  for at, lot in lots {
    invariant ships.size == at

    ships.push(Arrival { cargo: lot.heap.cargo, in_the_way: blockers(lot, lots, gap) })
  }

  proof permutation_map(lots, survey.lots, lot => lot.heap.cargo)
  prove ships.map(arrival => arrival.cargo) == lots.map(lot => lot.heap.cargo)
  prove survey.lots.map(lot => lot.heap.cargo) == survey.plan.cargoes
  proof the_order_is_ignored(ships, lots, survey.lots, gap)
  prove every clash in survey.clashes { holds_up_a_ship(clash, survey.plan.cargoes, ships) } by {
    the_later_ship_is_held_up(ships, survey.lots, clash.first, clash.second, gap)
    the_later_ship_is_held_up(ships, survey.lots, clash.second, clash.first, gap)
  }

  ships
}

spec fn holds_up_a_ship(clash: Clash, cargoes: [Cargo], ships: [Arrival]) -> Bool {
  require 0 <= clash.first < clash.second < cargoes.size

  (a, b) = (cargoes[clash.first], cargoes[clash.second])
  a.id == b.id
    or if a.arrives <= b.arrives { is_held_up(ships, b, a) } else { is_held_up(ships, a, b) }
}

spec fn is_held_up(ships: [Arrival], cargo: Cargo, by: Cargo) -> Bool {
  any ship in ships {
    ship.cargo == cargo and any blocker in ship.in_the_way {
      blocker.cargo == by and blocker.timing is not :in_time(_)
    }
  }
}

fn blockers(arriving: Lot, lots: [Frozen<Lot>], gap: Int) -> List<Blocker> {
  require gap > 0
  claim are_blockers_of(result, arriving, lots, gap)

  lots.filter(lot => is_in_the_way(lot, arriving, gap)).map(lot => {
    (cargo, tons) = (lot.heap.cargo, lot.heap.heaped)
    Blocker { cargo, tons, timing: timing(cargo, tons, arriving.heap.cargo.arrives) }
  })
}

fn is_in_the_way(lot: Lot, arriving: Lot, gap: Int) -> Bool {
  lot.heap.cargo.id != arriving.heap.cargo.id
    and lot.heap.cargo.arrives <= arriving.heap.cargo.arrives
    and approach(lot.footprint, arriving.footprint, gap) is not none
}

// The days are counted to the first on which the heap has gone. A late heap's rate is the least
// that would clear it in time.
spec fn is_true_of(timing: Timing, cargo: Cargo, tons: Int, needed_on: Int) -> Bool {
  (gone_on, days_to_clear) = (cargo.arrives + cargo.stay, needed_on - cargo.arrives)
  match timing {
    :same_day => days_to_clear == 0
    :in_time(days_spare) => days_spare >= 0 and gone_on + days_spare == needed_on
    :late(days, tons_a_day) => days > 0
      and gone_on - days == needed_on
      and days_to_clear > 0
      and (tons_a_day - 1) * days_to_clear < tons <= tons_a_day * days_to_clear
  }
}

// Whether a heap is gone when a ship needs its ground.
fn timing(cargo: Cargo, tons: Int, needed_on: Int) -> Timing {
  require cargo.arrives <= needed_on
  claim is_true_of(result, cargo, tons, needed_on)
  claim (result is :in_time(_)) == not cargo.is_within_stay(needed_on)

  // Taking a late heap away at the rate that's given would clear it in time.
  claim if result is :late(_, tons_a_day) { tons_a_day * (needed_on - cargo.arrives) >= tons }

  if cargo.arrives == needed_on { return :same_day }
  days_late = cargo.last_day() - (needed_on - 1)
  if days_late <= 0 { return :in_time(-days_late) }
  :late(days_late, tons.ceil_div(needed_on - cargo.arrives))
}

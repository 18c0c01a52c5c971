// No heap overloads the ground by itself, but heaps that run into each other can.
import ./cargo { Cargo }
import ./footprint { apart_squared }
import ./geometry { Spot }
import ./limits { bears }
import ./stockpile { Stockpile }
import ./survey { Lot, Survey, near_cargoes_get_a_warning }
import ./yard { Yard }

part proofs/overloads

// The worst square under some overlapping heaps, from the first day that they're all there. The
// load and the bearing are in g/m².
pub data Overload { cargo_ids: List<Int>, day: Int, spot: Spot, load: Int, bearing: Int }

fn Overload.excess(self) -> Int { @load - @bearing }

// The heaps that lie on one square, their load, and the day that the last of them came.
data Stack { cargo_ids: List<Int> = [], load: Int = 0, since: Int = 0 }

// The lots that lie on a square on that day.
spec fn lying_on(lots: [Frozen<Lot>], day: Int, spot: Spot) -> [Frozen<Lot>] {
  lots.filter(lot => lot.heap.lies_on(day, spot))
}

spec fn load_of(lots: [Frozen<Lot>], day: Int, spot: Spot) -> Int {
  lots.sum(lot => lot.heap.load_that_day(day, spot))
}

spec fn ids_of(lots: [Frozen<Lot>]) -> [Int] { lots.map(lot => lot.heap.cargo.id) }

// It names just the heaps that lie there, one of which came that day, and they're too heavy.
pub spec fn is_real(overload: Overload, lots: [Frozen<Lot>], yard: Yard) -> Bool {
  there = lying_on(lots, overload.day, overload.spot)
  overload.cargo_ids == ids_of(there)
    and overload.load == load_of(there, overload.day, overload.spot)
    and (any lot in there { lot.heap.cargo.arrives == overload.day })
    and bears(yard, overload.spot, overload.bearing)
    and not bears(yard, overload.spot, overload.bearing + 1)
    and overload.load > overload.bearing
}

// If a square is overloaded on that day, one of these says so by then, and names all that lie
// there.
pub spec fn warn_of(
  overloads: [Overload],
  lots: [Frozen<Lot>],
  yard: Yard,
  day: Int,
  spot: Spot,
) -> Bool {
  there = lying_on(lots, day, spot)
  bears(yard, spot, load_of(there, day, spot)) or any overload in overloads {
    overload.day <= day and every lot in there { overload.cargo_ids.has(lot.heap.cargo.id) }
  }
}

pub fn find(survey: Survey) -> List<Overload> {
  claim every overload in result { is_real(overload, survey.lots, survey.plan.yard) }
  claim every day: Int {
    every spot: Spot { warn_of(result, survey.lots, survey.plan.yard, day, spot) }
  }

  (crowded, yard) = (touching_lots(survey), survey.plan.yard)
  all = on_every_square(crowded, yard)
  worst = worst_of(all)

  prove every day: Int {
    every spot: Spot { warn_of(worst, survey.lots, yard, day, spot) }
  } by {
    none_is_missed(worst, all, crowded, survey.lots, yard, day, spot)
  }

  worst
}

// No heap overloads the ground by itself, so each that's named is also too close to another.
pub proof fn needs_two_that_clash(survey: Survey, overload: Overload, index: Int) {
  require 0 <= index < survey.lots.size, is_real(overload, survey.lots, survey.plan.yard)
  require every i, cargo in survey.plan.cargoes {
    i == index or cargo.id != survey.plan.cargoes[index].id
  }

  require overload.cargo_ids.has(survey.plan.cargoes[index].id)
  claim any clash in survey.clashes { clash.first == index or clash.second == index }

  (lots, day, spot) = (survey.lots, overload.day, overload.spot)
  prove every lot in lots { lot.heap.position.yard == survey.plan.yard }
  one_heap_is_borne(lying_on(lots, day, spot), survey.plan.yard, day, spot)
  prove lots[index].heap.lies_on(day, spot)
  prove every i, other in lots {
    if i != index and other.heap.lies_on(day, spot) {
      any clash in survey.clashes { clash.first == index or clash.second == index }
    }
  } by {
    near_cargoes_get_a_warning(survey, min(i, index), max(i, index), spot, spot, day)
  }
}

// The load on a square only ever rises on a day when a heap comes to it.
fn on_every_square(lots: [Frozen<Lot>], yard: Yard) -> List<Overload> {
  claim every overload in result { is_real(overload, lots, yard) }
  claim every lot in lots { has_all_from(result, lot.heap.cargo.arrives, lots, yard) }

  days = Set.of(lots.map(lot => lot.heap.cargo.arrives).sorted())
  prove every lot in lots { days.has(lot.heap.cargo.arrives) }
  var found = List<Overload>()
  for day in days {
    invariant every overload in found { is_real(overload, lots, yard) }
    invariant every done in days { _rest.has(done) or has_all_from(found, done, lots, yard) }

    found.append(beginning_on(day, lots, yard))
  }

  found
}

fn beginning_on(day: Int, lots: [Frozen<Lot>], yard: Yard) -> List<Overload> {
  claim every overload in result { is_real(overload, lots, yard) }
  claim has_all_from(result, day, lots, yard)

  all = stacks(lots, day)
  var found = List<Overload>()
  for spot, stack in all {
    invariant every overload in found { is_real(overload, lots, yard) }
    invariant every done: Spot {
      _rest.has(done) or has_any_from(found, day, done, lots, yard)
    }

    bearing = yard.bearing(spot)
    if stack.since == day and stack.load > bearing {
      found.push(Overload { cargo_ids: stack.cargo_ids, day, spot, load: stack.load, bearing })
    }
  }

  found
}

// Keeps the worst square for each set of heaps.
fn worst_of(overloads: [Overload]) -> List<Overload> {
  claim every kept in result { overloads.has(kept) }
  claim every overload in overloads {
    any kept in result { stands_for(kept, overload) }
  }

  var worst = List<Overload>()
  for overload in overloads {
    same =
      worst.find_where(kept => kept.day == overload.day and kept.cargo_ids == overload.cargo_ids)
    match same {
      some(i) => if overload.excess() > worst[i].excess() { worst[i] = overload }
      none => worst.push(overload)
    }
  }

  worst
}

// The day's load on each square that's covered, where 1 is all that the ground bears.
pub fn strains(yard: Yard, lots: [Frozen<Lot>], day: Int) -> Map<Spot, F64> {
  var found = Map<Spot, F64>()
  for spot, stack in stacks(lots, day) { found[spot] = F64(stack.load) / F64(yard.bearing(spot)) }
  found
}

// Leaving out the lots that touch no other saves stacking them.
fn touching_lots(survey: Survey) -> List<Frozen<Lot>> {
  claim has_all_that_overlap(result, survey.lots)

  touching = survey.clashes.filter(clash => clash.approach.is_touching())
  spec var kept: [Bool] = []
  var lots = List<Frozen<Lot>>()
  for i, lot in survey.lots {
    invariant kept.size == i
    invariant every j in 0..i {
      kept[j] == touching.any(clash => clash.first == j or clash.second == j)
    }

    invariant identical(lots, chosen(survey.lots[..i], kept))

    is_touching = touching.any(clash => clash.first == i or clash.second == i)
    spec kept = kept + [is_touching]
    if is_touching { lots.push(lot) }
  }

  proof overlapping_lots_are_kept(survey, kept)
  lots
}

fn stacks(lots: [Frozen<Lot>], day: Int) -> Map<Spot, Stack> {
  claim every spot: Spot {
    is_stack_of(result.get(spot), lying_on(lots, day, spot), day, spot)
  }

  var found = Map<Spot, Stack>()
  for at, lot in lots {
    spec before = found
    if lot.heap.stock_on(day) > 0 { pile_on(edit found, lot.heap.on(day)) }
    prove every spot: Spot {
      is_stack_of(found.get(spot), lying_on(lots[..at + 1], day, spot), day, spot)
    } by {
      one_more_lot(before.get(spot), found.get(spot), lots, at, day, spot)
    }
  }

  found
}

fn pile_on(edit found: Map<Spot, Stack>, heap: Stockpile) {
  claim every spot: Spot {
    if heap.covers(spot) {
      is_piled(found.get(spot), (old found).get(spot), heap.cargo, heap.load_on(spot))
    } else {
      found.get(spot) == (old found).get(spot)
    }
  }

  columns = heap.columns()
  for at, column in columns {
    invariant every done in columns[..at] {
      is_piled(
        found.get(done.spot),
        (old found).get(done.spot),
        heap.cargo,
        heap.load_on(done.spot),
      )
    }

    invariant every spot: Spot {
      (any done in columns[..at] { done.spot == spot }) or found.get(spot) == (old found).get(spot)
    }

    edit stack = found.get_or_insert(column.spot, Stack {})
    stack.cargo_ids.push(heap.cargo.id)
    stack.load += column.depth * heap.cargo.density
    stack.since = max(stack.since, heap.cargo.arrives)
  }
}

// No heap overloads the ground by itself, but heaps that run into each other can.
import ./cargo { Cargo }
import ./footprint { apart_squared }
import ./geometry { Spot }
import ./limits { bears }
import ./lot { Lot }
import ./place { Edge, Place, Strip, edges_of, is_along, strips_a_metre }
import ./stockpile { Stockpile }
import ./survey { Survey, near_cargoes_get_a_warning }
import ./yard { Yard }

part proofs/overloads

// The worst place under some overlapping heaps, from the first day that they're all there. The load
// and the bearing are in g/m².
pub data Overload { cargo_ids: List<Int>, day: Int, place: Place, load: Int, bearing: Int }

fn Overload.excess(self) -> Int { @load - @bearing }

// The heaps that lie on one place, their load, and the day that the last of them came.
data Stack { cargo_ids: List<Int> = [], load: Int = 0, since: Int = 0 }

fn Stack.add(edit self, cargo: Cargo, depth: Int) {
  @cargo_ids.push(cargo.id)
  @load += depth * cargo.density
  @since = max(@since, cargo.arrives)
}

spec fn depth_on(heap: Stockpile, day: Int, spot: Spot, strip: Strip) -> Int {
  drop = heap.position.drop_on(spot, strip) else return 0
  max(0, heap.peak_on(day) - drop)
}

spec fn lies_at(heap: Stockpile, day: Int, place: Place) -> Bool {
  claim if result { heap.stock_on(day) > 0 }

  strip = place.strip else return heap.lies_on(day, place.spot)
  depth_on(heap, day, place.spot, strip) > 0
}

spec fn load_at(heap: Stockpile, day: Int, place: Place) -> Int {
  claim result >= 0

  strip = place.strip else return heap.load_on(day, place.spot)
  depth_on(heap, day, place.spot, strip) * heap.cargo.density
}

// The lots that lie on a place on that day.
spec fn lying_on(lots: [Frozen<Lot>], day: Int, place: Place) -> [Frozen<Lot>] {
  lots.filter(lot => lies_at(lot.heap, day, place))
}

spec fn load_of(lots: [Frozen<Lot>], day: Int, place: Place) -> Int {
  lots.sum(lot => load_at(lot.heap, day, place))
}

spec fn ids_of(lots: [Frozen<Lot>]) -> [Int] { lots.map(lot => lot.heap.cargo.id) }

// It names just the heaps that lie there, one of which came that day, and they're too heavy.
spec fn is_real(overload: Overload, lots: [Frozen<Lot>], yard: Yard) -> Bool {
  there = lying_on(lots, overload.day, overload.place)
  overload.cargo_ids == ids_of(there)
    and overload.load == load_of(there, overload.day, overload.place)
    and (any lot in there { lot.heap.cargo.arrives == overload.day })
    and bears(yard, overload.place.spot, overload.bearing)
    and not bears(yard, overload.place.spot, overload.bearing + 1)
    and overload.load > overload.bearing
}

// If a place is overloaded on that day, one of these says so by then, and names all that lie there.
spec fn warn_of(
  overloads: [Overload],
  lots: [Frozen<Lot>],
  yard: Yard,
  day: Int,
  place: Place,
) -> Bool {
  there = lying_on(lots, day, place)
  bears(yard, place.spot, load_of(there, day, place)) or any overload in overloads {
    overload.day <= day and every lot in there { overload.cargo_ids.has(lot.heap.cargo.id) }
  }
}

// Every lot counts at a square's middle. On a strip, one that keeps the gap from all others
// doesn't.
spec fn counted_at(place: Place, survey: Survey) -> [Frozen<Lot>] {
  if place.strip is none {
    survey.lots
  } else {
    survey.lots.filter(lot => is_clashing(lot, survey))
  }
}

fn is_clashing(lot: Lot, survey: Survey) -> Bool {
  (cargoes, id) = (survey.plan.cargoes, lot.heap.cargo.id)
  survey.clashes.any(clash => cargoes[clash.first].id == id or cargoes[clash.second].id == id)
}

pub spec fn is_real_in(overload: Overload, survey: Survey) -> Bool {
  is_real(overload, counted_at(overload.place, survey), survey.plan.yard)
}

// They warn of each square's middle and each strip along a patch's edge, on every day.
pub spec fn miss_none(overloads: [Overload], survey: Survey) -> Bool {
  every day: Int {
    every place: Place {
      if place.strip is none or is_along(survey.plan.yard.patches, place) {
        warn_of(overloads, counted_at(place, survey), survey.plan.yard, day, place)
      }
    }
  }
}

pub fn find(survey: Survey) -> List<Overload> {
  claim every overload in result { is_real_in(overload, survey) }
  claim miss_none(result, survey)

  (crowded, yard) = (touching_lots(survey), survey.plan.yard)
  clashing = survey.lots.filter(lot => is_clashing(lot, survey))
  all = on_every_square(crowded, yard) + on_every_strip(clashing, yard)
  worst = worst_of(all)

  prove every overload in all { is_real_in(overload, survey) }
  prove every lot in crowded { has_all_from(all, lot.heap.cargo.arrives, crowded, yard) }
  prove every lot in clashing { has_all_along(all, lot.heap.cargo.arrives, clashing, yard) }
  prove every day: Int {
    every place: Place {
      if place.strip is none { warn_of(worst, survey.lots, yard, day, place) }
    }
  } by {
    prove place == Place { spot: place.spot }
    none_is_missed(worst, all, crowded, survey.lots, yard, day, place)
  }

  prove every day: Int {
    every place: Place {
      if is_along(yard.patches, place) { warn_of(worst, clashing, yard, day, place) }
    }
  } by {
    none_is_missed(worst, all, clashing, clashing, yard, day, place)
  }

  worst
}

// No heap overloads the ground by itself, so each that's named is also too close to another.
pub proof fn needs_two_that_clash(survey: Survey, overload: Overload, index: Int) {
  require 0 <= index < survey.lots.size, is_real_in(overload, survey)
  require every i, cargo in survey.plan.cargoes {
    i == index or cargo.id != survey.plan.cargoes[index].id
  }

  require overload.cargo_ids.has(survey.plan.cargoes[index].id)
  claim any clash in survey.clashes { clash.first == index or clash.second == index }

  if overload.place.strip is not none {
    prove every lot in survey.lots {
      if is_clashing(lot, survey) and lot.heap.cargo.id == survey.plan.cargoes[index].id {
        any clash in survey.clashes { clash.first == index or clash.second == index }
      }
    }

    there = lying_on(counted_at(overload.place, survey), overload.day, overload.place)
    prove every lot in there { is_clashing(lot, survey) }
    prove any lot in there {
      is_clashing(lot, survey) and lot.heap.cargo.id == survey.plan.cargoes[index].id
    }

    return
  }

  (lots, day, spot) = (survey.lots, overload.day, overload.place.spot)
  prove every lot in lots { lot.heap.position.yard == survey.plan.yard }
  one_heap_is_borne(lying_on(lots, day, Place { spot }), survey.plan.yard, day, spot)
  prove lots[index].heap.lies_on(day, spot)
  one_lot_lies_alone(lots, index, day, spot)
  prove every i, other in lots {
    if i != index and other.heap.lies_on(day, spot) {
      any clash in survey.clashes { clash.first == index or clash.second == index }
    }
  } by {
    near_cargoes_get_a_warning(survey, min(i, index), max(i, index), spot, spot, day)
  }
}

// The load on a place only ever rises on a day when a heap comes to it.
fn arrival_days(lots: [Frozen<Lot>]) -> Set<Int> {
  claim every lot in lots { result.has(lot.heap.cargo.arrives) }

  Set.of(lots.map(lot => Int(lot.heap.cargo.arrives)).sorted())
}

fn on_every_square(lots: [Frozen<Lot>], yard: Yard) -> List<Overload> {
  claim every overload in result {
    is_real(overload, lots, yard) and overload.place.strip is none
  }

  claim every lot in lots { has_all_from(result, lot.heap.cargo.arrives, lots, yard) }

  days = arrival_days(lots)
  var found = List<Overload>()
  for day in days {
    invariant every overload in found { is_real(overload, lots, yard) }
    invariant every done in days { _rest.has(done) or has_all_from(found, done, lots, yard) }

    found.append(beginning_on(day, lots, yard))
  }

  found
}

fn beginning_on(day: Int, lots: [Frozen<Lot>], yard: Yard) -> List<Overload> {
  claim every overload in result {
    is_real(overload, lots, yard) and overload.place.strip is none
  }

  claim has_all_from(result, day, lots, yard)

  all = stacks(lots, day)
  var found = List<Overload>()
  for spot, stack in all {
    invariant every overload in found { is_real(overload, lots, yard) }
    invariant every done: Spot {
      _rest.has(done) or has_any_from(found, day, Place { spot: done }, lots, yard)
    }

    if stack.overload(day, Place { spot }, yard) is some(overload) { found.push(overload) }
  }

  found
}

// The overload that begins at its place on this day, if there is one.
fn Stack.overload(self, day: Int, place: Place, yard: Yard) -> Overload? {
  bearing = yard.bearing(place.spot)
  if @since != day or @load <= bearing { return none }
  Overload { cargo_ids: @cargo_ids, day, place, load: @load, bearing }
}

fn on_every_strip(lots: [Frozen<Lot>], yard: Yard) -> List<Overload> {
  claim are_real_on_strips(result, lots, yard)
  claim every lot in lots { has_all_along(result, lot.heap.cargo.arrives, lots, yard) }

  if yard.patches.is_empty() { return [] }
  days = arrival_days(lots)
  var found = List<Overload>()
  for day in days {
    invariant are_real_on_strips(found, lots, yard)
    invariant every done in days { _rest.has(done) or has_all_along(found, done, lots, yard) }

    found.append(along_patches(day, lots, yard))
  }

  found
}

fn along_patches(day: Int, lots: [Frozen<Lot>], yard: Yard) -> List<Overload> {
  claim are_real_on_strips(result, lots, yard) and has_all_along(result, day, lots, yard)

  peaks = lots.map(lot => if lot.heap.stock_on(day) > 0 { lot.heap.on(day).peak } else { 0 })
  edges = yard.patches.flat_map(edges_of)
  var found = List<Overload>()
  for at, edge in edges {
    invariant every done in edges[..at] { has_all_on_edge(found, day, done, lots, yard) }

    found.append(on_edge(edge, day, lots, peaks, yard))
  }

  prove every place: Place {
    if is_along(yard.patches, place) { has_any_from(found, day, place, lots, yard) }
  } by {
    if place.strip is some(strip) {
      edge = Edge { spot: place.spot, side: strip.side }
      prove edges.has(edge) and place == edge.place(strip.number)
      prove has_all_on_edge(found, day, edge, lots, yard)
    }
  }

  found
}

// `peaks` has each lot's on that day.
fn on_edge(edge: Edge, day: Int, lots: [Frozen<Lot>], peaks: [Int], yard: Yard) -> List<Overload> {
  proved require are_peaks_on(day, peaks, lots)
  claim are_real_on_strips(result, lots, yard) and has_all_on_edge(result, day, edge, lots, yard)

  // Finding the way to each strip is slow, and most squares plainly bear all that could be there.
  if most_load_on(edge.spot, day, lots, peaks) <= yard.bearing(edge.spot) { return [] }
  var found = List<Overload>()
  for number in 0..strips_a_metre {
    if on_strip(edge.spot, Strip { side: edge.side, number }, day, lots, peaks, yard) is some(it) {
      found.push(it)
    }
  }

  found
}

fn most_load_on(spot: Spot, day: Int, lots: [Frozen<Lot>], peaks: [Int]) -> Int {
  proved require are_peaks_on(day, peaks, lots)
  claim is_most_on_strips(result, spot, day, lots)

  var load = 0
  for at, lot in lots {
    invariant is_most_on_strips(load, spot, day, lots[..at])

    if peaks[at] == 0 { continue }
    load += max(0, peaks[at] - lot.heap.position.least_drop(spot)) * lot.heap.cargo.density
  }

  load
}

fn on_strip(
  spot: Spot,
  strip: Strip,
  day: Int,
  lots: [Frozen<Lot>],
  peaks: [Int],
  yard: Yard,
) -> Overload? {
  proved require are_peaks_on(day, peaks, lots)
  spec place = Place { spot, strip }
  claim match result {
    some(overload) =>
      is_real(overload, lots, yard) and overload.day == day and overload.place == place
    none => not begins_at(place, day, lots, yard)
  }

  var found: Stack? = none
  for at, lot in lots {
    invariant is_stack_of(found, lying_on(lots[..at], day, place), day, place)

    spec before = found
    (position, peak) = (lot.heap.position, peaks[at])
    if peak > 0
        and peak > position.least_drop(spot)
        and position.drop_on(spot, strip) is some(drop)
        and drop < peak {
      var stack = found else Stack {}
      stack.add(lot.heap.cargo, peak - drop)
      found = stack
    }

    proof one_more_lot(before, found, lots, at, day, place)
  }

  prove is_stack_of(found, lying_on(lots, day, place), day, place)
  prove every lot in lying_on(lots, day, place) { lot.heap.cargo.arrives <= day }
  (try found).overload(day, Place { spot, strip }, yard)
}

// Keeps the worst place for each set of heaps.
fn worst_of(overloads: [Overload]) -> List<Overload> {
  claim every kept in result { overloads.has(kept) }
  claim every overload in overloads {
    any kept in result { stands_for(kept, overload) }
  }

  var worst = List<Overload>()
  for overload in overloads {
    same =
      worst.find_where(kept => kept.day == overload.day and kept.cargo_ids == overload.cargo_ids)
    match same {
      some(i) => if overload.excess() > worst[i].excess() { worst[i] = overload }
      none => worst.push(overload)
    }
  }

  worst
}

// The day's load on each square that's covered, where 1 is all that the ground bears.
pub fn strains(yard: Yard, lots: [Frozen<Lot>], day: Int) -> Map<Spot, F64> {
  var found = Map<Spot, F64>()
  for spot, stack in stacks(lots, day) { found[spot] = F64(stack.load) / F64(yard.bearing(spot)) }
  found
}

// Leaving out the lots that touch no other saves stacking them.
fn touching_lots(survey: Survey) -> List<Frozen<Lot>> {
  claim has_all_that_overlap(result, survey.lots)

  touching = survey.clashes.filter(clash => clash.approach.is_touching())
  spec var kept: [Bool] = []
  var lots = List<Frozen<Lot>>()
  for i, lot in survey.lots {
    invariant kept.size == i
    invariant every j in 0..i {
      kept[j] == touching.any(clash => clash.first == j or clash.second == j)
    }

    invariant identical(lots, chosen(survey.lots[..i], kept))

    is_touching = touching.any(clash => clash.first == i or clash.second == i)
    spec kept = kept + [is_touching]
    if is_touching { lots.push(lot) }
  }

  proof overlapping_lots_are_kept(survey, kept)
  lots
}

fn stacks(lots: [Frozen<Lot>], day: Int) -> Map<Spot, Stack> {
  claim every spot: Spot {
    is_stack_of(result.get(spot), lying_on(lots, day, Place { spot }), day, Place { spot })
  }

  var found = Map<Spot, Stack>()
  for at, lot in lots {
    spec before = found
    if lot.heap.stock_on(day) > 0 { pile_on(edit found, lot.heap.on(day)) }
    prove every spot: Spot {
      is_stack_of(found.get(spot), lying_on(lots[..at + 1], day, Place { spot }), day, Place {
        spot,
      })
    } by {
      one_more_lot(before.get(spot), found.get(spot), lots, at, day, Place { spot })
    }
  }

  found
}

fn pile_on(edit found: Map<Spot, Stack>, heap: Stockpile) {
  claim every spot: Spot {
    if heap.covers(spot) {
      is_piled(found.get(spot), (old found).get(spot), heap.cargo, heap.load_at(spot))
    } else {
      found.get(spot) == (old found).get(spot)
    }
  }

  columns = heap.columns()
  for at, column in columns {
    invariant every done in columns[..at] {
      is_piled(
        found.get(done.spot),
        (old found).get(done.spot),
        heap.cargo,
        heap.load_at(done.spot),
      )
    }

    invariant every spot: Spot {
      (any done in columns[..at] { done.spot == spot }) or found.get(spot) == (old found).get(spot)
    }

    found.get_or_insert(column.spot, Stack {}).add(heap.cargo, column.depth)
  }
}

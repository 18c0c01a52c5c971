// No heap overloads the ground by itself, but heaps that run into each other can.
//
// One search serves both kinds of probe. Each kind has a part of its own, which stacks up a day's
// heaps on its probes, and the two make the same claims.
import ./cargo { Cargo }
import ./footprint { apart_squared }
import ./geometry { Spot }
import ./limits { bears }
import ./lot { Lot }
import ./probe { Edge, Probe, ProbeKind, Strip, edges_of, is_judged, strips_a_metre }
import ./stockpile { Stockpile }
import ./survey { Survey, near_cargoes_get_a_warning }
import ./yard { Yard }

part overloads/middles
part overloads/strips
part proofs/overloads

// The worst probe under some overlapping heaps, from the first day that they're all there. The load
// and the bearing are in g/m².
pub data Overload { cargo_ids: List<Int>, day: Int, probe: Probe, load: Int, bearing: Int }

fn Overload.excess(self) -> Int { @load - @bearing }

// How many millimetres of a heap lie at a probe on that day.
spec fn depth_of(heap: Stockpile, day: Int, probe: Probe) -> Int {
  claim result >= 0 and if result > 0 { heap.stock_on(day) > 0 }
  claim if probe is :middle(spot) {
    (result > 0) == heap.lies_on(day, spot)
      and result * heap.cargo.density == heap.load_on(day, spot)
  }

  found = match probe {
    :middle(spot) => heap.position.squares.first_where(square => square.spot == spot)?.drop
    :strip(strip) => heap.position.drop_at(strip)
  }

  drop = found else return 0
  max(0, heap.peak_on(day) - drop)
}

spec fn lying_at(lots: [Frozen<Lot>], day: Int, probe: Probe) -> [Frozen<Lot>] {
  lots.filter(lot => depth_of(lot.heap, day, probe) > 0)
}

spec fn load_of(lots: [Frozen<Lot>], day: Int, probe: Probe) -> Int {
  lots.sum(lot => depth_of(lot.heap, day, probe) * lot.heap.cargo.density)
}

spec fn ids_of(lots: [Frozen<Lot>]) -> [Int] { lots.map(lot => lot.heap.cargo.id) }

// The ground bears all of these lots that lie at the probe on that day.
spec fn is_borne(lots: [Frozen<Lot>], yard: Yard, day: Int, probe: Probe) -> Bool {
  bears(yard, probe.spot(), load_of(lying_at(lots, day, probe), day, probe))
}

// It names just the heaps that lie there, one of which came that day, and they're too heavy.
spec fn is_real(overload: Overload, lots: [Frozen<Lot>], yard: Yard) -> Bool {
  there = lying_at(lots, overload.day, overload.probe)
  overload.cargo_ids == ids_of(there)
    and overload.load == load_of(there, overload.day, overload.probe)
    and (any lot in there { lot.heap.cargo.arrives == overload.day })
    and bears(yard, overload.probe.spot(), overload.bearing)
    and not bears(yard, overload.probe.spot(), overload.bearing + 1)
    and overload.load > overload.bearing
}

// If a probe is overloaded on that day, one of these says so by then, and names all that lie there.
spec fn warn_of(
  overloads: [Overload],
  lots: [Frozen<Lot>],
  yard: Yard,
  day: Int,
  probe: Probe,
) -> Bool {
  there = lying_at(lots, day, probe)
  is_borne(lots, yard, day, probe) or any overload in overloads {
    overload.day <= day and every lot in there { overload.cargo_ids.has(lot.heap.cargo.id) }
  }
}

// Every lot counts at a square's middle. On a strip, only those with a gap warning do, since it's
// only tested that a lot with none shares no strip, and overloads none by itself.
spec fn counted_at(kind: ProbeKind, survey: Survey) -> [Frozen<Lot>] {
  match kind {
    :middle => survey.lots
    :strip => survey.lots.filter(lot => has_gap_warning(lot.heap.cargo.id, survey))
  }
}

spec fn has_gap_warning(id: Int, survey: Survey) -> Bool {
  any clash in survey.clashes {
    survey.plan.cargoes[clash.first].id == id or survey.plan.cargoes[clash.second].id == id
  }
}

pub spec fn is_real_in(overload: Overload, survey: Survey) -> Bool {
  is_real(overload, counted_at(overload.probe.kind(), survey), survey.plan.yard)
}

// They warn of each square's middle and each strip along a patch's edge, on every day.
pub spec fn miss_none(overloads: [Overload], survey: Survey) -> Bool {
  every day: Int {
    every probe: Probe {
      if is_judged(probe, survey.plan.yard.patches) {
        warn_of(overloads, counted_at(probe.kind(), survey), survey.plan.yard, day, probe)
      }
    }
  }
}

pub fn find(survey: Survey) -> List<Overload> {
  claim every overload in result { is_real_in(overload, survey) }
  claim miss_none(result, survey)

  all = search(:middle, survey) + search(:strip, survey)
  worst = worst_of(all)
  proof the_worst_miss_none(worst, all, survey)
  worst
}

// Every overload that begins at a probe of this kind, on any day.
fn search(kind: ProbeKind, survey: Survey) -> List<Overload> {
  claim are_real(result, kind, counted_at(kind, survey), survey.plan.yard)
  claim every day: Int {
    reports_every_probe(result, kind, day, counted_at(kind, survey), survey.plan.yard)
  }

  (lots, yard) = (lots_to_stack(kind, survey), survey.plan.yard)
  days = arrival_days(lots)
  var found = List<Overload>()
  for day in days {
    invariant are_real(found, kind, lots, yard)
    invariant every done in days {
      _rest.has(done) or reports_every_probe(found, kind, done, lots, yard)
    }

    found.append(match kind {
      :middle => beginning_at_middles(day, lots, yard)
      :strip => beginning_at_strips(day, lots, yard)
    })
  }

  prove every lot in lots {
    reports_every_probe(found, kind, lot.heap.cargo.arrives, lots, yard)
  }

  proof the_sharers_are_enough(found, kind, survey)
  found
}

// The lots that may share a probe of this kind with another. Leaving out the rest saves stacking
// them. Heaps that share a square's middle both have a mark on it, so they're touching. A strip has
// no such mark, so every lot with a gap warning is kept for those.
fn lots_to_stack(kind: ProbeKind, survey: Survey) -> List<Frozen<Lot>> {
  claim identical(result, sharers(kind, survey))

  cargoes = survey.plan.cargoes
  clashes = survey.clashes.filter(clash => kind == :strip or clash.approach.is_touching())
  var lots = List<Frozen<Lot>>()
  for at, lot in survey.lots {
    invariant identical(lots, survey.lots[..at].filter(it => may_share(kind, it, survey)))

    id = lot.heap.cargo.id
    is_kept = clashes.any(clash => cargoes[clash.first].id == id or cargoes[clash.second].id == id)
    prove if is_kept { may_share(kind, lot, survey) }
    prove if may_share(kind, lot, survey) { is_kept }
    if is_kept { lots.push(lot) }
  }

  lots
}

// The load at a probe only ever rises on a day when a heap comes to it.
fn arrival_days(lots: [Frozen<Lot>]) -> Set<Int> {
  claim every lot in lots { result.has(lot.heap.cargo.arrives) }

  Set.of(lots.map(lot => Int(lot.heap.cargo.arrives)).sorted())
}

// The heaps that lie at one probe, their load, and the day that the last of them came.
data Stack { cargo_ids: List<Int> = [], load: Int = 0, since: Int = 0 }

fn Stack.add(edit self, cargo: Cargo, depth: Int) {
  @cargo_ids.push(cargo.id)
  @load += depth * cargo.density
  @since = max(@since, cargo.arrives)
}

// The overload that begins at its probe on this day, if there is one.
fn Stack.overload(self, day: Int, probe: Probe, yard: Yard) -> Overload? {
  bearing = yard.bearing(probe.spot())
  if @since != day or @load <= bearing { return none }
  Overload { cargo_ids: @cargo_ids, day, probe, load: @load, bearing }
}

// Keeps the worst probe for each set of heaps.
fn worst_of(overloads: [Overload]) -> List<Overload> {
  claim every kept in result { overloads.has(kept) }
  claim every overload in overloads {
    any kept in result { stands_for(kept, overload) }
  }

  var worst = List<Overload>()
  for overload in overloads {
    same =
      worst.find_where(kept => kept.day == overload.day and kept.cargo_ids == overload.cargo_ids)
    match same {
      some(i) => if overload.excess() > worst[i].excess() { worst[i] = overload }
      none => worst.push(overload)
    }
  }

  worst
}

// No heap overloads the ground by itself, so each that's named is also too close to another.
pub proof fn needs_two_that_clash(survey: Survey, overload: Overload, index: Int) {
  require 0 <= index < survey.lots.size, is_real_in(overload, survey)
  require every i, cargo in survey.plan.cargoes {
    i == index or cargo.id != survey.plan.cargoes[index].id
  }

  require overload.cargo_ids.has(survey.plan.cargoes[index].id)
  claim any clash in survey.clashes { clash.first == index or clash.second == index }

  (kind, day, probe) = (overload.probe.kind(), overload.day, overload.probe)
  only_borne_loads_differ(survey, day, probe)
  there = lying_at(sharers(kind, survey), day, probe)
  prove overload.cargo_ids == ids_of(there)
  prove any lot in there {
    may_share(kind, lot, survey) and lot.heap.cargo.id == survey.plan.cargoes[index].id
  }
}

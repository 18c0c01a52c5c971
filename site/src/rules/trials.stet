// What a cargo's heap would hold if it were moved, with its ridge as it is.
import ./cargo { Cargo }
import ./geometry { Span, Spot, distance_squared }
import ./layout
import ./lot { Lot, grows_the_same_way }
import ./nearness { are_ever_too_close, needs_warning }
import ./overloads { Overload, is_real_in }
import ./plan { Plan }
import ./survey { Survey }
import ./warnings { Warning, is_true }
import ./yard { Yard }

part proofs/trials

pub type Verdict = clear | too_close | too_small

pub data Trial { spot: Spot, crest: Span, capacity: Int, verdict: Verdict }

// How many metres apart the trials are, so that there are never more than about 20 by 8.
pub fn spacing(yard: Yard) -> Int {
  max(5, max(yard.length.ceil_div(20), yard.width.ceil_div(8)))
}

pub fn spots(yard: Yard) -> List<Spot> {
  step = spacing(yard)
  var found = List<Spot>()
  for x in step / 2..=yard.length - step / 2 by step {
    for y in yard.apron + step / 2..=yard.width - step / 2 by step { found.push(Spot { x, y }) }
  }

  found
}

// The plan after is the one before, but for the cargo at `index`, which is now this one.
spec fn is_moved(before: Plan, after: Plan, index: Int, moved: Cargo) -> Bool {
  after.yard == before.yard
    and after.gap == before.gap
    and after.cargoes.size == before.cargoes.size
    and 0 <= index < before.cargoes.size
    and after.cargoes[index] == moved
    and every i, cargo in before.cargoes {
      if i == index {
        cargo.id == moved.id
      } else {
        cargo.id != moved.id and after.cargoes[i] == cargo
      }
    }
}

spec fn is_warned_of(survey: Survey, index: Int) -> Bool {
  require 0 <= index < survey.lots.size

  any warning: Warning {
    is_true(warning, survey) and match warning {
      :overload(overload) => overload.cargo_ids.has(survey.plan.cargoes[index].id)
      :too_close(clash) => clash.first == index or clash.second == index
      :no_room(lot, _) => lot == index
    }
  }
}

spec fn is_clear(lot: Lot, survey: Survey) -> Bool {
  lot.heap.no_room == 0 and every other in survey.lots {
    other.heap.cargo.id == lot.heap.cargo.id
      or not needs_warning(lot, other, survey.plan.gap_centimetres())
  }
}

pub fn try_at(survey: Survey, cargo: Cargo, spot: Spot) -> Trial {
  claim (result.verdict == :too_small) == (result.capacity < cargo.tons)
  spec tried = Lot(survey.plan.yard, Cargo { ..cargo, crest: result.crest })
  claim result.capacity == tried.heap.capacity
    and (result.verdict == :clear) == is_clear(tried, survey)

  (yard, middle) = (survey.plan.yard, cargo.crest.middle())
  crest = layout.moved(cargo.crest, :whole, spot.x - middle.x, spot.y - middle.y, yard)
  lot = Frozen.of(Lot(yard, Cargo { ..cargo, crest }))
  Trial { spot, crest, capacity: lot.heap.capacity, verdict: verdict_on(lot, survey) }
}

// Once the heap is moved there, it holds what the map said. It's in no warning of any kind if the
// map said that the place was clear, and it's in one if not.
pub proof fn the_map_is_right(
  before: Survey,
  cargo: Cargo,
  spot: Spot,
  trial: Trial,
  after: Survey,
  index: Int,
) {
  spec moved = Cargo { ..cargo, crest: trial.crest }

  require try_at(before, cargo, spot) == trial, is_moved(before.plan, after.plan, index, moved)

  claim after.lots[index].heap.capacity == trial.capacity
  claim (trial.verdict == :clear) == not is_warned_of(after, index)

  it_lies_as_it_was_tried(before, after, index, Lot(before.plan.yard, moved))
}

fn verdict_on(lot: Frozen<Lot>, survey: Survey) -> Verdict {
  claim (result == :too_small) == (lot.heap.no_room > 0)
  claim (result == :clear) == is_clear(lot, survey)

  if lot.heap.no_room > 0 { return :too_small }
  gap = survey.plan.gap_centimetres()
  others = survey.lots.filter(other => other.heap.cargo.id != lot.heap.cargo.id)
  if others.any(other => are_ever_too_close(lot, other, gap)) { :too_close } else { :clear }
}

// Moves a cargo's heap to where it was tried.
pub fn take_up(edit plan: Plan, id: Int, trial: Trial) {
  claim every i, cargo in old plan.cargoes {
    if cargo.id == id and (old plan.cargoes).all_distinct(other => other.id) {
      is_moved(old plan, plan, i, Cargo { ..cargo, crest: trial.crest })
    }
  }

  plan.edit_cargo(id, cargo => cargo.crest = trial.crest)
}

pub fn nearest_clear(tried: [Trial], to: Spot) -> Trial? {
  claim (result is none) == every trial in tried { trial.verdict != :clear }
  claim if result is some(nearest) {
    tried.has(nearest) and nearest.verdict == :clear and every trial in tried {
      trial.verdict != :clear
        or distance_squared(nearest.spot, to) <= distance_squared(trial.spot, to)
    }
  }

  tried.filter(trial => trial.verdict == :clear).min_by(trial => distance_squared(trial.spot, to))
}

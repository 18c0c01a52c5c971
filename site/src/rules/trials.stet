// What a cargo's heap would hold if it were moved, with its ridge as it is.
import ./cargo { Cargo }
import ./geometry { Span, Spot, distance_squared }
import ./layout
import ./survey { Lot, Survey }
import ./yard { Yard }

pub type Verdict = clear | too_close | too_small

pub data Trial { spot: Spot, crest: Span, capacity: Int, verdict: Verdict }

// How many metres apart the trials are, so that there are never more than about 20 by 8.
pub fn spacing(yard: Yard) -> Int {
  max(5, max(yard.length.ceil_div(20), yard.width.ceil_div(8)))
}

pub fn spots(yard: Yard) -> List<Spot> {
  step = spacing(yard)
  var found = List<Spot>()
  for x in step / 2..=yard.length - step / 2 by step {
    for y in yard.apron + step / 2..=yard.width - step / 2 by step { found.push(Spot { x, y }) }
  }

  found
}

pub fn try_at(survey: Survey, cargo: Cargo, spot: Spot) -> Trial {
  claim (result.verdict == :too_small) == (result.capacity < cargo.tons)

  (yard, gap, middle) = (survey.plan.yard, survey.plan.gap_centimetres(), cargo.crest.middle())
  crest = layout.moved(cargo.crest, :whole, spot.x - middle.x, spot.y - middle.y, yard)
  lot = Lot(yard, Cargo { ..cargo, crest })
  others = survey.lots.filter(other => other.heap.cargo.id != cargo.id)
  verdict = if lot.heap.no_room > 0 {
    Verdict.too_small
  } else if others.any(other => lot.conflict_with(other, gap) is not none) {
    Verdict.too_close
  } else {
    Verdict.clear
  }

  Trial { spot, crest, capacity: lot.heap.capacity, verdict }
}

pub fn nearest_clear(tried: [Trial], to: Spot) -> Trial? {
  tried.filter(trial => trial.verdict == :clear).min_by(trial => distance_squared(trial.spot, to))
}

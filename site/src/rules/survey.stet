// A plan with all of its heaps grown, and the pairs of them that come too close.
import ./cargo { Cargo }
import ./footprint { Approach, Mark, apart_squared }
import ./geometry { Spot }
import ./lot { Lot, grows_the_same_way, holding }
import ./nearness { is_nearest, needs_warning }
import ./plan { Plan }
import ./schedule { Period }
import ./yard { Yard }

// Two lots that are too close, by their places in the survey's list.
pub data Clash { first: Int, second: Int, approach: Approach }

pub type Survey {
  pub readonly plan: Plan,
  pub readonly lots: List<Frozen<Lot>>,
  pub readonly clashes: List<Clash>,
}
  // Each cargo has its own heap, grown on the quay as it is now.
  claim @lots.size == @plan.cargoes.size
  claim every i, lot in @lots {
    lot.heap.cargo == @plan.cargoes[i] and lot.heap.position.yard == @plan.yard
  }
  // A pair is listed if it needs a warning, and only then.
  claim every second in 0..@lots.size {
    every first in 0..second {
      is_listed(@clashes, first, second)
        == needs_warning(@lots[first], @lots[second], @plan.gap_centimetres())
    }
  }
  claim are_all_real(@clashes, @lots, @plan.gap_centimetres())

spec fn is_listed(clashes: [Clash], first: Int, second: Int) -> Bool {
  any clash in clashes { clash.first == first and clash.second == second }
}

// Each is a pair that needs a warning, with the shortest way between their marks.
spec fn are_all_real(clashes: [Clash], lots: [Frozen<Lot>], gap: Int) -> Bool {
  every clash in clashes {
    0 <= clash.first < clash.second < lots.size
      and needs_warning(lots[clash.first], lots[clash.second], gap)
      and is_nearest(clash.approach, lots[clash.first], lots[clash.second], gap)
  }
}

// Any `known` lot or clash that still fits the plan is used again, which keeps dragging smooth.
pub fn Survey.new(plan: Plan, known: Survey? = none) -> Survey {
  claim result.plan == plan

  lots = plan.cargoes.map(cargo => lot_for(plan.yard, cargo, known?.lots else []))
  Survey { plan, clashes: clashes_among(lots, plan.gap_centimetres(), known), lots }
}

fn lot_for(yard: Yard, cargo: Cargo, known: [Frozen<Lot>]) -> Frozen<Lot> {
  claim result.heap.cargo == cargo and result.heap.position.yard == yard

  for lot in known {
    if lot.heap.cargo == cargo and lot.heap.position.yard == yard { return lot }
  }

  Frozen.of(Lot(yard, cargo))
}

fn conflict_of(
  lots: [Frozen<Lot>],
  first: Int,
  second: Int,
  gap: Int,
  known: Survey?,
) -> Approach? {
  require 0 <= first < second < lots.size, gap > 0
  claim (result is not none) == needs_warning(lots[first], lots[second], gap)
  claim if result is some(way) { is_nearest(way, lots[first], lots[second], gap) }

  if known is some(before)
      and before.plan.gap_centimetres() == gap
      and before.has_at(first, lots[first])
      and before.has_at(second, lots[second]) {
    proof grows_the_same_way(before.lots[first], lots[first])
    proof grows_the_same_way(before.lots[second], lots[second])
    return before.clashes.first_where(it => it.first == first and it.second == second)?.approach
  }

  nearness.conflict(lots[first], lots[second], gap)
}

fn Survey.has_at(self, index: Int, lot: Lot) -> Bool {
  @plan.cargoes.get(index) == lot.heap.cargo and @plan.yard == lot.heap.position.yard
}

fn clashes_among(lots: [Frozen<Lot>], gap: Int, known: Survey?) -> List<Clash> {
  require gap > 0
  claim are_all_real(result, lots, gap)
  claim every second in 0..lots.size {
    every first in 0..second {
      is_listed(result, first, second) == needs_warning(lots[first], lots[second], gap)
    }
  }

  var clashes = List<Clash>()
  for second in 0..lots.size {
    for first in 0..second {
      invariant every j in 0..second {
        every i in 0..j {
          if needs_warning(lots[i], lots[j], gap) { is_listed(clashes, i, j) }
        }
      }

      invariant every i in 0..first {
        if needs_warning(lots[i], lots[second], gap) { is_listed(clashes, i, second) }
      }

      if conflict_of(lots, first, second, gap, known) is some(approach) {
        clashes.push(Clash { first, second, approach })
      }
    }
  }

  clashes
}

// The harm, without the marks: two cargoes never lie on squares that are within the gap, on the
// same day, with no warning. The distance that it gives is no more than theirs.
pub proof fn near_cargoes_get_a_warning(
  survey: Survey,
  first: Int,
  second: Int,
  here: Spot,
  there: Spot,
  day: Int,
) {
  require 0 <= first < second < survey.lots.size
  require survey.lots[first].heap.lies_on(day, here)
  require survey.lots[second].heap.lies_on(day, there)

  spec squared =
    100 * 100 * ((here.x - there.x) * (here.x - there.x) + (here.y - there.y) * (here.y - there.y))

  require squared < survey.plan.gap_centimetres() * survey.plan.gap_centimetres()

  claim any clash in survey.clashes {
    clash.first == first
      and clash.second == second
      and apart_squared(clash.approach.from, clash.approach.to) <= squared
  }

  prove apart_squared(Mark.of(here), Mark.of(there)) == squared
  nearness.near_squares_are_warned_of(
    survey.lots[first],
    survey.lots[second],
    survey.plan.gap_centimetres(),
    here,
    there,
    day,
  )
}

pub data Totals { arriving: Int, heaped: Int, no_room: Int }

pub fn Survey.totals(self) -> Totals {
  claim result.arriving == @plan.cargoes.sum(cargo => Int(cargo.tons))
  claim result.heaped + result.no_room == result.arriving

  Totals {
    arriving: @plan.cargoes.sum(cargo => Int(cargo.tons)),
    heaped: @lots.sum(lot => lot.heap.heaped),
    no_room: @lots.sum(lot => lot.heap.no_room),
  }
}

// The heaps that are on the quay that day, each at the size of its morning stock. Any of the
// `known` ones that's still right is used again.
pub fn Survey.lots_on(self, day: Int, known: [Frozen<Lot>] = []) -> List<Frozen<Lot>> {
  @lots.filter(lot => lot.heap.is_on_quay(day)).map(lot => {
    stock = lot.heap.stock_on(day)
    if stock == lot.heap.heaped { return lot }
    left = lot.heap.cargo.tipped_afresh(stock)
    known.first_where(it => it.heap.cargo == left and it.heap.position.yard == @plan.yard)
      else holding(lot, stock)
  })
}

pub fn Survey.stays(self) -> List<Period> { @lots.map(lot => lot.heap.dates()) }

// The next day on which a heap appears, is smaller or has gone.
pub fn Survey.next_change(self, after: Int) -> Int? {
  @lots.filter_map(lot => lot.heap.next_change(after)).min()
}

pub fn Survey.days_of(self, clash: Clash) -> Period {
  require @clashes.has(clash)
  claim nearness.are_days_too_close(
    result,
    @lots[clash.first],
    @lots[clash.second],
    @plan.gap_centimetres(),
  )

  nearness.days_too_close(@lots[clash.first], @lots[clash.second], @plan.gap_centimetres())
}

// The days on which both of a clash's heaps are there.
pub fn Survey.days_shared(self, clash: Clash) -> Period {
  (ours, theirs) = (@lots[clash.first].heap.dates(), @lots[clash.second].heap.dates())
  Period { first: max(ours.first, theirs.first), last: min(ours.last, theirs.last) }
}

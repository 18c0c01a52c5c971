// What has to leave the quay before each ship can unload.
import ./cargo { Cargo }
import ./footprint { approach }
import ./survey { Lot, Survey }

pub data Arrival { cargo: Cargo, in_the_way: List<Blocker> }

// A heap that's within the gap of where an arriving cargo will lie.
pub data Blocker { cargo: Cargo, tons: Int, timing: Timing }

pub type Timing = in_time(days_spare: Int) | late(days: Int, tons_a_day: Int) | same_day

// The ships in the order that they arrive.
pub fn arrivals(survey: Survey) -> List<Arrival> {
  gap = survey.plan.gap_centimetres()
  lots = survey.lots.sorted_by(lot => lot.heap.cargo.arrives)
  lots.map(lot => Arrival { cargo: lot.heap.cargo, in_the_way: blockers(lot, lots, gap) })
}

fn blockers(arriving: Lot, lots: [Frozen<Lot>], gap: Int) -> List<Blocker> {
  lots.filter(lot => is_in_the_way(lot, arriving, gap)).map(lot => {
    (cargo, tons) = (lot.heap.cargo, lot.heap.heaped)
    Blocker { cargo, tons, timing: timing(cargo, tons, arriving.heap.cargo.arrives) }
  })
}

fn is_in_the_way(lot: Lot, arriving: Lot, gap: Int) -> Bool {
  lot.heap.cargo.id != arriving.heap.cargo.id
    and lot.heap.cargo.arrives <= arriving.heap.cargo.arrives
    and approach(lot.footprint, arriving.footprint, gap) is not none
}

// Whether a heap is gone when a ship needs its ground.
fn timing(cargo: Cargo, tons: Int, needed_on: Int) -> Timing {
  require cargo.arrives <= needed_on
  claim (result is :in_time(_)) == not cargo.is_on_quay(needed_on)

  // Taking a late heap away at the rate that's given would clear it in time.
  claim if result is :late(_, tons_a_day) { tons_a_day * (needed_on - cargo.arrives) >= tons }

  if cargo.arrives == needed_on { return :same_day }
  days_late = cargo.last_day() - (needed_on - 1)
  if days_late <= 0 { return :in_time(-days_late) }
  :late(days_late, tons.ceil_div(needed_on - cargo.arrives))
}

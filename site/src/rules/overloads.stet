// No heap overloads the ground by itself, but heaps that run into each other can.
import ./geometry { Spot }
import ./survey { Lot, Survey }
import ./yard { Yard }

// The worst square under some overlapping heaps, from the first day that they're all there. The
// load and the bearing are in g/m².
pub data Overload { cargo_ids: List<Int>, day: Int, spot: Spot, load: Int, bearing: Int }

fn Overload.excess(self) -> Int { @load - @bearing }

data Stack { cargo_ids: List<Int> = [], load: Int = 0 }

pub fn find(survey: Survey) -> List<Overload> {
  var worst = Map<List<Int>, Overload>()
  crowded = touching_lots(survey)

  // The load only ever rises on a day when a ship arrives.
  for day in Set.of(crowded.map(lot => lot.heap.cargo.arrives).sorted()) {
    for spot, stack in stacks(crowded.filter(lot => lot.heap.cargo.is_on_quay(day))) {
      bearing = survey.plan.yard.bearing(spot)
      if stack.load - bearing > (worst.get(stack.cargo_ids)?.excess() else 0) {
        worst[stack.cargo_ids] = Overload {
          cargo_ids: stack.cargo_ids,
          day,
          spot,
          load: stack.load,
          bearing,
        }
      }
    }
  }

  worst.values()
}

// The load of these lots on each square that they cover, where 1 is all that the ground bears.
pub fn strains(yard: Yard, lots: [Frozen<Lot>]) -> Map<Spot, F64> {
  var found = Map<Spot, F64>()
  for spot, stack in stacks(lots) { found[spot] = F64(stack.load) / F64(yard.bearing(spot)) }
  found
}

fn touching_lots(survey: Survey) -> List<Frozen<Lot>> {
  touching = survey.clashes.filter(clash => clash.approach.is_touching())
  var lots = List<Frozen<Lot>>()
  for i, lot in survey.lots {
    if touching.any(clash => clash.first == i or clash.second == i) { lots.push(lot) }
  }

  lots
}

fn stacks(lots: [Frozen<Lot>]) -> Map<Spot, Stack> {
  var found = Map<Spot, Stack>()
  for lot in lots {
    for column in lot.heap.columns() {
      edit stack = found.get_or_insert(column.spot, Stack {})
      stack.cargo_ids.push(lot.heap.cargo.id)
      stack.load += column.depth * lot.heap.cargo.density
    }
  }

  found
}

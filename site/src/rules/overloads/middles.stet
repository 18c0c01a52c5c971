// Stacks up a day's heaps at the squares' middles.
part of overloads

fn beginning_at_middles(day: Int, lots: [Frozen<Lot>], yard: Yard) -> List<Overload> {
  claim are_real(result, :middle, lots, yard)
  claim reports_every_probe(result, :middle, day, lots, yard)

  all = stacks(lots, day)
  var found = List<Overload>()
  for spot, stack in all {
    invariant are_real(found, :middle, lots, yard)
    invariant every done: Spot {
      _rest.has(done) or reports(found, day, :middle(done), lots, yard)
    }

    prove is_stack_of(some(stack), lots, day, :middle(spot))
    prove every lot in lying_at(lots, day, :middle(spot)) { lot.heap.cargo.arrives <= day }
    if stack.overload(day, :middle(spot), yard) is some(overload) { found.push(overload) }
  }

  found
}

// The day's load on each square that's covered, where 1 is all that the ground bears.
pub fn strains(yard: Yard, lots: [Frozen<Lot>], day: Int) -> Map<Spot, F64> {
  var found = Map<Spot, F64>()
  for spot, stack in stacks(lots, day) { found[spot] = F64(stack.load) / F64(yard.bearing(spot)) }
  found
}

fn stacks(lots: [Frozen<Lot>], day: Int) -> Map<Spot, Stack> {
  claim every spot: Spot { is_stack_of(result.get(spot), lots, day, :middle(spot)) }

  var found = Map<Spot, Stack>()
  for at, lot in lots {
    spec before = found
    if lot.heap.stock_on(day) > 0 { pile_on(edit found, lot.heap.on(day)) }
    prove every spot: Spot {
      is_stack_of(found.get(spot), lots[..at + 1], day, :middle(spot))
    } by {
      one_more_lot(before.get(spot), found.get(spot), lots, at, day, :middle(spot))
    }
  }

  found
}

fn pile_on(edit found: Map<Spot, Stack>, heap: Stockpile) {
  claim every spot: Spot {
    if heap.covers(spot) {
      is_piled(found.get(spot), (old found).get(spot), heap.cargo, heap.load_at(spot))
    } else {
      found.get(spot) == (old found).get(spot)
    }
  }

  columns = heap.columns()
  for at, column in columns {
    invariant every done in columns[..at] {
      is_piled(
        found.get(done.spot),
        (old found).get(done.spot),
        heap.cargo,
        heap.load_at(done.spot),
      )
    }

    invariant every spot: Spot {
      (any done in columns[..at] { done.spot == spot }) or found.get(spot) == (old found).get(spot)
    }

    found.get_or_insert(column.spot, Stack {}).add(heap.cargo, column.depth)
  }
}

// Why sorting the ships loses no heap that's in their way.
part of clearing

proof fn the_order_is_ignored(
  ships: [Arrival],
  sorted: [Frozen<Lot>],
  lots: [Frozen<Lot>],
  gap: Int,
) {
  require is_permutation(sorted, lots), ships.size == sorted.size
  require every i, ship in ships {
    ship.cargo == sorted[i].heap.cargo and are_blockers_of(ship.in_the_way, sorted[i], sorted, gap)
  }

  claim every ship in ships {
    any lot in lots {
      ship.cargo == lot.heap.cargo and are_blockers_of(ship.in_the_way, lot, lots, gap)
    }
  }

  claim every lot in lots {
    any ship in ships {
      ship.cargo == lot.heap.cargo and are_blockers_of(ship.in_the_way, lot, lots, gap)
    }
  }

  prove every i, ship in ships { are_blockers_of(ship.in_the_way, sorted[i], lots, gap) }
}

proof fn the_later_ship_is_held_up(
  ships: [Arrival],
  lots: [Frozen<Lot>],
  earlier: Int,
  later: Int,
  gap: Int,
) {
  require 0 <= earlier < lots.size, 0 <= later < lots.size
  require needs_warning(lots[earlier], lots[later], gap)
    or needs_warning(lots[later], lots[earlier], gap)
  require any ship in ships {
    ship.cargo == lots[later].heap.cargo
      and are_blockers_of(ship.in_the_way, lots[later], lots, gap)
  }

  spec a = lots[earlier].heap.cargo
  spec b = lots[later].heap.cargo
  claim if a.id != b.id and a.arrives <= b.arrives { is_held_up(ships, b, a) }
}

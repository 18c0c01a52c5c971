// A cargo's heap, with the marks that say what ground it covers.
import ./cargo { Cargo }
import ./footprint { Footprint, Mark, marks_with }
import ./stockpile { Stockpile }
import ./yard { Yard }

pub type Lot { pub readonly heap: Stockpile, pub readonly footprint: Footprint }
  // It goes by the tons that are in the heap, and not by how they're collected.
  claim footprint.with_tons(@heap.without_rate(), @heap.heaped) == some(@footprint)
  claim @footprint.marks == marks_with(@heap.without_rate(), @heap.heaped)
  claim @footprint.has_squares_of(@heap)

pub fn Lot.new(yard: Yard, cargo: Cargo) -> Lot {
  claim result.heap.cargo == cargo and result.heap.position.yard == yard

  heap = Stockpile(yard, cargo)
  Lot { footprint: Footprint(heap_to_mark(heap, heap.heaped)), heap }
}

// Marks are always found from this heap. Dropping the rate first doesn't change it, but shows the
// prover that a new rate moves no mark. The rate that a ship is told relies on that.
pub fn heap_to_mark(heap: Stockpile, tons: Int) -> Stockpile {
  require 0 <= tons <= heap.heaped

  heap.without_rate().holding(tons)
}

pub spec fn Lot.marks_with(self, tons: Int) -> [Mark] { marks_with(@heap.without_rate(), tons) }

// The lot as it is when this many tons are left.
pub fn holding(lot: Frozen<Lot>, tons: Int) -> Frozen<Lot> {
  require 0 <= tons <= lot.heap.heaped
  claim result.heap.heaped == tons and result.footprint.marks == lot.marks_with(tons)

  if tons == lot.heap.heaped { return lot }
  heap = heap_to_mark(lot.heap, tons)
  prove identical(heap.without_rate(), heap)
  prove identical(heap.holding(tons), heap)
  outline = Footprint(heap)
  prove footprint.with_tons(heap, tons) == some(outline)
  Frozen.of(Lot { footprint: outline, heap })
}

pub proof fn grows_the_same_way(a: Lot, b: Lot) {
  require a.heap.cargo == b.heap.cargo, a.heap.position.yard == b.heap.position.yard
  claim identical(a, b)

  stockpile.grows_one_way(a.heap, b.heap)
}

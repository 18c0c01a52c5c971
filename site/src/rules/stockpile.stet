// A cargo's heap, grown to its tonnage or until it meets a limit. A method whose name ends in `_on`
// takes a day, and one that ends in `_at` takes a spot.
import ./cargo { Cargo, PlannedDay }
import ./geometry { Spot }
import ./grid { Grid }
import ./height { in_metres }
import ./limits { allows, bears }
import ./position { Position, more_weighs_more }
import ./schedule { Period }
import ./yard { FloorArea, Yard }

part proofs/stockpile

// The cargo on one square, with its depth in millimetres.
pub data Column { spot: Spot, depth: Int, floor_area: FloorArea }

pub type Stockpile {
  pub readonly cargo: Cargo,
  pub readonly position: Frozen<Position>,
  pub readonly capacity: Int,
  pub readonly heaped: Int,
  pub readonly no_room: Int,
  pub readonly peak: Int,
}
  // It lies where this cargo's own crest and slope put it.
  claim identical(@position.value, Position(@position.yard, @cargo))
  claim @position.density == @cargo.density and @capacity == @position.capacity()
  // Every ton is in the heap or has no room, and none is turned away while there's room for it.
  claim @heaped + @no_room == @cargo.tons
  claim 0 <= @heaped <= @capacity and @no_room >= 0
  claim @no_room == 0 or @heaped == @capacity
  // The heap really does hold those tons, and wouldn't if it were a millimetre lower.
  claim 0 <= @peak <= @position.highest_peak
  claim @position.weighs(@peak, @heaped)
  claim @peak == 0 or not @position.weighs(@peak - 1, @heaped)
  // It keeps every limit at that height, as it would when it's full.
  claim @position.is_safe_at(@peak)

pub fn Stockpile.new(yard: Yard, cargo: Cargo) -> Stockpile {
  claim result.cargo == cargo and result.position.yard == yard

  position = Frozen.of(Position(yard, cargo))
  capacity = position.capacity()
  heaped = min(cargo.tons, capacity)
  peak = position.peak_for(heaped)
  Stockpile { cargo, position, capacity, heaped, no_room: cargo.tons - heaped, peak }
}

// The same heap, had its ship brought just what's in it, with no lorries to take that away.
pub fn Stockpile.without_rate(self) -> Stockpile {
  Stockpile { ..self, cargo: @cargo.tipped_afresh(@heaped), no_room: 0 }
}

// The heap that this many of its tons would make, if they were tipped at the same crest.
pub fn Stockpile.holding(self, tons: Int) -> Stockpile {
  require 0 <= tons <= @heaped
  claim result.cargo == @cargo.tipped_afresh(tons) and identical(result.position, @position)
  claim result.heaped == tons and result.peak == @peak_with(tons)

  peak = if tons == @heaped { @peak } else { @position.peak_for(tons) }
  heap = Stockpile { ..self, cargo: @cargo.tipped_afresh(tons), heaped: tons, no_room: 0, peak }
  proof is_the_least_peak(self, heap)
  heap
}

// The tons that are there in the morning, which count for all of that day.
pub fn Stockpile.stock_on(self, day: Int) -> Int {
  claim 0 <= result <= @heaped
  claim if day == @cargo.arrives or (@cargo.rate == 0 and @cargo.is_within_stay(day)) {
    result == @heaped
  }

  if @cargo.is_within_stay(day) { @left_by_lorries(day) } else { 0 }
}

fn Stockpile.left_by_lorries(self, day: PlannedDay) -> Int {
  max(0, @heaped - @cargo.tons_a_day() * @cargo.collection_days_before(day))
}

// The tons that have gone by the morning of this day.
pub fn Stockpile.collected_before(self, day: Int) -> Int {
  claim if day <= @cargo.arrives { result == 0 }
  claim if day >= @cargo.arrives { @stock_on(day) + result + @no_room == @cargo.tons }

  if day < @cargo.arrives { 0 } else { @heaped - @stock_on(day) }
}

// Each collection day takes what its lorries carry or what's left, the last day takes all, and no
// other takes any.
pub proof fn each_day_takes_its_share(heap: Stockpile, day: PlannedDay, next: PlannedDay) {
  require day >= heap.cargo.arrives, next == day + 1

  spec stock = heap.stock_on(day)
  claim heap.collected_before(next) - heap.collected_before(day)
    == if day == heap.cargo.last_day() {
      stock
    } else if heap.cargo.is_collected_on(day) {
      min(heap.cargo.tons_a_day(), stock)
    } else {
      0
    }

  cargo.each_collection_day_counts(heap.cargo, day, next)
}

// The harm: while a heap is still there the next morning, no lorry has left it part full, and no
// more has gone than the customer takes.
pub proof fn lorries_leave_full(heap: Stockpile, day: PlannedDay, next: PlannedDay) {
  require heap.cargo.lorry_load > 0, next == day + 1, day < heap.dates().last

  spec taken = heap.collected_before(next) - heap.collected_before(day)
  claim taken % heap.cargo.lorry_load == 0 and 0 <= taken <= heap.cargo.rate

  if day >= heap.cargo.arrives { each_day_takes_its_share(heap, day, next) }
}

pub proof fn stock_never_rises(heap: Stockpile, day: Int, later: Int) {
  require heap.cargo.arrives <= day <= later
  claim heap.stock_on(later) <= heap.stock_on(day)
}

// The first morning on which there are no more than this many tons.
pub fn Stockpile.first_morning_with(self, most: Int) -> Int {
  require 0 <= most < @heaped
  claim @cargo.arrives < result <= @cargo.last_day() + 1
  claim every day: Int {
    if day >= @cargo.arrives { (@stock_on(day) <= most) == (day >= result) }
  }

  var early: Int = @cargo.arrives, late = @cargo.last_day() + 1
  while late - early > 1 {
    invariant @cargo.arrives <= early < late <= @cargo.last_day() + 1
    invariant @stock_on(late) <= most < @stock_on(early)

    middle = (early + late) / 2
    if @stock_on(middle) <= most { late = middle } else { early = middle }
  }

  late
}

// A heap that's been emptied has gone, but one that starts empty keeps its dates.
pub fn Stockpile.is_on_quay(self, day: Int) -> Bool {
  if @heaped == 0 { @cargo.is_within_stay(day) } else { @stock_on(day) > 0 }
}

pub fn Stockpile.dates(self) -> Period {
  claim every day: Int { (result.first <= day <= result.last) == @is_on_quay(day) }

  last = if @heaped == 0 { @cargo.last_day() } else { @first_morning_with(0) - 1 }
  Period { first: @cargo.arrives, last }
}

pub fn Stockpile.next_change(self, after: Int) -> Int? {
  if after < @cargo.arrives { return @cargo.arrives }
  if not @is_on_quay(after) { return none }
  if @heaped == 0 { @cargo.last_day() + 1 } else { @first_morning_with(@stock_on(after) - 1) }
}

// All that goes on its last day, if there's a rate that won't have emptied it by then.
pub fn Stockpile.last_load(self) -> Int? {
  spec last = @cargo.last_day()
  claim (result is none)
    == (@cargo.rate == 0
      or @stock_on(last) == 0
      or (@cargo.is_collected_on(last) and @stock_on(last) <= @cargo.tons_a_day()))
  claim if result is some(tons) { tons == @stock_on(last) }

  if @cargo.rate == 0 or @left_by_lorries(@cargo.last_day() + 1) == 0 { return none }
  @stock_on(@cargo.last_day())
}

pub spec fn Stockpile.covers(self, spot: Spot) -> Bool {
  any square in @position.squares { square.spot == spot and square.drop < @peak }
}

// In g/m².
pub spec fn Stockpile.load_at(self, spot: Spot) -> Int {
  claim result >= 0 and bears(@position.yard, spot, result)

  square = @position.squares.first_where(square => square.spot == spot) else return 0
  max(0, @peak - square.drop) * @cargo.density
}

pub spec fn Stockpile.peak_with(self, tons: Int) -> Int {
  claim 0 <= result <= @peak

  @position.least_peak(tons, @peak)
}

pub spec fn Stockpile.peak_on(self, day: Int) -> Int { @peak_with(@stock_on(day)) }

pub spec fn Stockpile.lies_on(self, day: Int, spot: Spot) -> Bool {
  claim if result { @stock_on(day) > 0 }

  any square in @position.squares { square.spot == spot and square.drop < @peak_on(day) }
}

pub spec fn Stockpile.load_on(self, day: Int, spot: Spot) -> Int {
  claim 0 <= result <= @load_at(spot)

  square = @position.squares.first_where(square => square.spot == spot) else return 0
  max(0, @peak_on(day) - square.drop) * @cargo.density
}

// The heap that the morning's stock makes.
pub fn Stockpile.on(self, day: Int) -> Stockpile {
  claim result.peak == @peak_on(day) and identical(result.position, @position)
  claim result.cargo == @cargo.tipped_afresh(@stock_on(day))

  @holding(@stock_on(day))
}

// The squares that the heap covers.
pub fn Stockpile.columns(self) -> List<Column> {
  claim every column in result {
    column.depth > 0
      and @position.squares.any(
        square => square.spot == column.spot and square.drop == @peak - column.depth
      )
  }

  claim every square in @position.squares {
    if square.drop < @peak {
      result.has(Column {
        spot: square.spot,
        depth: @peak - square.drop,
        floor_area: square.floor_area,
      })
    }
  }

  claim every column in result { column.depth * @cargo.density == @load_at(column.spot) }

  // However many tons were asked for, none goes over a wall, off the quay or through the ground.
  claim every column in result {
    allows(@position.yard, column.spot, column.depth, @cargo.density)
  }

  claim result.all_distinct(column => column.spot)

  // They're all of it, so what's loaded on the ground is what's said to be in the heap.
  claim result.sum(column => column.depth * column.floor_area) * @cargo.density
    >= 100 * 1000 * 1000 * @heaped

  covered = @position.squares.filter(square => square.drop < @peak)
  prove covered.sum(square => (@peak - square.drop) * square.floor_area)
    == @position.squares.sum(square => max(0, @peak - square.drop) * square.floor_area)
  covered.map(square => Column {
    spot: square.spot,
    depth: @peak - square.drop,
    floor_area: square.floor_area,
  })
}

// How many metres high its peak is.
pub fn Stockpile.height(self) -> F64 { in_metres(@peak) }

// How many metres the cargo runs from its crest to its toe.
pub fn Stockpile.reach(self) -> F64 { F64(@peak) / @cargo.gradient() }

// The load under the heap's crest, in g/m².
pub fn Stockpile.greatest_load(self) -> Int { @peak * @cargo.density }

// The heap's depth on each square round it. Past the toe that's negative, and it's none where cargo
// can't go, as inside a wall.
pub fn Stockpile.surface(self) -> Grid<Int?> {
  claim every square in @position.squares {
    result.has(square.spot.x, square.spot.y)
      and result.cell(square.spot.x, square.spot.y) == some(@peak - square.drop)
  }

  claim every x: Int {
    every y: Int {
      if result.has(x, y) and result.cell(x, y) is not none {
        any square in @position.squares { square.spot.x == x and square.spot.y == y }
      }
    }
  }

  var area = @cargo.crest.bounds()
  for square in @position.squares { area = area.stretched_to(square.spot) }
  var surface = Grid<Int?>.filled(area.widened(1), none)
  for square in @position.squares {
    surface.set(square.spot.x, square.spot.y, @peak - square.drop)
  }

  surface
}

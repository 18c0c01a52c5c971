// The quay, what stands on it, and how deep cargo may lie on each of its squares.
//
// Depths are whole millimetres. On a square metre, a millimetre is a litre, so a depth times a
// density in kg/m³ is a load in g/m², with no rounding.
import json { Json }
import ./exposure { walls_at }
import ./geometry { Point, Rectangle, Span, Spot, longest_side }
import ./height { Height, millimetres }
import ./limits { allows, bears, is_by_wall, is_limited_by }
import ./wall { Wall, half_thickness }

pub const centigrams_per_ton = 100_000_000

pub type Length = Int where 40 <= it <= longest_side, "Enter from 40 to 400 m."
pub type Width = Int where 30 <= it <= 200, "Enter from 30 to 200 m."
pub type Apron = Int where 0 <= it <= 25, "Enter from 0 to 25 m."
pub type LoadLimit = Decimal(1) where 0.0 <= it <= 200.0, "Enter from 0 to 200 t/m²."
pub type Density = Int where 100 <= it <= 8000, "Enter from 100 to 8,000 kg/m³."

// The area that a square stands for, in hundredths of a square metre.
pub type FloorArea = Int where 0 <= it <= 400

pub fn grams(limit: LoadLimit) -> Int { limit.units * 100_000 }

// A rectangle of weaker ground, such as a suspended deck or a culvert.
pub data Patch { key id: Int, diagonal: Span, limit: LoadLimit }
pub Patch is Json

pub fn Patch.has(self, spot: Spot) -> Bool { @diagonal.bounds().has(spot) }

pub fn Patch.rectangle(self) -> Rectangle { @diagonal.bounds().rectangle() }

pub data Yard {
  length: Length = 200,
  width: Width = 70,
  // The strip along the water that's kept clear for the cranes.
  apron: Apron = 8,
  load_limit: LoadLimit = 20.0,
  // The highest that cargo can be dropped from.
  stacker_height: Height = 14.0,
  walls: List<Wall> = [],
  patches: List<Patch> = [],
}

pub Yard is Json

// Whether cargo may lie here. It has to come down to nothing at the apron and the quay's edges.
pub fn Yard.is_for_storage(self, spot: Spot) -> Bool {
  0 < spot.x < @length and @apron < spot.y < @width
}

// The area that an open square stands for. A slanting wall takes whole squares, so the last
// square of a row before it has from a half to one and a half metres, up to the wall's face.
pub fn Yard.floor_area(self, spot: Spot) -> FloorArea {
  claim if @walls.is_empty() { result == 100 }

  // The metres from its middle to the nearest face to its left and right, and above and below it.
  var to_faces = [1.0; 4]
  for wall in walls_at(@walls, spot) {
    (line, middle, core) = (wall.line, Point.of(spot), wall.line.nearest_to(Point.of(spot)))
    if core == Point.of(line.from) or core == Point.of(line.to) { continue }
    (along, across) = ((line.to.x - line.from.x).abs(), (line.to.y - line.from.y).abs())
    side = if across >= along {
      if core.x < middle.x { 0 } else { 1 }
    } else {
      if core.y < middle.y { 2 } else { 3 }
    }

    metres = (core.distance_to(middle) - half_thickness) * line.length() / F64(max(along, across))
    to_faces[side] = min(to_faces[side], metres)
  }

  // A face that's a metre off leaves room for another square, which has half of the way.
  sides = to_faces.map(metres => if metres < 1.0 { metres } else { 0.5 })
  (100.0 * (sides[0] + sides[1]) * (sides[2] + sides[3])).round().to_int_clamped(0, 400)
}

// The most that the ground bears here, in g/m². Where patches overlap, the weakest counts.
pub fn Yard.bearing(self, spot: Spot) -> Int {
  claim result >= 0
  claim every load: Int { bears(self, spot, load) == (load <= result) }

  var least = grams(@load_limit)
  for patch in @patches {
    if patch.has(spot) { least = min(least, grams(patch.limit)) }
  }

  least
}

// What stops cargo from lying any deeper. The ground's bearing is in g/m².
pub type Limit = edge | apron | stacker | ground(bearing: Int) | wall(id: Int, height: Height)

// A strip along one side of the storage ground, where no cargo may lie.
pub data Margin { rectangle: Rectangle, limit: Limit }

pub fn Yard.margins(self) -> List<Margin> {
  (length, width) = (F64(@length), F64(@width))
  all = Rectangle { left: -1.0, top: -1.0, right: length + 1.0, bottom: width + 1.0 }
  by_the_water = if @apron > 0 { Limit.apron } else { :edge }
  [
    Margin { rectangle: Rectangle { ..all, bottom: F64(@apron) }, limit: by_the_water },
    Margin { rectangle: Rectangle { ..all, top: width }, limit: :edge },
    Margin { rectangle: Rectangle { ..all, right: 0.0 }, limit: :edge },
    Margin { rectangle: Rectangle { ..all, left: length }, limit: :edge },
  ]
}

pub data Ceiling { depth: Int, limit: Limit }

pub fn ceiling_beside(wall: Wall) -> Ceiling {
  Ceiling { depth: millimetres(wall.height), limit: :wall(wall.id, wall.height) }
}

// The deepest that cargo may lie on open ground that bears this many g/m².
pub fn Yard.ceiling_over(self, bearing: Int, density: Density) -> Ceiling {
  if bearing / density < millimetres(@stacker_height) {
    Ceiling { depth: bearing / density, limit: :ground(bearing) }
  } else {
    Ceiling { depth: millimetres(@stacker_height), limit: :stacker }
  }
}

// The deepest that cargo of this density may lie on a square, and why.
pub fn Yard.ceiling(self, spot: Spot, density: Density) -> Ceiling {
  claim 0 <= result.depth <= millimetres(@stacker_height)
  claim every depth: Int {
    allows(self, spot, depth, density) == (depth <= result.depth)
  }

  if not @is_for_storage(spot) {
    return Ceiling { depth: 0, limit: if 0 < spot.y <= @apron { :apron } else { :edge } }
  }

  (open, walls) = (@ceiling_over(@bearing(spot), density), walls_at(@walls, spot))
  proof the_right_walls_limit(self, spot, walls)
  prove every wall in walls { @walls.has(wall) and is_limited_by(self, spot, wall) }
  lowest = walls.min_by(wall => millimetres(wall.height)) else return open
  if millimetres(lowest.height) < open.depth { ceiling_beside(lowest) } else { open }
}

// The walls that are found for a square are just those that limit it.
proof fn the_right_walls_limit(yard: Yard, spot: Spot, found: [Wall]) {
  require found == walls_at(yard.walls, spot)
  claim every wall: Wall {
    found.has(wall) == (yard.walls.has(wall) and is_limited_by(yard, spot, wall))
  }

  beside = yard.walls.filter(wall => wall.is_beside(spot))
  prove every wall in yard.walls { beside.has(wall) == is_by_wall(spot, wall) }
  prove every wall in found { beside.has(wall) }
  if beside.size < 2 { return }
  in_sight = exposure.walls_in_sight(yard.walls, spot)
  bare = beside.filter(wall => in_sight.has(wall))
  prove every wall in yard.walls {
    bare.has(wall) == (is_by_wall(spot, wall) and in_sight.has(wall))
  }

  if bare.is_empty() { return }
  prove yard.walls.has(bare[0]) and is_by_wall(spot, bare[0]) and in_sight.has(bare[0])
}

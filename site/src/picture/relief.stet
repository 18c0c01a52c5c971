// Paints the heaps and the walls, lit by a sun that's low on the left.
import ../rules/barrier { Barrier, is_clear }
import ../rules/cargo { Material }
import ../rules/geometry { Point, Segment, Spot }
import ../rules/grid { Grid }
import ../rules/height { Height, in_metres, millimetres }
import ../rules/stockpile { Stockpile }
import ../rules/wall { Wall, half_thickness }
import ./frame { Color, Frame, for_each_pixel }

// The grain is how much the light varies from one lump to the next.
data Look { color: Color, grain: F64 }

table look_of(material: Material) -> Look {
  :salt       => Look { color: Color(232.0, 236.0, 243.0), grain: 0.05 }
  :gravel     => Look { color: Color(184.0, 172.0, 150.0), grain: 0.26 }
  :ore        => Look { color: Color(165.0, 82.0, 54.0), grain: 0.2 }
  :coal       => Look { color: Color(62.0, 63.0, 70.0), grain: 0.4 }
  :sand       => Look { color: Color(222.0, 186.0, 122.0), grain: 0.07 }
  :sulphur    => Look { color: Color(236.0, 214.0, 70.0), grain: 0.08 }
  :wood_chips => Look { color: Color(198.0, 142.0, 80.0), grain: 0.32 }
}

// These are the colors of the legend in views/legend.css.
fn strain_color(strain: F64) -> Color {
  if strain > 1.0 { return Color(214.0, 30.0, 70.0) }
  if strain > 0.75 { return Color(244.0, 150.0, 62.0) }
  if strain > 0.5 { return Color(246.0, 218.0, 112.0) }
  if strain > 0.25 { Color(160.0, 212.0, 168.0) } else { Color(124.0, 184.0, 206.0) }
}

// The heap over the middle of a square. Its height is in metres, and is negative past the toe.
data Vertex { height: F64, light: F64, strain: F64 }

// The four vertices round a square metre, between which the surface is blended.
data Tile { top_left: Vertex, top_right: Vertex, bottom_left: Vertex, bottom_right: Vertex }

// `sunk` lowers the heap by that many millimetres, which is how it looks when it's partly tipped.
// With `strains`, it's colored by the load on the ground, and not as its material.
pub fn paint_heap(edit frame: Frame, heap: Stockpile, sunk: Int, strains: Map<Spot, F64>? = none) {
  (camera, look) = (frame.camera, look_of(heap.cargo.material))
  vertices = lit(heap.surface(), sunk, strains else Map())
  barriers = barrier.of_walls(heap.position.yard.walls)

  // Each stick has to reach down to the top of the next, or there would be holes in the slope.
  reach = heap.cargo.steepness() * 1.6 / (frame.scale * camera.angle.squash)
  for y in vertices.area.top..vertices.area.bottom {
    for x in vertices.area.left..vertices.area.right {
      whole = tile_at(x, y, (column, row) => vertices.at(column, row)) else continue
      corner = Point { x: F64(x), y: F64(y) }
      near = barriers.filter(it => it.line.nearest_to(corner).distance_to(corner) <= 2.0)
      for_each_pixel(camera, corner, point => {
        tile = if near.is_empty() {
          whole
        } else {
          tile_seen_from(point, x, y, vertices, near) else return
        }

        here = tile.blend(point.x - corner.x, point.y - corner.y)
        if here.height <= 0.0 { return }
        foot = max(0.0, here.height - reach)
        if strains is none {
          light = here.light * (1.0 + look.grain * speckle(point)) * contour(here.height)
          frame.stick(point, here.height, foot, look.color, light)
        } else {
          frame.stick(point, here.height, foot, strain_color(here.strain), 0.62 + 0.36 * here.light)
        }
      })
    }
  }
}

fn lit(surface: Grid<Int?>, sunk: Int, strains: Map<Spot, F64>) -> Grid<Vertex?> {
  var vertices = Grid<Vertex?>.filled(surface.area, none)
  for y in surface.area.top..=surface.area.bottom {
    for x in surface.area.left..=surface.area.right {
      depth = surface.at(x, y) else continue
      rightward = rise(surface.at(x - 1, y), depth, surface.at(x + 1, y))
      downward = rise(surface.at(x, y - 1), depth, surface.at(x, y + 1))
      (height, strain) = (in_metres(depth - sunk), strains.get(Spot { x, y }) else 0.0)
      vertices.set(x, y, Vertex { height, light: sunlight(rightward, downward), strain })
    }
  }

  vertices
}

// How brightly a surface is lit, given how steeply it rises each way.
fn sunlight(rightward: F64, downward: F64) -> F64 {
  stretch = (1.0 + rightward * rightward + downward * downward).sqrt()
  facing_sun = (0.62 + 0.76 * rightward - 0.18 * downward) / stretch
  0.56 + 0.56 * max(facing_sun, -0.1)
}

// The slope at a square, from whichever of its two neighbors aren't walls.
fn rise(before: Int?, here: Int, after: Int?) -> F64 {
  run = if before is none or after is none { 1.0 } else { 2.0 }
  in_metres((after else here) - (before else here)) / run
}

// A slanting wall can cut a tile in two, and each part has only the vertices on its own side.
fn tile_seen_from(
  point: Point,
  x: Int,
  y: Int,
  vertices: Grid<Vertex?>,
  barriers: [Barrier],
) -> Tile? {
  tile_at(x, y, (column, row) => {
    vertex = try vertices.at(column, row)
    if is_clear(barriers, point, Point { x: F64(column), y: F64(row) }) { vertex } else { none }
  })
}

// A corner that has no vertex copies the nearest that has, so the heap runs up to a wall.
fn tile_at(x: Int, y: Int, vertex_at: fn(Int, Int) -> Vertex?) -> Tile? {
  (a, b) = (vertex_at(x, y), vertex_at(x + 1, y))
  (c, d) = (vertex_at(x, y + 1), vertex_at(x + 1, y + 1))
  tile = Tile {
    top_left: try (a else b else c else d),
    top_right: try (b else a else d else c),
    bottom_left: try (c else d else a else b),
    bottom_right: try (d else c else b else a),
  }

  highest = max(
    max(tile.top_left.height, tile.top_right.height),
    max(tile.bottom_left.height, tile.bottom_right.height),
  )
  if highest > 0.0 { tile } else { none }
}

fn Tile.blend(self, across: F64, down: F64) -> Vertex {
  @top_left.toward(@top_right, across).toward(@bottom_left.toward(@bottom_right, across), down)
}

fn Vertex.toward(self, other: Vertex, share: F64) -> Vertex {
  Vertex {
    height: @height + (other.height - @height) * share,
    light: @light + (other.light - @light) * share,
    strain: @strain + (other.strain - @strain) * share,
  }
}

// A number from -0.5 to 0.5 that looks random, and is always the same for a point.
fn speckle(point: Point) -> F64 {
  (u, v) = (fraction(point.x * 12.9898), fraction(point.y * 78.233))
  fraction((u + 3.1) * (v + 7.7) * (u + v + 1.3) * 437.585) - 0.5
}

fn fraction(number: F64) -> F64 { number - number.floor() }

// A faint line at every two metres of height helps the eye to read the shape.
fn contour(height: F64) -> F64 {
  if fraction(height / 2.0) < 0.06 { 0.92 } else { 1.0 }
}

const concrete = Color(226.0, 221.0, 208.0)
const block_length = 2.0

// Cargo is painted right up to a wall's face. The wall's paint overlaps that by 5 cm, so that
// rounding can't leave a bare pixel between them.
const painted_half_thickness = half_thickness + 0.05

pub fn paint_walls(edit frame: Frame, walls: [Wall]) {
  // The joints go first, so that they show only where no wall is.
  for joint in barrier.joints(walls) { paint_wall(edit frame, joint.line, joint.height()) }
  for wall in walls { paint_wall(edit frame, Segment.of(wall.line), wall.height) }
}

fn paint_wall(edit frame: Frame, line: Segment, top: Height) {
  (camera, area) = (frame.camera, line.bounds().widened(1))
  height = in_metres(millimetres(top))
  for y in area.top..area.bottom {
    for x in area.left..area.right {
      corner = Point { x: F64(x), y: F64(y) }
      if line.distance_to(corner) > 2.0 { continue }
      for_each_pixel(camera, corner, point => {
        core = line.nearest_to(point)
        outward = core.distance_to(point)
        if outward > painted_half_thickness { return }
        is_seam = fraction(core.distance_to(line.from) / block_length) > 0.9
        shade = if is_seam { 0.86 } else { 1.0 }
        sunward = (core.x - point.x) / max(outward, 0.01)
        frame.stick(point, height, 0.0, concrete, shade * (0.76 + 0.2 * sunward))
        frame.stick(point, height, height, concrete, shade * 1.05)
      })
    }
  }
}

// Moves the picture's labels apart, so that each can be read. Lengths are in thousandths of the
// picture's width, as they are inside `Camera.pin`.
import ../rules/geometry { Point, Rectangle }
import ./camera { Camera, label_units_across }

// Something that's pinned to a point of the picture. Its box is measured from there.
pub data Pinned { pin: Point, box: Rectangle }

pub fn Pinned.new(camera: Camera, point: Point, height: F64, box: Rectangle) -> Pinned {
  (at, unit) = (camera.project(point, height), camera.width / label_units_across)
  Pinned { pin: Point { x: (at.x - camera.left) / unit, y: (at.y - camera.top) / unit }, box }
}

// A small screen enlarges each one round its pin, by `scale`.
fn Pinned.covers(self, shift: Point, scale: F64) -> Rectangle {
  Rectangle {
    left: @pin.x + (@box.left + shift.x) * scale,
    top: @pin.y + (@box.top + shift.y) * scale,
    right: @pin.x + (@box.right + shift.x) * scale,
    bottom: @pin.y + (@box.bottom + shift.y) * scale,
  }
}

fn overlap(a: Rectangle, b: Rectangle) -> Bool {
  a.left < b.right and b.left < a.right and a.top < b.bottom and b.top < a.bottom
}

const unmoved = Point { x: 0.0, y: 0.0 }

// The ways to move a label, with the least first. Up is best, since the heaps are below.
const moves: List<Point> = List
  .filled_by(13 * 49, i => {
    Point { x: F64(i / 49 - 6) * 68.0, y: F64(i % 49 - 24) * 11.0 }
  })
  .sorted_by(move => (move.x.abs() + max(-move.y, 3.0 * move.y)).ordered_bits())

// How far to move each label, to be inside the picture and clear of the knobs and the labels before
// it. One that finds no such place stays where it is.
pub fn shifts(labels: [Pinned], knobs: [Pinned], camera: Camera, scale: F64) -> List<Point> {
  bottom = label_units_across * camera.height / camera.width
  var taken = knobs.map(knob => knob.covers(unmoved, scale)), found = List<Point>()
  for label in labels {
    free = moves.first_where(move => {
      area = label.covers(within_sides(label, move, scale), scale)
      area.top >= 0.0 and area.bottom <= bottom and not taken.any(other => overlap(area, other))
    })

    shift = within_sides(label, free else unmoved, scale)
    taken.push(label.covers(shift, scale))
    found.push(shift)
  }

  found
}

fn within_sides(label: Pinned, move: Point, scale: F64) -> Point {
  area = label.covers(move, scale)
  Point {
    ..move,
    x: move.x + (max(0.0, -area.left) - max(0.0, area.right - label_units_across)) / scale,
  }
}

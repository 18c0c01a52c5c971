// Where things on the quay appear in the picture, whose units are metres along the berth.
import ../rules/geometry { Point }
import ../rules/yard { Yard }

const water_shown = 30.0
const land_shown = 9.0
const side_margin = 5.0

// A short quay gets wider margins, so that the picture is never too tall for the screen.
const least_aspect = 1.8

// Labels are measured in thousandths of the picture's width.
pub const label_units_across = 1000.0

// A metre back from the water goes `squash` down the picture and `shear` to the left, and a metre
// of height goes `lift` up it.
pub data Angle { squash: F64, shear: F64, lift: F64 }

pub const overhead = Angle { squash: 1.0, shear: 0.0, lift: 0.0 }
pub const tilted = Angle { squash: 0.74, shear: 0.2, lift: 0.8 }

pub data Camera { angle: Angle, left: F64, top: F64, width: F64, height: F64 }

pub fn Camera.new(yard: Yard, angle: Angle) -> Camera {
  lean = F64(yard.width) * angle.shear
  height = (water_shown + F64(yard.width) + land_shown) * angle.squash
  width = max(F64(yard.length) + lean + 2.0 * side_margin, height * least_aspect)
  left = (F64(yard.length) - lean - width) / 2.0
  Camera { angle, left, top: -water_shown * angle.squash, width, height }
}

pub fn Camera.view_box(self) -> Text { "{@left} {@top} {@width} {@height}" }

pub fn Camera.project(self, point: Point, height: F64 = 0.0) -> Point {
  Point { x: point.x - point.y * @angle.shear, y: point.y * @angle.squash - height * @angle.lift }
}

// The point on the ground that's seen at these fractions of the picture's width and height.
pub fn Camera.ground_at(self, across: F64, down: F64) -> Point {
  y = (@top + down * @height) / @angle.squash
  Point { x: @left + across * @width + y * @angle.shear, y }
}

// The SVG transform that lays a drawing flat, at this height above the quay.
pub fn Camera.level(self, height: F64 = 0.0) -> Text {
  "matrix(1 0 {-@angle.shear} {@angle.squash} 0 {-height * @angle.lift})"
}

// The SVG transform that stands a label at a point, at the same size however large the quay is.
pub fn Camera.pin(self, point: Point, height: F64 = 0.0) -> Text {
  at = @project(point, height)
  "translate({at.x} {at.y}) scale({@width / label_units_across})"
}

// The pixels of the picture. Where two things are painted on one, the higher is nearer the eye.
import ../rules/geometry { Point }
import ./camera { Camera }

pub const pixels_across = 1500

pub fn pixels_down(camera: Camera) -> Int {
  (F64(pixels_across) * camera.height / camera.width).round().to_int_clamped()
}

pub data Color { red: F64, green: F64, blue: F64 }

pub fn Color.new(red: F64, green: F64, blue: F64) -> Color { Color { red, green, blue } }

pub type Frame {
  pub readonly camera: Camera,
  // How many pixels there are to a metre.
  pub readonly scale: F64,
  pub readonly rows: Int,
  pub readonly rgba: List<u8>,
  // How many metres above the ground each pixel's paint is.
  pub readonly heights: List<F32>,
}

pub fn Frame.new(camera: Camera) -> Frame {
  rows = pixels_down(camera)
  Frame {
    camera,
    scale: F64(pixels_across) / camera.width,
    rows,
    rgba: List.filled(pixels_across * rows * 4, u8(0)),
    heights: List.filled(pixels_across * rows, F32(0)),
  }
}

// Calls `visit` with the point on the ground at the middle of each pixel in a square metre.
pub fn for_each_pixel(camera: Camera, corner: Point, visit: fn(Point)) {
  scale = F64(pixels_across) / camera.width
  (squash, shear) = (camera.angle.squash, camera.angle.shear)
  top = (corner.y * squash - camera.top) * scale
  bottom = ((corner.y + 1.0) * squash - camera.top) * scale
  for row in first_pixel(top)..first_pixel(bottom) {
    y = ((F64(row) + 0.5) / scale + camera.top) / squash
    origin = camera.left + y * shear
    for column in first_pixel((corner.x - origin) * scale)..first_pixel(
      (corner.x + 1.0 - origin) * scale
    ) {
      visit(Point { x: (F64(column) + 0.5) / scale + origin, y })
    }
  }
}

fn first_pixel(edge: F64) -> Int { (edge - 0.5).ceil().to_int_clamped() }

// Paints an upright stick over a point on the ground, from one height down to another.
pub fn Frame.stick(edit self, ground: Point, top: F64, bottom: F64, color: Color, light: F64) {
  base = @camera.project(ground)
  column = ((base.x - @camera.left) * @scale).to_int_clamped()
  if not (0 <= column < pixels_across) { return }
  (base_row, rise) = ((base.y - @camera.top) * @scale, @camera.angle.lift * @scale)
  first = (base_row - top * rise).to_int_clamped(0, @rows)
  last = (base_row - bottom * rise).to_int_clamped(-1, @rows - 1)
  for row in first..=last {
    height = if row == first { top } else { max(bottom, top - F64(row - first) / rise) }
    pixel = row * pixels_across + column
    if F32(height) < @heights[pixel] { continue }
    @heights[pixel] = F32(height)
    @rgba[pixel * 4] = channel(color.red * light)
    @rgba[pixel * 4 + 1] = channel(color.green * light)
    @rgba[pixel * 4 + 2] = channel(color.blue * light)
    @rgba[pixel * 4 + 3] = 255
  }
}

fn channel(amount: F64) -> u8 { u8(amount.to_int_clamped(0, 255)) }

// The outlines of things in the picture, as SVG paths.
import ../rules/footprint { Mark }
import ../rules/geometry { Point, Span }
import ../rules/lot { Lot }
import ./camera { Camera }

pub fn point_of(mark: Mark) -> Point { Point { x: F64(mark.x) / 100.0, y: F64(mark.y) / 100.0 } }

pub fn line(points: [Point]) -> Text {
  "M{points.map(point => "{point.x.to_fixed(2)} {point.y.to_fixed(2)}").join("L")}"
}

fn polygon(points: [Point]) -> Text { "{line(points)}Z" }

// With round caps, this is a dot at each mark.
pub fn dots(marks: [Mark]) -> Text {
  marks.map(point_of).map(point => "M{point.x} {point.y}h0").join("")
}

pub fn heap(camera: Camera, lot: Lot) -> Text {
  crest = ends(camera, lot.heap.cargo.crest, lot.heap.height())
  polygon(convex_hull(crest + lot.footprint.toe.map(mark => camera.project(point_of(mark)))))
}

pub fn wall(camera: Camera, span: Span, height: F64) -> Text {
  polygon(ends(camera, span, 0.0) + ends(camera, span, height).reversed())
}

pub fn patch(camera: Camera, diagonal: Span) -> Text {
  (a, b) = (Point.of(diagonal.from), Point.of(diagonal.to))
  corners = [a, Point { x: b.x, y: a.y }, b, Point { x: a.x, y: b.y }]
  polygon(corners.map(corner => camera.project(corner)))
}

// A cone's two ends are in one place, so their knobs stand this far to either side of it.
pub fn knob_aside(span: Span) -> Int {
  if span.length() < 3.0 { 16 } else { 0 }
}

fn ends(camera: Camera, span: Span, height: F64) -> List<Point> {
  [span.from, span.to].map(spot => camera.project(Point.of(spot), height))
}

// This is Andrew's monotone chain.
fn convex_hull(points: [Point]) -> List<Point> {
  in_order = points.sorted_by(point => (point.x.ordered_bits(), point.y.ordered_bits()))
  half_hull(in_order) + half_hull(in_order.reversed())
}

fn half_hull(points: [Point]) -> List<Point> {
  var chain = List<Point>()
  for point in points {
    while chain.size >= 2
        and geometry.turn(chain[chain.size - 2], chain[chain.size - 1], point) <= 0.0 {
      chain.pop()
    }

    chain.push(point)
  }

  chain
}

// A probe is somewhere that the load of overlapping heaps is judged: a square's middle, or a strip
// along a patch's edge. The strips leave no gaps, and a heap counts at its deepest on each.
import ./geometry { Area, Rectangle, Spot }
import ./limits { is_in_patch }
import ./yard { Patch }

pub const strips_a_metre = 10

// A strip goes this many metres in from the edge.
const strip_width = 0.01

pub type Side = left | right | top | bottom

// One side of a square.
pub data Edge { spot: Spot, side: Side }

// It's numbered along its edge.
pub data Strip { edge: Edge, number: Int }

pub type Probe = middle(Spot) | strip(Strip)
pub type ProbeKind = middle | strip

pub spec fn Probe.kind(self) -> ProbeKind {
  match self {
    :middle(_) => :middle
    :strip(_) => :strip
  }
}

// The square that it's on.
pub fn Probe.spot(self) -> Spot {
  match self {
    :middle(spot) => spot
    :strip(strip) => strip.edge.spot
  }
}

pub fn Strip.rectangle(self) -> Rectangle {
  Edge { spot, side } = @edge
  (left, top) = (F64(spot.x) - 0.5, F64(spot.y) - 0.5)
  (from, to) = (F64(@number) / F64(strips_a_metre), F64(@number + 1) / F64(strips_a_metre))
  inward = if side is :left | :top { 0.0 } else { 1.0 - strip_width }
  (near, far) = (inward, inward + strip_width)
  if side is :left | :right {
    Rectangle { left: left + near, right: left + far, top: top + from, bottom: top + to }
  } else {
    Rectangle { left: left + from, right: left + to, top: top + near, bottom: top + far }
  }
}

// The side is on the outside of the patch, as that's drawn.
pub spec fn is_edge_of(patch: Patch, edge: Edge) -> Bool {
  (from, to) = (patch.diagonal.from, patch.diagonal.to)
  is_in_patch(edge.spot, patch) and match edge.side {
    :left => edge.spot.x == min(from.x, to.x)
    :right => edge.spot.x == max(from.x, to.x)
    :top => edge.spot.y == min(from.y, to.y)
    :bottom => edge.spot.y == max(from.y, to.y)
  }
}

// Every square's middle is judged, but only the strips that are along a patch's edge.
pub spec fn is_judged(probe: Probe, patches: [Patch]) -> Bool {
  :strip(strip) = probe else return true
  0 <= strip.number < strips_a_metre and any patch in patches { is_edge_of(patch, strip.edge) }
}

pub fn edges_of(patch: Patch) -> List<Edge> {
  claim every edge: Edge { result.has(edge) == is_edge_of(patch, edge) }

  Area { left, top, right, bottom } = patch.diagonal.bounds()
  var found = List<Edge>()
  for x in left..right + 1 {
    invariant every edge: Edge {
      found.has(edge)
        == (is_edge_of(patch, edge) and edge.side is :top | :bottom and edge.spot.x < x)
    }

    found.push(Edge { spot: Spot { x, y: top }, side: :top })
    found.push(Edge { spot: Spot { x, y: bottom }, side: :bottom })
  }

  for y in top..bottom + 1 {
    invariant every edge: Edge {
      found.has(edge)
        == (is_edge_of(patch, edge) and (edge.side is :top | :bottom or edge.spot.y < y))
    }

    found.push(Edge { spot: Spot { x: left, y }, side: :left })
    found.push(Edge { spot: Spot { x: right, y }, side: :right })
  }

  found
}

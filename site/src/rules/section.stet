// A slice through a heap, along or across the quay, at the place where it meets its limit.
import ./geometry { Point, Spot }
import ./height { millimetres }
import ./stockpile { Stockpile }

// One square of the slice. All are heights in millimetres.
pub data Sample { heap: Int, when_full: Int, ceiling: Int, wall: Int }

pub data Section { is_along_quay: Bool, samples: List<Sample>, pinch_at: Int }

// The slice goes on for this many metres past the toe of the full heap.
const margin = 2

pub fn through(heap: Stockpile) -> Section? {
  (position, pinch) = (heap.position, (try heap.position.pinch).spot)
  crest = heap.cargo.crest.nearest_to(Point.of(pinch))
  is_along_quay = (crest.x - F64(pinch.x)).abs() > (crest.y - F64(pinch.y)).abs()

  var drops = Map<Int, Int>()
  for square in position.squares {
    at = if is_along_quay { square.spot.x } else { square.spot.y }
    if square.spot == spot_at(pinch, is_along_quay, at) and square.drop <= position.highest_peak {
      drops[at] = square.drop
    }
  }

  // A heap that's stopped under its crest may not reach the nearest square.
  pinch_at = if is_along_quay { pinch.x } else { pinch.y }
  covered = (drops.keys() + [pinch_at]).sorted()
  first = max(0, covered[0] - margin)
  last = min(geometry.longest_side, covered[covered.size - 1] + margin)
  samples = List.filled_by(last - first + 1, i => {
    sample(
      heap,
      spot_at(pinch, is_along_quay, first + i),
      drops.get(first + i) else position.highest_peak,
    )
  })

  Section { is_along_quay, samples, pinch_at: pinch_at - first }
}

fn spot_at(pinch: Spot, is_along_quay: Bool, at: Int) -> Spot {
  if is_along_quay { Spot { ..pinch, x: at } } else { Spot { ..pinch, y: at } }
}

fn sample(heap: Stockpile, spot: Spot, drop: Int) -> Sample {
  yard = heap.position.yard
  walls = yard.walls.filter(wall => wall.stands_on(spot))
  Sample {
    heap: max(0, heap.peak - drop),
    when_full: heap.position.highest_peak - drop,
    ceiling: yard.ceiling(spot, heap.cargo.density).depth,
    wall: walls.map(wall => millimetres(wall.height)).max() else 0,
  }
}

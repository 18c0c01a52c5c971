// The chosen heap from the side, under the limits that it has to keep.
import ../picture/shapes
import ../rules/geometry { Point }
import ../rules/height { in_metres }
import ../rules/section { Section }
import ../rules/stockpile { Stockpile }
import ./words

const width = 330.0
const most_height = 96.0
const headroom = 8.0

pub view Profile(heap: Stockpile) {
  slice = section.through(heap) else return

  <figure class="profile {heap.cargo.material.name}">
    <figcaption>
      if slice.is_along_quay { "Along the quay" } else { "Across the quay" }
      ", where it meets its limit"
    </figcaption>
    <Drawing slice={slice}/>
    <p class="hint keys">
      <span class="full">"When full"</span><span class="allowed">"Highest allowed"</span>
    </p>
    <dl>
      <div><dt>"Height"</dt><dd>{words.metres(heap.peak)}</dd></div>
      <div>
        <dt>"Volume"</dt><dd>"{(heap.heaped * 1000 / heap.cargo.density).with_commas()} m³"</dd>
      </div>
      <div><dt>"Greatest load"</dt><dd>{words.load(heap.greatest_load())}</dd></div>
    </dl>
  </figure>
}

// Both directions have one scale, so that the slope is drawn at its true angle.
view Drawing(slice: Section) {
  live middle = F64(slice.samples.size - 1) / 2.0
  live tallest = max(1.0, in_metres(slice.samples.map(it => max(it.ceiling, it.wall)).max() else 0))
  live scale = min(width / F64(slice.samples.size), most_height / @tallest)

  fn point(index: Int, millimetres: Int) -> Point {
    Point { x: (F64(index) - @middle) * @scale, y: in_metres(-millimetres) * @scale }
  }

  fn line(heights: [Int]) -> Text {
    shapes.line(List.filled_by(heights.size, i => point(i, heights[i])))
  }

  top = @tallest * @scale + headroom
  pinch = point(slice.pinch_at, slice.samples[slice.pinch_at].ceiling)

  <svg
    viewBox="{-width / 2.0} {-top} {width} {top + 5.0}"
    role="img"
    aria-label="A slice through the heap"
  >
    <path class="heap" d={line(slice.samples.map(it => it.heap))}/>
    <path class="full" d={line(slice.samples.map(it => it.when_full))}/>
    for i, sample in slice.samples key i {
      if sample.wall > 0 {
        cap = point(i, sample.wall)
        <rect class="wall" x={cap.x - @scale} y={cap.y} width={@scale * 1.5} height={-cap.y}/>
      }
    }
    <path class="allowed" d={line(slice.samples.map(it => it.ceiling))}/>
    <path class="ground" d="M{-width / 2.0} 0h{width}"/>
    <circle cx={pinch.x} cy={pinch.y} r="3.5"/>
  </svg>
}

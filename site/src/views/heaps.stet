// The canvas that has the heaps and the walls. A heap that's new or larger grows to its size.
import browser
import ../picture/frame { Frame, pixels_across }
import ../picture/relief
import ../rules/overloads
import ../state/planner
import ../state/viewing

const millimetres_a_frame = 450

pub view Heaps() {
  // The peak that each cargo's heap is drawn with, by its id.
  var shown_peaks = Map<Int, Int>()

  task paint {
    restart on planner.plan, viewing.day, viewing.camera, viewing.lens

    step = if Window.matches_media("(prefers-reduced-motion: reduce)") {
      100_000
    } else {
      millimetres_a_frame
    }

    await next_draw()
    loop {
      @shown_peaks = Map.of(viewing.lots, lot => {
        id = lot.heap.cargo.id
        (id, min(lot.heap.peak, (@shown_peaks.get(id) else 0) + step))
      })

      show(painted(@shown_peaks))
      if viewing.lots.all(lot => @shown_peaks[lot.heap.cargo.id] == lot.heap.peak) { return }
      _ = await Window.next_frame()
    }
  }

  <canvas id="heaps" class.faint={viewing.lens == :room} aria-hidden="true"></canvas>
}

fn painted(peaks: Map<Int, Int>) -> Frame {
  strains = if viewing.lens == :load {
    some(overloads.strains(planner.plan.yard, planner.survey.lots, viewing.day))
  } else {
    none
  }

  var picture = Frame(viewing.camera)
  for lot in viewing.lots {
    relief.paint_heap(
      edit picture,
      lot.heap,
      lot.heap.peak - peaks[lot.heap.cargo.id],
      strains: strains,
    )
  }

  relief.paint_walls(edit picture, planner.plan.yard.walls)
  picture
}

fn show(picture: Frame) {
  canvas = document.element("canvas#heaps")
  pen = canvas.get_context("2d") else return
  canvas.width = pixels_across
  canvas.height = picture.rows
  pen.put_image_data(ImageData(picture.rgba, pixels_across), 0, 0)
}

// The line under the picture, which says how to read it.
import ../state/planner
import ../state/room
import ../state/selection
import ../state/viewing
import ./words

pub view Legend() {
  <div class="legend">
    match viewing.lens {
      :heaps => {
        <span>"Drag a heap or a wall to move it, and its round knobs to stretch it."</span>
        <span class="key pale end">"The {planner.plan.gap} m gap"</span>
        <span class="key dotted">"Other days' heaps"</span>
      }
      :load => {
        <span>"Weight on the ground, out of what it bears there:"</span>
        for quarter in 1..=4 {
          <span class="key quarter-{quarter}">"to {quarter * 25}%"</span>
        }
        <span class="key overloaded">"Overloaded"</span>
      }
      :room => <RoomLegend/>
    }
  </div>
}

view RoomLegend() {
  if selection.lot is some(lot) {
    <span>
      "Tons of {words.shortened(lot.heap.cargo.title())} at each position. Press one to move there."
    </span>
    <span class="key clear">"Fits"</span>
    <span class="key crowded">"Fits, but too close"</span>
    <span class="key cramped">"Too small"</span>
    if room.is_complete {
      if room.nearest_clear is some(trial) {
        <button class="small end" on.click={room.move_to(trial)}>
          "Move to the nearest that fits"
        </button>
      } else {
        <span class="end">"None of these is large and clear enough."</span>
      }
    }
  } else {
    <span>"Choose a cargo, to see how much of it each position holds."</span>
  }
}

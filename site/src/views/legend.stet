// The line under the picture, which says how to read it.
import ../state/planner
import ../state/viewing

pub view Legend() {
  <div class="legend">
    match viewing.lens {
      :heaps => {
        <span>"Drag a heap or a wall to move it, and its round knobs to stretch it."</span>
        <span class="key pale end">"The {planner.plan.gap} m gap"</span>
        <span class="key dotted">"Other days' heaps"</span>
      }
      :load => {
        <span>"Weight on the ground, out of what it bears there:"</span>
        for quarter in 1..=4 {
          <span class="key quarter-{quarter}">"to {quarter * 25}%"</span>
        }
        <span class="key overloaded">"Overloaded"</span>
      }
    }
  </div>
}

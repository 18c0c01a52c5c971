// What takes a search through many sizes of heap, which is too slow for each frame of a drag. While
// something is moving these stay as they were, and they catch up when it rests or is let go.
import ../rules/clearing
import ../rules/schedule { Period }
import ../rules/survey { Clash, Survey }
import ./planner

const rest = 200ms

var at_rest: Survey? = none
var is_key_held = false
live is_moving = planner.is_trying_out or @is_key_held

live latest = if @is_moving and @at_rest is some(earlier) { earlier } else { planner.survey }

pub live is_behind = @latest.plan != planner.plan
pub live ships = clearing.arrivals(@latest)

live days = Map.of(@latest.clashes, clash => ((clash.first, clash.second), @latest.days_of(clash)))

// Until a new clash's days have been found, it has all that its heaps share.
pub fn days_of(clash: Clash) -> Period {
  shared = planner.survey.days_shared(clash)
  found = @days.get((clash.first, clash.second)) else return shared
  Period { first: shared.first, last: shared.nearest_to(found.last) }
}

// An arrow key that's held down moves things as fast as a drag does.
pub fn wait_for_key() { @is_key_held = true }

task catch_up {
  restart on planner.plan, @is_moving

  if @is_moving {
    // The time that a slow frame takes to paint isn't a rest.
    for _ in 0..2 { _ = await Window.next_frame() }
    await sleep(rest)
  }

  (@at_rest, @is_key_held) = (planner.survey, false)
}

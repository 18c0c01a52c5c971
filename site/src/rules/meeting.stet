// Where cargo first meets each patch, wall and margin. That's where the heap is deepest on it or
// against it, and may be between the squares' middles.
import ./geometry { Point }
import ./shape { Drop, fall }
import ./spread { Contact, Spread }
import ./wall { Wall }
import ./yard { Margin, Patch, Yard }

// Something on the quay that limits the cargo that gets to it.
pub type Obstacle = patch(Patch) | wall(Wall) | margin(Margin)

// At this point, the heap is `drop` millimetres below its peak.
pub data Meeting { obstacle: Obstacle, point: Point, drop: Drop }

spec fn is_in(yard: Yard, obstacle: Obstacle) -> Bool {
  match obstacle {
    :patch(patch) => yard.patches.has(patch)
    :wall(wall) => yard.walls.has(wall)
    :margin(margin) => any other in yard.margins() { identical(margin, other) }
  }
}

// How far cargo runs to get to it, if it does.
spec fn run_to(spread: Spread, obstacle: Obstacle) -> F64? {
  match obstacle {
    :patch(patch) => spread.first_onto(patch.rectangle())?.metres
    :wall(wall) => spread.first_contact(wall)?.metres
    :margin(margin) => spread.first_onto(margin.rectangle)?.metres
  }
}

// They have just the obstacles that cargo comes to, where it first does.
pub spec fn are_meetings_of(spread: Spread, gradient: F64, meetings: [Meeting]) -> Bool {
  (every meeting in meetings {
    is_in(spread.yard, meeting.obstacle)
      and run_to(spread, meeting.obstacle) is some(metres)
      and meeting.drop == fall(metres, gradient)
  })
    and every obstacle: Obstacle {
      if is_in(spread.yard, obstacle) and run_to(spread, obstacle) is not none {
        any meeting in meetings { identical(meeting.obstacle, obstacle) }
      }
    }
}

pub fn meetings_of(spread: Spread, gradient: F64) -> List<Meeting> {
  claim are_meetings_of(spread, gradient, result)

  obstacles_in(spread.yard).filter_map(obstacle => {
    contact = try contact_with(obstacle, spread)
    Meeting { obstacle, point: contact.point, drop: fall(contact.metres, gradient) }
  })
}

// Where two stop a heap at the same height, the one that's first here is named as its limit.
fn obstacles_in(yard: Yard) -> List<Obstacle> {
  yard.patches.map(patch => Obstacle.patch(patch))
    + yard.walls.map(wall => Obstacle.wall(wall))
    + yard.margins().map(margin => Obstacle.margin(margin))
}

fn contact_with(obstacle: Obstacle, spread: Spread) -> Contact? {
  match obstacle {
    :patch(patch) => spread.first_onto(patch.rectangle())
    :wall(wall) => spread.first_contact(wall)
    :margin(margin) => spread.first_onto(margin.rectangle)
  }
}

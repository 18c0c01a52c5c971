// The walls that the planner puts on the quay.
import json { Json }
import ./geometry { Span, Spot }
import ./height { Height }

pub const half_thickness = 0.5

// A movable retaining wall, one metre thick.
pub data Wall { key id: Int, line: Span, height: Height }
pub Wall is Json

pub fn Wall.stands_on(self, spot: Spot) -> Bool { @line.is_within(spot, 0.5) }

// Whether the square's middle is within a metre of the wall's face.
pub fn Wall.is_beside(self, spot: Spot) -> Bool { @line.is_within(spot, 1.5) }

// What the picture of the quay is showing. None of this is part of the plan.
import ../picture/camera { Camera, overhead, tilted }
import ./planner

pub var is_tilted = true
pub live camera = Camera(planner.plan.yard, if @is_tilted { tilted } else { overhead })

pub live day = planner.plan.cargoes.map(cargo => Int(cargo.arrives)).max() else 0
pub live lots = planner.survey.lots_on(@day)

pub fn set_tilted(tilt: Bool) { @is_tilted = tilt }

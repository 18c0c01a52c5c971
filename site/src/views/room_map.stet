// A tile for each position, with the tons that the chosen cargo's heap would hold there.
import ../rules/trials
import ../state/planner
import ../state/room
import ../state/viewing

pub view RoomMap() {
  live scale = F64(trials.spacing(planner.plan.yard)) / 50.0

  <g transform={viewing.camera.level()}>
    for trial in room.tried key trial.spot {
      <g
        class="trial trial-{trial.verdict.name}"
        transform="translate({trial.spot.x} {trial.spot.y}) scale({@scale})"
        on.pointerdown={if event.button == 0 { room.move_to(trial) }}
      >
        <rect x="-24" y="-24" width="48" height="48" rx="4"/>
        <text y="4">{trial.capacity.with_commas()}</text>
      </g>
    }
  </g>
}

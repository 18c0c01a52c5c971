// What the picture of the quay is showing. None of this is part of the plan.
import ../picture/camera { Camera, overhead, tilted }
import ../rules/schedule
import ./planner

pub table Lens | label: Str {
  heaps        | "Heaps"
  load         | "Ground load"
  room         | "Capacity map"
}

pub var lens = Lens.heaps
pub var is_tilted = true
pub live camera = Camera(planner.plan.yard, if @is_tilted { tilted } else { overhead })

pub var is_playing = false
var chosen_day = schedule.busiest_day(planner.survey.stays()) else planner.today
pub live period = schedule.whole(planner.survey.stays(), planner.today)
pub live day = @period.nearest_to(@chosen_day)
pub live lots = planner.survey.lots_on(@day)

pub fn set_lens(wanted: Lens) {
  @lens = wanted

  // The map's figures are easier to read from above.
  if wanted == :room { @is_tilted = false }
}

pub fn set_tilted(tilt: Bool) { @is_tilted = tilt }

pub fn show_day(wanted: Int) {
  @is_playing = false
  @chosen_day = wanted
}

pub fn play_from_start() {
  @chosen_day = @period.first
  @is_playing = true
}

task play {
  run while @is_playing

  while planner.survey.next_change(@day) is some(next) {
    await sleep(1.4s)
    @chosen_day = next
  }

  @is_playing = false
}

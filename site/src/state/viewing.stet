// What the picture of the quay is showing. None of this is part of the plan.
import ../picture/camera { Camera, overhead, tilted }
import ../rules/footprint { Approach, approach }
import ../rules/lot { Lot }
import ../rules/nearness
import ../rules/schedule
import ../rules/survey { Clash }
import ./planner
import ./settled

pub table Lens | label: Str {
  heaps        | "Heaps"
  load         | "Ground load"
  room         | "Capacity map"
}

pub var lens = Lens.heaps
pub var is_tilted = true
pub live camera = Camera(planner.plan.yard, if @is_tilted { tilted } else { overhead })

pub var is_playing = false
var chosen_day = schedule.busiest_day(planner.survey.stays()) else planner.today
pub live period = schedule.whole(planner.survey.stays(), planner.today)
pub live day = @period.nearest_to(@chosen_day)
pub live lots = planner.survey.lots_on(@day, known: @known_lots)

// Dragging one heap needn't draw the others down again.
var known_lots = List<Frozen<Lot>>()

task remember_lots {
  restart on @lots

  @known_lots = @lots
}

// Where each pair that's too close on this day is nearest.
pub live clashes = planner.survey.clashes.filter_map(clash => nearest_today(clash))

// A cargo's heap as it is on this day.
pub fn lot_of(id: Int) -> Frozen<Lot>? { @lots.first_where(lot => lot.heap.cargo.id == id) }

fn nearest_today(clash: Clash) -> Approach? {
  (a, b) = (planner.survey.lots[clash.first], planner.survey.lots[clash.second])
  (ours, theirs) = (try lot_of(a.heap.cargo.id), try lot_of(b.heap.cargo.id))
  (days, gap) = (settled.days_of(clash), planner.plan.gap_centimetres())
  if [a, b].all(lot => lot.heap.stock_on(@day) == lot.heap.stock_on(days.first)) {
    return clash.approach
  }

  if settled.is_behind { return approach(ours.footprint, theirs.footprint, gap) }
  if not days.has(@day) { return none }

  // If the day's marks happen to keep the gap, those of the last day's smaller heaps stand in.
  approach(ours.footprint, theirs.footprint, gap)
    else nearness.approach_on(days.last, a, b, gap)
    else clash.approach
}

pub fn set_lens(wanted: Lens) {
  @lens = wanted

  // The map's figures are easier to read from above.
  if wanted == :room { @is_tilted = false }
}

pub fn set_tilted(tilt: Bool) { @is_tilted = tilt }

pub fn show_day(wanted: Int) {
  @is_playing = false
  @chosen_day = wanted
}

pub fn play_from_start() {
  @chosen_day = @period.first
  @is_playing = true
}

task play {
  run while @is_playing

  while planner.survey.next_change(@day) is some(next) {
    await sleep(1.4s)
    @chosen_day = next
  }

  @is_playing = false
}

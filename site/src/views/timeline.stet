// When each cargo is on the quay, and a slider that picks the day for the picture.
import icons { Icon }
import ../rules/schedule { Period }
import ../rules/stockpile { Stockpile }
import ../state/planner
import ../state/selection
import ../state/settled
import ../state/viewing
import ./words

const most_ticks = 8

// How far along the timeline a day begins, as a percentage.
fn offset(day: Int) -> F64 {
  100.0 * F64(day - viewing.period.first) / F64(viewing.period.days())
}

fn width(days: Int) -> F64 { 100.0 * F64(days) / F64(viewing.period.days()) }

pub view Timeline() {
  live days_a_tick = viewing.period.days().ceil_div(most_ticks)

  <section class="timeline panel" aria-label="Timeline">
    <DayButtons/>
    <div class="chart">
      <div class="scale">
        for day in viewing.period.first..viewing.period.last by @days_a_tick {
          <span class="tick" style.left="{offset(day)}%" style.max-width="{width(@days_a_tick)}%">
            {words.date(day)}
          </span>
        }
        <input
          type="range"
          aria-label="Day"
          aria-valuetext={words.full_date(viewing.day)}
          min="0"
          max={viewing.period.days() - 1}
          style.padding-inline="calc({width(1) / 2.0}% - 0.5rem)"
          value={viewing.day - viewing.period.first}
          on.input={viewing.show_day(viewing.period.first + value)}
        />
      </div>
      for i, lot in planner.survey.lots key lot.heap.cargo.id {
        clashes = planner.survey.clashes.filter(clash => clash.first == i or clash.second == i)
        <Stay heap={lot.heap} too_close={clashes.map(clash => settled.days_of(clash))}/>
      }
      <div class="cursor" style.left="{offset(viewing.day)}%" style.width="{width(1)}%"></div>
    </div>
  </section>
}

view DayButtons() {
  <div class="day-buttons">
    <h2>{words.full_date(viewing.day)}</h2>
    <div class="row">
      <button
        class="icon small"
        aria-label="Previous day"
        disabled={viewing.day == viewing.period.first}
        on.click={viewing.show_day(viewing.day - 1)}
      >
        <Icon name={icons.chevron_left}/>
      </button>
      <button
        class="icon small"
        aria-label="Next day"
        disabled={viewing.day == viewing.period.last}
        on.click={viewing.show_day(viewing.day + 1)}
      >
        <Icon name={icons.chevron_right}/>
      </button>
      <button
        class="small"
        on.click={
          if viewing.is_playing { viewing.show_day(viewing.day) } else { viewing.play_from_start() }
        }
      >
        if viewing.is_playing {
          <Icon name={icons.square}/>"Stop"
        } else {
          <Icon name={icons.play}/>"Play"
        }
      </button>
    </div>
  </div>
}

view Stay(heap: Stockpile, too_close: [Period]) {
  (cargo, dates) = (heap.cargo, heap.dates())

  <div class="lane {cargo.material.name}">
    <button
      class="plain bar"
      aria-current={selection.lot?.heap.cargo.id == cargo.id}
      style.left="{offset(cargo.arrives)}%"
      style.width="{width(dates.days())}%"
      on.click={selection.choose_cargo(cargo.id)}
    >
      <Stock mornings={List.filled_by(dates.days(), i => heap.stock_on(dates.first + i))}/>
      <Icon name={icons.ship}/><strong>{cargo.title()}</strong><span>" {cargo.ship_title()}"</span>
    </button>
    for i, days in too_close key i {
      <div
        class="too-close"
        style.left="{offset(days.first)}%"
        style.width="{width(days.days())}%"
      ></div>
    }
  </div>
}

// Fills each day of a bar as high as that morning's stock.
view Stock(mornings: [Int]) {
  most = max(1, mornings[0])

  <svg
    class="stock"
    viewBox="0 0 {mornings.size} {most}"
    preserveAspectRatio="none"
    aria-hidden="true"
  >
    <path d="M0 {most}{mornings.map(tons => "V{most - tons}h1").join("")}V{most}"/>
  </svg>
}

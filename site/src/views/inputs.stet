// The parts that the forms are made of.
import time
import ../rules/cargo { Day }

// A label and a unit, round an input.
pub view Field(label: Str, unit: Str, children: view()) {
  <label>
    {label}
    <span class="input">children() <span aria-hidden="true">{unit}</span></span>
  </label>
}

// A date passes through years such as 0002 as it's typed, so it's kept here until it makes sense.
pub view DayField(label: Str, day: Day, on.enter: Day) {
  var typed: time.Date? = time.Date.from_day_number(day)

  fn reset() { @typed = time.Date.from_day_number(day) }

  fn report() {
    date = @typed else return
    on.enter(Day.of(date.day_number()) else return)
  }

  task follow_plan {
    restart on day

    reset()
  }

  <label>
    {label}
    <input
      type="date"
      min="2000-01-01"
      max="2099-12-31"
      value={edit @typed}
      on.change={report()}
      on.blur={reset()}
    />
  </label>
}

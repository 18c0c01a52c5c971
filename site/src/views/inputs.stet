// The parts that the forms are made of.
import time
import widgets/toasts
import ../rules/cargo { Day }
import ../rules/date_entry { DateEntry }

// A number, with its label and its unit. The caller gives the input its `value` and `on.change`.
pub view NumberField(label: Str, unit: Str, ...input) {
  <label>
    {label}
    <span class="input">
      <input inputmode="decimal" .../> <span aria-hidden="true">{unit}</span>
    </span>
  </label>
}

// A date passes through others as it's typed, so it's kept here until Enter is pressed or the field
// is left. One that's picked from the calendar counts at once.
pub view DayField(label: Str, day: Day, on.enter: Day) {
  var shown: time.Date? = time.Date.from_day_number(day)
  var entry = DateEntry()

  fn show(wanted: Day) {
    (@shown, @entry) = (time.Date.from_day_number(wanted), DateEntry())
  }

  fn finish() {
    entered = @entry.day(@shown) else {
      toasts.show(
        "That date was refused. Enter a whole date that exists, from 2000 to 2099.",
        kind: :error,
      )
      return show(day)
    }

    show(entered)
    if entered != day { on.enter(entered) }
  }

  fn take_if_picked() {
    if not @entry.is_picked(@shown) { return }
    @entry = DateEntry()
    finish()
  }

  task follow_plan {
    restart on day

    show(day)
  }

  <label>
    {label}
    <input
      type="date"
      min="2000-01-01"
      max="2099-12-31"
      value={edit @shown}
      on.keydown={
        if event.key == "Enter" {
          finish()
        } else {
          @entry.press(event.key, event.shift, event.alt)
        }
      }
      on.click={@entry.click()}
      on.change={take_if_picked()}
      on.blur={finish()}
    />
  </label>
}

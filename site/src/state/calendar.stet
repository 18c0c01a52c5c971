// The date by the browser's clock.
import locale
import time

pub var this_year = local_date().year

pub fn local_date() -> time.Date {
  now = Clock.now()
  locale.local_date(now) else time.date(now)
}

// One long sleep would miss the time that the device is asleep, and any change to its clock.
task follow_clock {
  loop {
    await sleep(1s)
    @this_year = local_date().year
  }
}

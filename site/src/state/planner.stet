// The plan that's open.
import locale
import time
import ../rules/example
import ../rules/survey { Survey }

pub var plan = example.plan(today())
pub live survey = Survey(@plan)

pub fn today() -> Int {
  now = Clock.now()
  (locale.local_date(now) else time.date(now)).day_number()
}

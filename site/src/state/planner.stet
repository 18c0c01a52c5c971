// The plan that's open.
import locale
import time
import ../rules/example
import ../rules/survey { Survey }

pub var today = local_day()
pub var plan = example.plan(@today)
pub live survey = Survey(@plan)

fn local_day() -> Int {
  now = Clock.now()
  (locale.local_date(now) else time.date(now)).day_number()
}

// The days that a plan covers.
import ./cargo { Cargo }

// A run of days, with both ends included.
pub data Period { first: Int, last: Int }

pub fn Period.days(self) -> Int { @last - @first + 1 }

pub fn Period.nearest_to(self, day: Int) -> Int { day.clamp(@first, @last) }

pub fn stay_of(cargo: Cargo) -> Period { Period { first: cargo.arrives, last: cargo.last_day() } }

// The days that two cargoes share. If there are none, it ends before it begins.
pub fn shared(a: Cargo, b: Cargo) -> Period {
  claim every day: Int {
    (result.first <= day <= result.last) == (a.is_within_stay(day) and b.is_within_stay(day))
  }

  Period { first: max(a.arrives, b.arrives), last: min(a.last_day(), b.last_day()) }
}

// From the first arrival to the day that the quay is empty again, and at least two weeks.
pub fn whole(cargoes: [Cargo], today: Int) -> Period {
  claim every cargo in cargoes {
    result.first <= cargo.arrives and cargo.last_day() < result.last
  }

  first = cargoes.map(cargo => Int(cargo.arrives)).min() else today
  empty_again = cargoes.map(cargo => cargo.last_day() + 1).max() else first
  Period { first, last: max(empty_again, first + 13) }
}

// The first day with the most cargoes on the quay.
pub fn busiest_day(cargoes: [Cargo]) -> Int? {
  arrivals = cargoes.map(cargo => Int(cargo.arrives))
  arrivals.min_by(day => (-cargoes.count(cargo => cargo.is_within_stay(day)), day))
}

// The next day on which a heap appears or has gone.
pub fn next_change(cargoes: [Cargo], after: Int) -> Int? {
  changes = cargoes.map(cargo => Int(cargo.arrives)) + cargoes.map(cargo => cargo.last_day() + 1)
  changes.filter(day => day > after).min()
}

// The days that a plan covers.

// A run of days, with both ends included.
pub data Period { first: Int, last: Int }

pub fn Period.days(self) -> Int { @last - @first + 1 }

pub fn Period.nearest_to(self, day: Int) -> Int { day.clamp(@first, @last) }

pub fn Period.has(self, day: Int) -> Bool { @first <= day <= @last }

// From the first arrival to the day that the quay is empty again, and at least two weeks.
pub fn whole(stays: [Period], today: Int) -> Period {
  claim every stay in stays { result.first <= stay.first and stay.last < result.last }

  first = stays.map(stay => stay.first).min() else today
  empty_again = stays.map(stay => stay.last + 1).max() else first
  Period { first, last: max(empty_again, first + 13) }
}

// The first day with the most cargoes on the quay.
pub fn busiest_day(stays: [Period]) -> Int? {
  stays.map(stay => stay.first).min_by(day => (-stays.count(stay => stay.has(day)), day))
}

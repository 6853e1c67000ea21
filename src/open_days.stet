// The cave's calendar as the planner sees it, by a wheel's age.
import time { Date, DayNumber }
import ./calendars { Calendar }
import ./recipes { calendar_days }

// A cave with no closed days has no calendar here, so all such caves are planned alike.
pub data OpenDays { calendar: read Calendar?, start: DayNumber }

pub fn every_day() -> OpenDays { OpenDays { calendar: none, start: 0 } }

pub fn OpenDays.new(calendar: Calendar, start: Date) -> OpenDays {
  claim if not calendar.has_closed_days() { identical(result, every_day()) }
  claim every date: Date {
    if time.days_between(start, date) >= 0 {
      is_closed_at(result, time.days_between(start, date)) == calendar.is_closed(date)
    }
  }

  if calendar.has_closed_days() {
    OpenDays { calendar, start: start.day_number() }
  } else {
    every_day()
  }
}

// An age that's negative, or past the year 9999, counts as open. No work is ever planned for one.
pub spec fn is_closed_at(days: OpenDays, age: Int) -> Bool {
  opaque

  claim if result { 0 <= age <= calendar_days and days.calendar is not none }

  0 <= age <= calendar_days
    and days.calendar is some(calendar)
    and DayNumber.of(days.start + age) is some(number)
    and calendar.is_closed(Date.from_day_number(number))
}

pub fn OpenDays.is_closed(self, age: Int) -> Bool {
  claim result == is_closed_at(self, age)

  calendar = @calendar else return false
  if not (0 <= age <= calendar_days) { return false }
  number = DayNumber.of(@start + age) else return false
  calendar.is_closed(Date.from_day_number(number))
}

// The first age from `age` on at which the cave is open.
pub spec fn next_open(days: OpenDays, age: Int) -> Int {
  opaque

  decreases max(calendar_days + 1 - age, 0)
  claim age <= result <= max(age, calendar_days + 1) and not is_closed_at(days, result)
  claim (result == age) == not is_closed_at(days, age)
  claim every day: Int {
    if age <= day < result { is_closed_at(days, day) }
  }

  if is_closed_at(days, age) { next_open(days, age + 1) } else { age }
}

// The search for an open day never passes one.
pub proof fn keeps_order(days: OpenDays, age: Int, other: Int) {
  about next_open(days, age), next_open(days, other)
  claim if age <= next_open(days, other) { next_open(days, age) <= next_open(days, other) }
}

pub fn OpenDays.first_from(self, age: Int) -> Int {
  claim result == next_open(self, age)
  claim never panics
  claim terminates

  calendar = @calendar else return age
  var day = age
  while @is_closed(day) {
    invariant next_open(self, day) == next_open(self, age)
    decreases next_open(self, age) - day

    day += 1 + calendar.days_to_skip(@start + day)
  }

  day
}

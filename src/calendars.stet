// The days on which the cave is closed.
import time { Date, DayNumber }

pub type Weekday = monday | tuesday | wednesday | thursday | friday | saturday | sunday
pub type Status = open | closed

const max_range_days = 366

// It includes both ends.
pub data DateRange { first: Date, last: Date }
  where 0 <= time.days_between(first, last) < max_range_days

// What can be closed or opened: a day of every week, or some dates.
pub type Period = weekly(Weekday) | dates(DateRange)

pub Period is Shown {
  fn text(self) -> Text {
    match self {
      :weekly(weekday) => weekday.name
      :dates(range) => "{range.first}..{range.last}"
    }
  }
}

pub Period is FromText {
  misfit = "must be a weekday, a date, or a range of 1 to 366 dates such as 2026-12-24..2026-12-27"

  fn read(text: Str) -> Period? {
    if Weekday.from_name(text) is some(weekday) { return :weekly(weekday) }

    (start, end) = text.cut_text("..")
    first = try Date.parse(start)
    last = try Date.parse(end else start)
    if not (0 <= time.days_between(first, last) < max_range_days) { return none }
    :dates(DateRange { first, last })
  }
}

// A run of closed days, by their day numbers. It includes both ends.
data Closure { first: DayNumber, last: DayNumber }

pub type Calendar {
  pub readonly closed_weekdays: Set<Weekday>,
  pub readonly dates: Map<Date, Status>,  // What was last said of a date. It outranks the weekday.
  closures: List<Closure>,                // An index, to skip a long closure in one step.
}
  // So there's always a next open day.
  claim Weekday.all.any(weekday => not @closed_weekdays.has(weekday))
  claim @closures == find_closures(@closed_weekdays, @dates)

pub data SavedCalendar { closed_weekdays: Set<Weekday>, dates: Map<Date, Status> }

pub Calendar is StandIn {
  is_lossless = true
  rejection = "has no open weekday"

  fn stand_in(self) -> SavedCalendar {
    SavedCalendar { closed_weekdays: @closed_weekdays, dates: @dates }
  }

  fn from_stand_in(take saved: SavedCalendar) -> Calendar? {
    SavedCalendar { closed_weekdays, dates } = take saved
    if Weekday.all.all(weekday => closed_weekdays.has(weekday)) { return none }
    closures = find_closures(closed_weekdays, dates)
    Calendar { closed_weekdays, dates, closures }
  }
}

pub data NeverOpen {}

pub NeverOpen is Shown {
  fn text(self) -> Text { "the cave has to be open on at least one day of the week" }
}

// Returns a calendar that's open every day.
pub fn Calendar.new() -> Calendar {
  Calendar { closed_weekdays: Set(), dates: Map(), closures: [] }
}

pub fn weekday_of(date: Date) -> Weekday { Weekday.all[date.weekday() - 1] }

fn is_closed_by(closed_weekdays: Set<Weekday>, dates: Map<Date, Status>, date: Date) -> Bool {
  status = dates.get(date) else return closed_weekdays.has(weekday_of(date))
  status == :closed
}

pub fn Calendar.is_closed(self, date: Date) -> Bool { is_closed_by(@closed_weekdays, @dates, date) }

// Lists the runs of closed days that start at a named date, from the earliest.
fn find_closures(closed_weekdays: Set<Weekday>, dates: Map<Date, Status>) -> List<Closure> {
  claim never panics
  claim terminates
  claim if dates.is_empty() { result.is_empty() }
  claim every closure in result {
    every day: DayNumber {
      if closure.first <= day <= closure.last {
        is_closed_by(closed_weekdays, dates, Date.from_day_number(day))
      }
    }
  }

  var closures = List<Closure>()
  for first in dates.map((date, _) => date.day_number()).sorted() {
    if closures.last() is some(closure) and first <= closure.last { continue }

    var end: Int = first
    while DayNumber.of(end) is some(day)
        and is_closed_by(closed_weekdays, dates, Date.from_day_number(day)) {
      end += 1
    }

    if end > first { closures.push(Closure { first, last: end - 1 }) }
  }

  closures
}

// Returns how many of the days straight after `day` the index knows to be closed.
pub fn Calendar.days_to_skip(self, day: DayNumber) -> Size {
  claim never panics
  claim every later: Int {
    if day < later <= day + result {
      DayNumber.of(later) is some(number) and @is_closed(Date.from_day_number(number))
    }
  }

  closure = @closures.get(@closures.partition_point(each => each.last < day)) else return 0
  if closure.first <= day <= closure.last { closure.last - day } else { 0 }
}

pub fn Calendar.has_closed_days(self) -> Bool {
  claim every date: Date {
    if @is_closed(date) { result }
  }

  not @closed_weekdays.is_empty() or @dates.any((_, status) => status == :closed)
}

spec fn is_within(range: DateRange, date: Date) -> Bool {
  range.first.day_number() <= date.day_number() <= range.last.day_number()
}

// Whether one of the periods names this date, other than by its weekday.
spec fn names_date(periods: [Period], date: Date) -> Bool {
  any period in periods { period is :dates(range) and is_within(range, date) }
}

// Whether `now` is `was` with this status for just the weekdays and dates that the periods name.
pub spec fn is_marked(was: Calendar, now: Calendar, periods: [Period], status: Status) -> Bool {
  (every weekday: Weekday {
    now.closed_weekdays.has(weekday)
      == if periods.has(:weekly(weekday)) {
        status == :closed
      } else {
        was.closed_weekdays.has(weekday)
      }
  })
    and every date: Date {
      now.dates.get(date) == if names_date(periods, date) { status } else { was.dates.get(date) }
    }
}

// Whether closing the periods would leave no weekday open.
pub spec fn closes_whole_week(calendar: Calendar, periods: [Period]) -> Bool {
  every weekday: Weekday {
    calendar.closed_weekdays.has(weekday) or periods.has(:weekly(weekday))
  }
}

// Closes or opens all of the periods, or none if that would leave every weekday closed.
pub fn Calendar.mark(edit self, periods: [Period], status: Status) {
  claim fails == (status == :closed and closes_whole_week(old self, periods))
  claim if succeeds {
    is_marked(old self, self, periods, status)
  } else {
    identical(self, old self)
  }

  // What's said of a date holds whatever its weekday is, and until that date is named again.
  claim every date: Date {
    if succeeds and names_date(periods, date) {
      @is_closed(date) == (status == :closed)
    } else if (old @dates).has(date) {
      @is_closed(date) == (old self).is_closed(date)
    }
  }

  is_whole_week =
    Weekday.all.all(weekday => @closed_weekdays.has(weekday) or periods.has(:weekly(weekday)))
  if status == :closed and is_whole_week { fail NeverOpen {} }

  for at, period in periods {
    invariant every weekday: Weekday {
      @closed_weekdays.has(weekday)
        == if periods[..at].has(:weekly(weekday)) {
          status == :closed
        } else {
          (old @closed_weekdays).has(weekday)
        }
    }

    invariant every date: Date {
      @dates.get(date)
        == if names_date(periods[..at], date) { status } else { (old @dates).get(date) }
    }

    match period {
      :weekly(weekday) if status == :closed => @closed_weekdays.add(weekday)
      :weekly(weekday) => @closed_weekdays.retain(each => each != weekday)
      :dates(range) => mark_range(edit @dates, range, status)
    }
  }

  @closures = find_closures(@closed_weekdays, @dates)
}

fn mark_range(edit dates: Map<Date, Status>, range: DateRange, status: Status) {
  claim every date: Date {
    dates.get(date) == if is_within(range, date) { status } else { (old dates).get(date) }
  }

  all = range.first.through(range.last)
  for at, each in all {
    invariant every date: Date {
      dates.get(date) == if all[..at].has(date) { status } else { (old dates).get(date) }
    }

    dates[each] = status
  }
}

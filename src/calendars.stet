// The days on which the cave is closed.
part proofs/calendars

import json { Json }
import time { Date, DayNumber }

pub type Weekday = monday | tuesday | wednesday | thursday | friday | saturday | sunday
pub type Status = open | closed

const max_range_days = 366

// It includes both ends.
pub data DateRange { first: Date, last: Date }
  where 0 <= time.days_between(first, last) < max_range_days

// What can be closed or opened: a day of every week, or some dates.
pub type Period = weekly(Weekday) | dates(DateRange)

pub Period is Shown {
  fn text(self) -> Text {
    match self {
      :weekly(weekday) => weekday.name
      :dates(range) => "{range.first}..{range.last}"
    }
  }
}

pub Period is FromText {
  misfit = "must be a weekday, a date, or a range of 1 to 366 dates such as 2026-12-24..2026-12-27"

  fn read(text: Str) -> Period? {
    if Weekday.from_name(text) is some(weekday) { return :weekly(weekday) }

    (start, end) = text.cut_text("..")
    first = try Date.parse(start)
    last = try Date.parse(end else start)
    if not (0 <= time.days_between(first, last) < max_range_days) { return none }
    :dates(DateRange { first, last })
  }
}

// Whether the dates are in order, with none twice.
fn is_rising(dates: [Date]) -> Bool {
  every at in 1..dates.size { dates[at - 1].day_number() < dates[at].day_number() }
}

// The dates are those that were named, by what was last said of them. They outrank the weekdays.
pub type Calendar {
  pub readonly closed_weekdays: List<Weekday> = [],
  pub readonly closed_dates: List<Date> = [],
  pub readonly open_dates: List<Date> = [],
}
  claim Weekday.all.any(weekday => not @closed_weekdays.has(weekday)), "has no open weekday"
  claim is_rising(@closed_dates) and is_rising(@open_dates),
    "has dates that are repeated or out of order"

pub Calendar is Json

pub data NeverOpen {}

pub NeverOpen is Shown {
  fn text(self) -> Text { "the cave has to be open on at least one day of the week" }
}

// Returns a calendar that's open every day.
pub fn Calendar.new() -> Calendar {
  claim not result.has_closed_days()

  Calendar {}
}

pub fn weekday_of(date: Date) -> Weekday { Weekday.all[date.weekday() - 1] }

fn find_day(dates: [Date], day: DayNumber) -> Size? {
  proved require is_rising(dates)
  claim if result is some(at) {
    at < dates.size and dates[at].day_number() == day
  } else {
    every date in dates { date.day_number() != day }
  }

  proof rises_daily(dates)
  at = dates.partition_point(date => date.day_number() < day)
  if at < dates.size and dates[at].day_number() == day { at } else { none }
}

pub fn Calendar.is_closed(self, date: Date) -> Bool {
  claim never panics
  claim result
    == (@closed_dates.has(date)
      or (@closed_weekdays.has(weekday_of(date)) and not @open_dates.has(date)))

  day = date.day_number()
  find_day(@closed_dates, day) is not none
    or (@closed_weekdays.has(weekday_of(date)) and find_day(@open_dates, day) is none)
}

pub fn Calendar.has_closed_days(self) -> Bool {
  claim every date: Date {
    if @is_closed(date) { result }
  }

  claim if result {
    (any weekday: Weekday { @closed_weekdays.has(weekday) })
      or any date in @closed_dates { @is_closed(date) }
  }

  not (@closed_weekdays.is_empty() and @closed_dates.is_empty())
}

// If `day` is among the closed dates, returns how many more follow it without a break. So a long
// closure can be skipped in one step.
pub fn Calendar.days_to_skip(self, day: DayNumber) -> Size {
  claim never panics
  claim every later: Int {
    if day < later <= day + result {
      DayNumber.of(later) is some(number) and @is_closed(Date.from_day_number(number))
    }
  }

  first = find_day(@closed_dates, day) else return 0
  count = (@closed_dates.size - first - 1).partition_point(
    n => @closed_dates[first + n + 1].day_number() == day + n + 1
  )
  prove every later: Int {
    if day < later <= day + count {
      DayNumber.of(later) is some(number) and @closed_dates.has(Date.from_day_number(number))
    }
  } by {
    has_no_break(@closed_dates, first, first + count, later)
  }

  count
}

// Whether one of the periods names this date, other than by its weekday.
spec fn names_date(periods: [Period], date: Date) -> Bool {
  any period in periods {
    period is :dates(range)
      and range.first.day_number() <= date.day_number() <= range.last.day_number()
  }
}

fn named_dates(periods: [Period]) -> Set<Date> {
  claim every date: Date { result.has(date) == names_date(periods, date) }

  var dates = Set<Date>()
  for at, period in periods {
    invariant every date: Date { dates.has(date) == names_date(periods[..at], date) }

    if period is :dates(range) { dates.extend(range.first.through(range.last)) }
  }

  dates
}

// Returns the dates with the named ones added, or else taken out.
fn updated(dates: [Date], named: Set<Date>, should_add: Bool) -> List<Date> {
  claim is_rising(result)
  claim every date: Date {
    result.has(date) == if named.has(date) { should_add } else { dates.has(date) }
  }

  all = if should_add { Set.of(dates).union(named) } else { Set.of(dates).difference(named) }
  all.keys().sorted_by(date => date.day_number())
}

// Whether `now` is `was` with this status for just the weekdays and dates that the periods name.
pub spec fn is_marked(was: Calendar, now: Calendar, periods: [Period], status: Status) -> Bool {
  (every weekday: Weekday {
    now.closed_weekdays.has(weekday)
      == if periods.has(:weekly(weekday)) {
        status == :closed
      } else {
        was.closed_weekdays.has(weekday)
      }
  })
    and every date: Date {
      (now.closed_dates.has(date), now.open_dates.has(date))
        == if names_date(periods, date) {
          (status == :closed, status == :open)
        } else {
          (was.closed_dates.has(date), was.open_dates.has(date))
        }
    }
}

// Whether closing the periods would leave no weekday open.
pub spec fn closes_whole_week(calendar: Calendar, periods: [Period]) -> Bool {
  every weekday: Weekday {
    calendar.closed_weekdays.has(weekday) or periods.has(:weekly(weekday))
  }
}

// Closes or opens all of the periods, or none if that would leave every weekday closed.
pub fn Calendar.mark(edit self, periods: [Period], status: Status) {
  claim fails == (status == :closed and closes_whole_week(old self, periods))
  claim if succeeds {
    is_marked(old self, self, periods, status)
  } else {
    identical(self, old self)
  }

  // What's said of a date holds whatever its weekday is, and until that date is named again.
  claim every date: Date {
    if succeeds and names_date(periods, date) {
      @is_closed(date) == (status == :closed)
    } else if (old @closed_dates).has(date) or (old @open_dates).has(date) {
      @is_closed(date) == (old self).is_closed(date)
    }
  }

  closed_weekdays = Weekday.all.filter(weekday => {
    if periods.has(:weekly(weekday)) { status == :closed } else { @closed_weekdays.has(weekday) }
  })

  prove every weekday: Weekday { Weekday.all.has(weekday) }
  prove every weekday: Weekday {
    closed_weekdays.has(weekday)
      == if periods.has(:weekly(weekday)) {
        status == :closed
      } else {
        @closed_weekdays.has(weekday)
      }
  }

  if Weekday.all.all(weekday => closed_weekdays.has(weekday)) { fail NeverOpen {} }

  named = named_dates(periods)
  @closed_weekdays = closed_weekdays
  @closed_dates = updated(@closed_dates, named, status == :closed)
  @open_dates = updated(@open_dates, named, status == :open)
}

// Why a list of dates can be searched by halves.
part of calendars

proof fn rises_between(dates: [Date], from: Int, to: Int) {
  require is_rising(dates) and 0 <= from <= to < dates.size
  decreases to
  claim dates[to].day_number() - dates[from].day_number() >= to - from

  if from < to { rises_between(dates, from, to - 1) }
}

proof fn rises_daily(dates: [Date]) {
  require is_rising(dates)
  claim every to in 0..dates.size {
    every from in 0..=to {
      dates[to].day_number() - dates[from].day_number() >= to - from
    }
  }
}

// Dates that are as many days apart as places have every day between them.
proof fn has_no_break(dates: [Date], from: Int, to: Int, day: Int) {
  require is_rising(dates) and 0 <= from <= to < dates.size
  require dates[from].day_number() <= day <= dates[to].day_number()
  require dates[to].day_number() - dates[from].day_number() == to - from
  claim DayNumber.of(day) is some(number) and dates.has(Date.from_day_number(number))

  at = from + day - dates[from].day_number()
  rises_between(dates, from, at)
  rises_between(dates, at, to)
}

import ./samples { closed_on, march }

test "the next open day is past closed weekdays and dates alike" {
  calendar = closed_on("sunday 2026-03-06..2026-03-07 2026-03-09")
  days = OpenDays(calendar, march(1))
  expect [0, 1, 4, 5, 8, 9].map(age => days.first_from(age)) == [1, 1, 4, 9, 9, 9]
}

test "the search for an open day stops at the end of the calendar" {
  calendar = closed_on("9999-12-30..9999-12-31")
  days = OpenDays(calendar, Date { year: 0, month: 1, day: 1 })
  expect days.first_from(calendar_days - 1) == calendar_days + 1
}

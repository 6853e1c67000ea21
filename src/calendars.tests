import ./samples { periods }

fn december(day: Int) -> Date { Date.of(2026, 12, day) else panic("not a day in December") }

fn Calendar.closed_in_december(self) -> List<Int> {
  december(1).through(december(31)).filter(date => @is_closed(date)).map(date => Int(date.day))
}

test "a period is a weekday, a date or a range of up to 366" {
  expect Period.read("sunday") == :weekly(:sunday)
  expect Period.read("2026-12-24") == :dates(DateRange { first: december(24), last: december(24) })
  expect Period.read("2026-12-24..2026-12-27")
    == :dates(DateRange { first: december(24), last: december(27) })
  expect Period.read("2026-01-01..2027-01-01") is not none
}

test "anything else isn't a period" {
  expect Period.read(
    each(
      "",
      "someday",
      "Sunday",
      "2026-02-30",
      "2026-03-10..2026-03-09",
      "2026-01-01..2027-01-02",
      "2026-03-10..",
      "..2026-03-10",
      "monday..friday",
      "2026-03-01..2026-03-02..2026-03-03",
    )
  ) is none
}

test "what was last said of a date outranks its weekday, whichever came first" {
  var calendar = Calendar()
  expect calendar.closed_in_december().is_empty()
  calendar.mark(periods("2026-12-20"), :open)
  calendar.mark(periods("sunday 2026-12-24..2026-12-27 sunday"), :closed)
  calendar.mark(periods("2026-12-26 2026-12-06"), :open)
  expect calendar.closed_in_december() == [13, 24, 25, 27]
  calendar.mark(periods("sunday monday"), :open)
  expect calendar.closed_in_december() == [24, 25, 27]
}

test "the last open weekday can't be closed, even if a date is open" {
  var calendar = Calendar()
  calendar.mark(periods("monday tuesday wednesday thursday friday saturday"), :closed)
  calendar.mark(periods("2026-12-01"), :open)
  before = calendar
  expect calendar.mark(periods("2026-12-06 sunday"), :closed) fails NeverOpen {}
  expect calendar == before
}

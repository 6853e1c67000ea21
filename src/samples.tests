// Dates, wheels, recipes and calendars that several modules' tests share.
import time { Date }
import ./calendars { Calendar, DateRange, Period, Status, Weekday }
import ./recipes { Gap, Recipe, Stage, Task }
import ./wheels { Wheel, Work }

// March 1 is a Sunday.
pub fn march(day: Int) -> Date { Date.of(2026, 3, day) else panic("not a day in March") }

pub fn turn(day: Int) -> Work { Work { task: :turn, date: march(day) } }

pub const rest = Gap { first: :turn, then: :turn, days: 2 }

// It's started on March 2, and has mandatory turns on March 3, 6 and 9.
pub fn three_turn_wheel() -> Wheel {
  stages = [Stage { task: :turn, from: 1, to: 7, interval: 3, mandatory: 3 }]
  Wheel(Recipe { name: "three turns", stages, gaps: [rest] }, march(2))
}

// Reads days as `close` and `open` take them, such as "sunday 2026-03-06..2026-03-07".
pub fn periods(days: Str) -> List<Period> {
  days.words().map(day => Period.read(day) else panic("not a DAY"))
}

pub fn closed_on(days: Str) -> Calendar {
  var calendar = Calendar()
  calendar.mark(periods(days), :closed)
  calendar
}

// The rest is for generated tests. It's all small, so that stages, gaps and closed days often meet.

pub type Small = Int where 0 <= it <= 3
pub type Length = Int where 0 <= it <= 9

pub data StageShape {
  task: Task,
  pause: Small,
  length: Length,
  interval: Small,
  leeway: Small,
  mandatory: Small,
}

pub data Shape { stages: [StageShape; 4], gaps: [(Task, Task, Small); 3] }

// Each task's stages follow one another, so they never overlap.
pub fn Shape.recipe(self) -> Recipe {
  var stages = List<Stage>()
  for shape in @stages {
    from = shape.pause
      + if stages.last_where(each => each.task == shape.task) is some(last) {
        last.to + 1
      } else {
        0
      }

    stages.push(Stage {
      task: shape.task,
      from,
      to: from + shape.length,
      interval: shape.interval + 1,
      leeway: shape.leeway,
      mandatory: if shape.task == :turn { shape.mandatory } else { 0 },
    })
  }

  Recipe {
    name: "sample",
    stages,
    gaps: @gaps.map(((first, then, days)) => Gap { first, then, days }),
  }
}

pub type DayOfMarch = Int where 1 <= it <= 22
pub type Weekdays = List<Weekday> where it.size <= 6

pub data Closures { weekdays: Weekdays, ranges: [(DayOfMarch, Length, Status); 2] }

pub fn Closures.calendar(self) -> Calendar {
  var calendar = Calendar()
  calendar.mark(@weekdays.map(weekday => Period.weekly(weekday)), :closed)
  for (day, length, status) in @ranges {
    first = march(day)
    calendar.mark([:dates(DateRange { first, last: first.with_day(day + length) })], status)
  }

  calendar
}

// Small recipes and calendars for generated tests, in which stages, gaps and closed days often
// meet.
import time { Date }
import ./calendars { Calendar, DateRange, Period, Status, Weekday }
import ./recipes { Gap, Recipe, Stage, Task }

pub type Small = Int where 0 <= it <= 3
pub type Length = Int where 0 <= it <= 9

pub data StageShape {
  task: Task,
  pause: Small,
  length: Length,
  interval: Small,
  leeway: Small,
  mandatory: Small,
}

pub data Shape { stages: [StageShape; 4], gaps: [(Task, Task, Small); 3] }

// Each task's stages follow one another, so they never overlap.
pub fn Shape.recipe(self) -> Recipe {
  var stages = List<Stage>()
  for shape in @stages {
    from = shape.pause
      + if stages.last_where(each => each.task == shape.task) is some(last) {
        last.to + 1
      } else {
        0
      }

    stages.push(Stage {
      task: shape.task,
      from,
      to: from + shape.length,
      interval: shape.interval + 1,
      leeway: shape.leeway,
      mandatory: if shape.task == :turn { shape.mandatory } else { 0 },
    })
  }

  Recipe {
    name: "sample",
    stages,
    gaps: @gaps.map(((first, then, days)) => Gap { first, then, days }),
  }
}

pub type DayOfMarch = Int where 1 <= it <= 22
pub type Weekdays = List<Weekday> where it.size <= 6

pub data Closures { weekdays: Weekdays, ranges: [(DayOfMarch, Length, Status); 2] }

pub fn Closures.calendar(self) -> Calendar {
  var calendar = Calendar()
  calendar.mark(@weekdays.map(weekday => Period.weekly(weekday)), :closed)
  for (day, length, status) in @ranges {
    first = Date { year: 2026, month: 3, day }
    calendar.mark([:dates(DateRange { first, last: first.with_day(day + length) })], status)
  }

  calendar
}

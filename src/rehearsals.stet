// What happens to a wheel whose work is all done as planned. It's only for claims, and clashes.stet
// is what runs a rehearsal.
import ./giving_way { decide }
import ./jobs { Progress, Situation, noted }
import ./open_days { every_day }
import ./recipes { Age, Recipe }

// Where a wheel stands on the morning of `age`, if all that the planner asked for was done on its
// day, in a cave that's never closed.
pub spec fn rehearsed(recipe: Recipe, age: Int) -> Progress {
  decreases max(age, 0)

  day_before = Age.of(age - 1) else return Progress {}
  end_of_day(recipe, rehearsed(recipe, age - 1), day_before)
}

// The same, with the recipe and the open days.
pub spec fn rehearsal(recipe: Recipe, age: Int) -> Situation {
  Situation { recipe, days: every_day(), progress: rehearsed(recipe, age) }
}

// Whether things stand on the morning of `age` as they do in that rehearsal.
pub spec fn is_rehearsal(now: Situation, age: Int) -> Bool {
  identical(now.days, every_day()) and now.progress == rehearsed(now.recipe, age)
}

pub spec fn end_of_day(recipe: Recipe, progress: Progress, age: Age) -> Progress {
  decreases tasks_left(progress, age)

  job = decide(Situation { recipe, days: every_day(), progress }, age).job else return progress
  end_of_day(recipe, noted(recipe, progress, job.task(), age), age)
}

// How many tasks haven't been done at `age`. Each job lowers it, so a day's planning ends.
pub spec fn tasks_left(progress: Progress, age: Int) -> Int {
  (if progress.last_turn == age { 0 } else { 1 })
    + (if progress.last_brush == age { 0 } else { 1 })
    + (if progress.last_wash == age { 0 } else { 1 })
}

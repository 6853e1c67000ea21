// How soon a task may follow the work that's been done.
part specs/gaps

import ./jobs { Job, Progress, Slot, is_replanned }
import ./recipes { Age, Recipe, Task, calendar_days }

// Returns the first age at which `task` is far enough from the last time that `done` was done.
pub fn clear_of(recipe: Recipe, progress: Progress, done: Task, task: Task) -> Int {
  last = progress.last(done) else return 0
  last + recipe.gap(done, task)
}

// Returns the first age at which `task` is far enough from all the work that's been done.
pub fn clear_from(recipe: Recipe, progress: Progress, task: Task) -> Int {
  claim every age: Int {
    if age >= result { is_clear(recipe, progress, task, age) }
  }

  claim every age in 0..result { not is_clear(recipe, progress, task, age) }
  claim 0 <= result <= 2 * calendar_days

  var age = 0
  for done in Task.all { age = max(age, clear_of(recipe, progress, done, task)) }
  age
}

// The first day from `age` on which a job is due, and clear of the work that's been done.
pub fn ready_from(recipe: Recipe, progress: Progress, job: Job, age: Age) -> Int {
  max(max(age, job.due), clear_from(recipe, progress, job.task()))
}

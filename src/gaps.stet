// How soon a task may follow the work that's been done.
part specs/gaps

import ./jobs { Job, Situation, Slot, is_replanned }
import ./recipes { Age, Recipe, Task, calendar_days }

// Work is done within the calendar, and no gap is longer than the calendar, so every task is clear
// by this age. It's past every due date and closed day too, so each search for a day ends by then.
pub const last_clear_age = 2 * calendar_days

// Returns the first age at which `task` is far enough from the last time that `done` was done.
pub fn clear_of(now: Situation, done: Task, task: Task) -> Int {
  last = now.progress.last(done) else return 0
  last + now.recipe.gap(done, task)
}

// Returns the first age at which `task` is far enough from all the work that's been done.
pub fn clear_from(now: Situation, task: Task) -> Int {
  claim every age: Int {
    if age >= result { is_clear(now, task, age) }
  }

  claim every age in 0..result { not is_clear(now, task, age) }
  claim 0 <= result <= last_clear_age

  var age = 0
  for done in Task.all { age = max(age, clear_of(now, done, task)) }
  age
}

// The first day from `age` on which a job is due, and clear of the work that's been done.
pub fn due_and_clear_from(now: Situation, job: Job, age: Age) -> Int {
  max(max(age, job.due), clear_from(now, job.task()))
}

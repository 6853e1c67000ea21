// Puts jobs on days, so that the recipe's gaps are always kept.
//
// Each choice looks only at the day and the work done so far. So there's no stored plan to go
// stale, and someone who follows a plan is given the rest of the same plan the next day.
import ./jobs { Job, Progress, next_job }
import ./recipes { Age, Recipe, Task }

pub data Slot { job: Job, age: Int }

// Where orders are equally good, the first one wins.
const orders: [[Task; 3]; 6] = [
  [:turn, :brush, :wash],
  [:turn, :wash, :brush],
  [:brush, :turn, :wash],
  [:brush, :wash, :turn],
  [:wash, :turn, :brush],
  [:wash, :brush, :turn],
]

// Whether doing `first` and later `then`, this many days apart, breaks none of the recipe's gaps,
// and doesn't repeat a task on one day.
pub spec fn far_enough(recipe: Recipe, first: Task, then: Task, days: Int) -> Bool {
  days >= (if first == then { 1 } else { 0 }) and every gap in recipe.gaps {
    if gap.first == first and gap.then == then { days >= gap.days }
  }
}

// Whether `task` at `age` is far enough from all the work that's been done.
pub spec fn is_clear(recipe: Recipe, progress: Progress, task: Task, age: Int) -> Bool {
  every done: Task {
    if progress.last(done) is some(last) { far_enough(recipe, done, task, age - last) }
  }
}

// Returns the first age at which `task` is far enough from the last time that `done` was done.
fn clear_of(recipe: Recipe, progress: Progress, done: Task, task: Task) -> Int {
  last = progress.last(done) else return 0
  last + recipe.gap(done, task)
}

// Returns the first age at which `task` is far enough from all the work that's been done.
fn clear_from(recipe: Recipe, progress: Progress, task: Task) -> Int {
  claim every age: Int {
    if age >= result { is_clear(recipe, progress, task, age) }
  }

  var age = 0
  for done in Task.all { age = max(age, clear_of(recipe, progress, done, task)) }
  age
}

// Puts each task's next job on the first day from `age` that's possible in this order.
fn line_up(recipe: Recipe, progress: Progress, age: Age, order: [Task]) -> List<Slot> {
  claim every slot in result { is_clear(recipe, progress, slot.job.task(), slot.age) }

  var slots = List<Slot>()
  for task in order {
    job = next_job(recipe, progress, task, age) else continue
    var start = max(max(age, job.due), clear_from(recipe, progress, task))
    for earlier in slots {
      start = max(start, earlier.age + recipe.gap(earlier.job.task(), task))
    }

    slots.push(Slot { job, age: start })
  }

  slots
}

// Lower is better. A mandatory turn never waits for optional work. Next comes the job that's
// furthest past its deadline, so that frequent tasks can't keep a rare one waiting for ever.
fn cost(slots: [Slot]) -> (Int, Int, Int) {
  var mandatory_age = 0, worst_overrun = 0, total_delay = 0
  for slot in slots {
    if slot.job.is_mandatory() { mandatory_age = slot.age }
    worst_overrun = max(worst_overrun, slot.age - slot.job.deadline())
    total_delay += slot.age - slot.job.due
  }

  (mandatory_age, worst_overrun, total_delay)
}

// Lines up each task's next job, in the best of the possible orders.
fn best_line_up(recipe: Recipe, progress: Progress, age: Age) -> List<Slot> {
  claim every slot in result { is_clear(recipe, progress, slot.job.task(), slot.age) }

  best = orders.min_by(order => cost(line_up(recipe, progress, age, order)))
    else panic("there are six orders")
  line_up(recipe, progress, age, best)
}

// Returns the job to do next at `age`, or none if there's no more to do that day.
fn job_to_do(recipe: Recipe, progress: Progress, age: Age) -> Job? {
  claim if result is some(job) { is_clear(recipe, progress, job.task(), age) }

  // Nothing is due on most days, and this saves trying the orders.
  is_any_due =
    Task.all.any(task => next_job(recipe, progress, task, age) is some(job) and job.due <= age)
  if not is_any_due { return none }

  slot = try best_line_up(recipe, progress, age).first()
  if slot.age == age { slot.job } else { none }
}

// Whether each slot is far enough from the work that's been done, and from every slot before it.
pub spec fn keeps_gaps(recipe: Recipe, progress: Progress, slots: [Slot]) -> Bool {
  every at, slot in slots {
    is_clear(recipe, progress, slot.job.task(), slot.age) and every before in 0..at {
      far_enough(recipe, slots[before].job.task(), slot.job.task(), slot.age - slots[before].age)
    }
  }
}

// Plans the ages `from` to `to`, in the order that the jobs are to be done, and advances `progress`
// as if they were.
pub fn plan(recipe: Recipe, edit progress: Progress, from: Age, to: Age) -> List<Slot> {
  claim keeps_gaps(recipe, old progress, result)
  claim every slot in result { from <= slot.age <= to }

  var slots = List<Slot>(), age: Int = from
  while age <= to {
    invariant keeps_gaps(recipe, old progress, slots)
    invariant every slot in slots {
      progress.last(slot.job.task()) is some(last) and last >= slot.age
    }

    invariant every task: Task {
      if (old progress).last(task) is some(was) {
        progress.last(task) is some(last) and last >= was
      }
    }

    if job_to_do(recipe, progress, age) is some(job) {
      slots.push(Slot { job, age })
      progress.note(recipe, job.task(), age)
    } else {
      age += 1
    }
  }

  slots
}

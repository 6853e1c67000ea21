// What it means to keep the gaps.
part of gaps

// Whether doing `first` and later `then`, this many days apart, breaks none of the recipe's gaps,
// and doesn't repeat a task on one day.
pub spec fn far_enough(recipe: Recipe, first: Task, then: Task, days: Int) -> Bool {
  days >= (if first == then { 1 } else { 0 }) and every gap in recipe.gaps {
    if gap.first == first and gap.then == then { days >= gap.days }
  }
}

// Whether `task` at `age` is far enough from all the work that's been done.
pub spec fn is_clear(now: Situation, task: Task, age: Int) -> Bool {
  every done: Task {
    if now.progress.last(done) is some(last) { far_enough(now.recipe, done, task, age - last) }
  }
}

// Whether the job is due by `age`, and the gaps allow it then.
pub spec fn may_do(now: Situation, job: Job, age: Int) -> Bool {
  age >= job.due and is_replanned(now.recipe, now.progress, job) and is_clear(now, job.task(), age)
}

// Whether each slot is far enough from the work that's been done, and from every slot before it.
pub spec fn keeps_gaps(now: Situation, slots: [Slot]) -> Bool {
  every at, slot in slots {
    is_clear(now, slot.job.task(), slot.age) and every before in 0..at {
      far_enough(
        now.recipe,
        slots[before].job.task(),
        slot.job.task(),
        slot.age - slots[before].age,
      )
    }
  }
}

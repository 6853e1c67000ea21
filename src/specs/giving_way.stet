// The terms in which claims speak of free days, and of jobs that wait.
part of giving_way

// Whether doing the task on `day` keeps the gaps to and from each turn that's owed at `age`.
spec fn fits_owed_turns(
  recipe: Recipe,
  days: OpenDays,
  progress: Progress,
  task: Task,
  age: Age,
  day: Int,
) -> Bool {
  decreases calendar_days - (progress.last_turn else -1)
  claim if day >= 2 * calendar_days { result }
  claim if recipe.gap(task, :turn) == 0 and recipe.gap(:turn, task) == 0 { result }

  (turn_day, paid) = pay_turn(recipe, days, progress, age) else return true
  day + recipe.gap(task, :turn) <= turn_day
    or (day >= turn_day + recipe.gap(:turn, task)
      and fits_owed_turns(recipe, days, paid, task, age, day))
}

// Whether the cave is open on `day`, and, in a careful choice, the owed turns leave it to the task.
spec fn is_free(
  recipe: Recipe,
  days: OpenDays,
  progress: Progress,
  task: Task,
  age: Age,
  care: Care,
  day: Int,
) -> Bool {
  not is_closed_at(days, day)
    and (care == :plain or task == :turn or fits_owed_turns(recipe, days, progress, task, age, day))
}

// The first free day from `from` on.
spec fn next_free(
  recipe: Recipe,
  days: OpenDays,
  progress: Progress,
  task: Task,
  age: Age,
  care: Care,
  from: Int,
) -> Int {
  opaque

  decreases max(2 * calendar_days - from, 0)
  claim from <= result <= max(from, 2 * calendar_days)
  claim is_free(recipe, days, progress, task, age, care, result)
  claim every day: Int {
    if from <= day < result { not is_free(recipe, days, progress, task, age, care, day) }
  }

  claim if care == :plain or task == :turn { result == next_open(days, from) }

  if is_free(recipe, days, progress, task, age, care, from) {
    from
  } else {
    next_free(recipe, days, progress, task, age, care, from + 1)
  }
}

// That day for the task's coming job, if it has one.
pub spec fn first_chance(
  recipe: Recipe,
  days: OpenDays,
  progress: Progress,
  task: Task,
  age: Age,
  care: Care,
) -> Int? {
  claim if result is some(day) { age <= day <= 2 * calendar_days }

  earliest(
    recipe,
    days,
    progress,
    try coming_job(recipe, days, progress, task, age, care),
    age,
    care,
  )
}

// Whether doing `task` at `age` would put off the coming job of another task, by the gap between
// them. A job that will be dropped before it can be done doesn't count.
spec fn puts_off(
  recipe: Recipe,
  days: OpenDays,
  progress: Progress,
  task: Task,
  other: Task,
  age: Age,
  care: Care,
) -> Bool {
  job = coming_job(recipe, days, progress, other, age, care) else return false
  day = earliest(recipe, days, progress, job, age, care)
  other != task and day < age + recipe.gap(task, other) and lasts_until(days, progress, job, day)
}

// Whether `task` is in the way of a job that can't be done yet, or of one that's in the way of such
// a job. So two jobs never just wait for each other.
spec fn may_give_way(
  recipe: Recipe,
  days: OpenDays,
  progress: Progress,
  task: Task,
  age: Age,
  care: Care,
) -> Bool {
  any other: Task {
    puts_off(recipe, days, progress, task, other, age, care)
      and (first_chance(recipe, days, progress, other, age, care) != age or any third: Task {
        puts_off(recipe, days, progress, other, third, age, care)
          and first_chance(recipe, days, progress, third, age, care) != age
      })
  }
}

// Whether the cave is closed at `age`, or each job that's due is inside a gap, or else is optional
// and has to give way.
pub spec fn is_day_done(recipe: Recipe, days: OpenDays, progress: Progress, age: Age) -> Bool {
  is_closed_at(days, age) or every job: Job {
    if is_asked_for(recipe, days, progress, job, age)
        and job.due <= age
        and is_clear(recipe, progress, job.task(), age) {
      not job.is_mandatory()
        and any care: Care { may_give_way(recipe, days, progress, job.task(), age, care) }
    }
  }
}

// Whether a choice that `job_to_do` goes by has nothing for `age`. Each job that could be done then
// has another that it would put off.
pub spec fn has_reasons_to_wait(
  recipe: Recipe,
  days: OpenDays,
  progress: Progress,
  age: Age,
) -> Bool {
  choose_job(recipe, days, progress, age, :plain) is none
    or (is_contested(recipe, days, progress, age)
      and choose_job(recipe, days, progress, age, :careful) is none)
}

// Whether a job of a stage that has begun is marked as mandatory just if it's a turn that's owed.
spec fn pays_debt(recipe: Recipe, progress: Progress, job: Job, age: Int) -> Bool {
  (job.is_mandatory() and job.stage.from <= age)
    == (job.task() == :turn and owes_turn(recipe, progress, age))
}

// Whether doing `task` at `age` takes away no day on which a mandatory turn could have been done,
// even one from a stage that's yet to begin.
pub spec fn spares_turn(
  recipe: Recipe,
  days: OpenDays,
  progress: Progress,
  task: Task,
  age: Int,
) -> Bool {
  every job: Job {
    every day: Age {
      if age <= day
          and is_owed(recipe, progress, job, day)
          and job.due <= day
          and not is_closed_at(days, day)
          and is_clear(recipe, progress, :turn, day) {
        far_enough(recipe, task, :turn, day - age)
      }
    }
  }
}

// Decides what to do next on a day.
part of giving_way

// Returns the job to do next at `age`, or none if there's no more to do that day.
pub fn job_to_do(recipe: Recipe, days: OpenDays, progress: Progress, age: Age) -> Job? {
  claim never panics
  claim terminates
  claim if result is some(job) {
    may_do(recipe, progress, job, age) and pays_debt(recipe, progress, job, age)
  }

  claim if is_in_order(recipe.stages) and result is some(job) {
    is_asked_for(recipe, days, progress, job, age)
  }

  // No brushing or wash puts off a mandatory turn.
  claim if is_in_order(recipe.stages) and result is some(job) and job.task() != :turn {
    spares_turn(recipe, days, progress, job.task(), age)
  }

  claim if is_in_order(recipe.stages) and result is none {
    is_day_done(recipe, days, progress, age)
  }

  claim if result is none { has_reasons_to_wait(recipe, days, progress, age) }

  claim if is_closed_at(days, age) { result is none }

  // On most days, there's nothing for a careful choice to weigh.
  if not is_contested(recipe, days, progress, age) {
    return choose_job(recipe, days, progress, age, :plain)
  }

  // If nothing is late, the two choices can differ only while a mandatory turn is still to come.
  careful = choose_job(recipe, days, progress, age, :careful)
  if next_mandatory_turn(recipe, progress) is none { return careful }

  plain = choose_job(recipe, days, progress, age, :plain)
  if plain != careful and is_on_plain_plan(recipe, days, progress, age) { plain } else { careful }
}

// Whether an optional job that's due at `age` might put off another.
pub fn is_contested(recipe: Recipe, days: OpenDays, progress: Progress, age: Age) -> Bool {
  recipe.gaps.any(gap => {
    gap.first != gap.then
      and next_job(recipe, days, progress, gap.first, age) is some(first)
      and first.due <= age
      and not first.is_mandatory()
      and next_job(recipe, days, progress, gap.then, age) is some(then)
      and then.due < age + gap.days
      and not then.is_mandatory()
  })
}

// Whether plain choices, from the wheel's start, lead to just this progress at `age`, and leave no
// job late before or after it.
fn is_on_plain_plan(recipe: Recipe, days: OpenDays, progress: Progress, age: Age) -> Bool {
  claim never panics
  claim terminates

  var planned = Progress {}, has_met = false
  for day in 0..=calendar_days {
    // Each task is done at most once a day.
    for _ in Task.all {
      if day == age and planned == progress { has_met = true }
      job = choose_job(recipe, days, planned, day, :plain) else break
      planned = supposing(recipe, planned, job.task(), day) else return false
    }

    leaves_one_late = Task.all.any(
      task => next_job(recipe, days, planned, task, day) is some(job) and job.deadline() <= day
    )
    if leaves_one_late or (day == age and not has_met) { return false }
    if has_no_jobs_left(recipe, days, planned, day) { break }
  }

  has_met
}

// Returns the first job in the best line-up that can be done at `age` and is in nobody's way.
pub fn choose_job(
  recipe: Recipe,
  days: OpenDays,
  progress: Progress,
  age: Age,
  care: Care,
) -> Job? {
  claim never panics
  claim terminates
  claim if result is some(job) {
    may_do(recipe, progress, job, age) and pays_debt(recipe, progress, job, age)
  }

  claim if is_in_order(recipe.stages) and result is some(job) {
    is_asked_for(recipe, days, progress, job, age)
  }

  // No brushing or wash puts off a mandatory turn.
  claim if is_in_order(recipe.stages) and result is some(job) and job.task() != :turn {
    spares_turn(recipe, days, progress, job.task(), age)
  }

  claim if is_in_order(recipe.stages) and result is none {
    is_day_done(recipe, days, progress, age)
  }

  claim if result is none {
    every task: Task {
      if first_chance(recipe, days, progress, task, age, :plain) == age {
        first_put_off(
          recipe,
          days,
          progress,
          best_line_up(recipe, days, progress, age, care),
          task,
          age,
          care,
        ) is not none
      }
    }
  }

  claim if is_closed_at(days, age) { result is none }

  if days.is_closed(age) { return none }

  // Nothing is due on most days, and this saves trying the orders.
  is_any_due = Task.all.any(
    task => next_job(recipe, days, progress, task, age) is some(job) and job.due <= age
  )
  if not is_any_due { return none }

  slots = best_line_up(recipe, days, progress, age, care)

  // A job that's lined up first, and for today, is in nobody's way.
  prove if slots.first() is some(first) and first.age == age {
    first_put_off(recipe, days, progress, slots, first.job.task(), age, care) is none
  }

  chosen = slots.first_where(slot => {
    task = slot.job.task()
    max(slot.job.due, clear_from(recipe, progress, task)) <= age
      and first_put_off(recipe, days, progress, slots, task, age, care) is none
  })

  if chosen is some(slot) {
    prove earliest(recipe, days, progress, slot.job, age, care) == age
    prove coming_job(recipe, days, progress, slot.job.task(), age, care) == slot.job
    prove if is_in_order(recipe.stages) or slot.job.task() == :turn {
      next_job(recipe, days, progress, slot.job.task(), age) == slot.job
    }

    prove if is_in_order(recipe.stages) and slot.job.task() != :turn {
      spares_turn(recipe, days, progress, slot.job.task(), age)
    } by {
      spares_lined_up_turn(recipe, days, progress, age, care, slots, slot.job.task())
    }

    return slot.job
  }

  prove every slot in slots { slot.age > age }
  prove every task: Task {
    if first_chance(recipe, days, progress, task, age, :plain) == age {
      next_job(recipe, days, progress, task, age) is some(job)
        and ready_from(recipe, progress, job, age) == age
        and (first_free(recipe, days, progress, task, age, care, age) > age
          or (coming_job(recipe, days, progress, task, age, care) == job
            and slots.any(slot => slot.job == job)))
    }
  }

  proof leaves_day_done(recipe, days, progress, age, care, slots)
  none
}

// Why a rehearsal can stop early, and what follows from one that finds no clash.
part of clashes

// Whether every stage is over, and no job is left.
spec fn is_finished(now: Situation, age: Age) -> Bool {
  (every stage in now.recipe.stages { stage.to <= age })
    and every task: Task { now.next_job(task, age) is none }
}

proof fn stays_finished(recipe: Recipe, age: Age, later: Age) {
  require is_in_order(recipe.stages)
    and age <= later
    and is_finished(rehearsal(recipe, age + 1), age)
  decreases later
  claim is_finished(rehearsal(recipe, later + 1), later)

  if age < later {
    stays_finished(recipe, age, later - 1)
    prove is_finished(rehearsal(recipe, later), later)
  }
}

// On such a recipe, no job that's due in the morning is already late.
pub proof fn is_never_behind(recipe: Recipe) {
  claim every age: Age {
    every job: Job {
      if can_be_followed_on_time(recipe)
          and rehearsal(recipe, age).is_asked_for(job, age)
          and job.due <= age {
        not is_late(job, age)
      }
    }
  } by {
    starts_each_day_on_time(recipe, job, age)
  }
}

proof fn starts_each_day_on_time(recipe: Recipe, job: Job, age: Age) {
  require can_be_followed_on_time(recipe) and rehearsal(recipe, age).is_asked_for(job, age)
  claim job.due > age or not is_late(job, age)

  now = rehearsal(recipe, age)
  if job.due < age {
    // It was left from the day before, when it still had a day to spare.
    prove now.next_job(job.task(), age - 1) is some(before)
      and now.is_asked_for(before, age - 1)
      and now.is_asked_for(before, age)
      and before == job
  }
}

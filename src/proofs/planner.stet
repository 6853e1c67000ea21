// Why a plan can stop early.
part of planner

// Once no task has a job, none ever will, so the rest of a plan is empty.
proof fn stays_without_jobs(
  recipe: Recipe,
  days: OpenDays,
  progress: Progress,
  age: Age,
  later: Age,
) {
  require age <= later and has_no_jobs_left(recipe, days, progress, age)
  decreases later
  claim has_no_jobs_left(recipe, days, progress, later)
  claim job_to_do(recipe, days, progress, later) is none
  claim if is_rehearsal(recipe, days, progress, age + 1) {
    progress == rehearsed(recipe, later + 1)
  }

  if age < later {
    stays_without_jobs(recipe, days, progress, age, later - 1)
    prove every task: Task { next_job(recipe, days, progress, task, later) is none }
  }
}

// Why a plan can stop early.
part of planner

// Once no task has a job, none ever will, so the rest of a plan is empty.
proof fn stays_without_jobs(now: Situation, age: Age, later: Age) {
  require age <= later and now.has_no_jobs_left(age)
  decreases later
  claim now.has_no_jobs_left(later)
  claim decide(now, later).job is none
  claim every rulebook: Rulebook { Choice(now, later, rulebook).choose_job() is none }
  claim if is_rehearsal(now, age + 1) { now.progress == rehearsed(now.recipe, later + 1) }

  if age < later {
    stays_without_jobs(now, age, later - 1)
    prove every task: Task { now.next_job(task, later) is none }
  }
}

// The terms in which claims speak of free days, and of jobs that wait.
part of giving_way

// Whether doing the task on `day` keeps the gaps to and from each turn that's owed at `age`.
spec fn fits_owed_turns(now: Situation, task: Task, age: Age, day: Int) -> Bool {
  decreases calendar_days - (now.progress.last_turn else -1)
  claim if day >= last_clear_age { result }
  claim if now.recipe.gap(task, :turn) == 0 and now.recipe.gap(:turn, task) == 0 { result }

  (turn_day, paid) = pay_turn(now, age) else return true
  day + now.recipe.gap(task, :turn) <= turn_day
    or (day >= turn_day + now.recipe.gap(:turn, task) and fits_owed_turns(paid, task, age, day))
}

// Whether the cave is open on `day`, and any owed turns that count leave it to the task.
spec fn Choice.is_free(self, task: Task, day: Int) -> Bool {
  not is_closed_at(@now.days, day)
    and (not @rulebook.counts_owed_turns or task == :turn or fits_owed_turns(@now, task, @age, day))
}

// What `first_free_day` has to return, found by trying each day in turn.
spec fn Choice.slow_first_free_day(self, task: Task, from: Int) -> Int {
  opaque

  decreases max(last_clear_age - from, 0)
  claim from <= result <= max(from, last_clear_age)
  claim @is_free(task, result)
  claim every day: Int {
    if from <= day < result { not @is_free(task, day) }
  }

  claim if not @rulebook.counts_owed_turns or task == :turn { result == next_open(@now.days, from) }

  if @is_free(task, from) { from } else { @slow_first_free_day(task, from + 1) }
}

// The day that the task's contender would get if it went first, or none if it has no contender.
spec fn Choice.contender_day(self, task: Task) -> Int? {
  claim if result is some(day) { @age <= day <= last_clear_age }

  @day_if_first(try @contender(task))
}

// Whether doing `task` at `age` would put off the contender of another task, by the gap between
// them. A job that will be dropped before it can be done doesn't count.
spec fn Choice.puts_off(self, task: Task, other: Task) -> Bool {
  job = @contender(other) else return false
  day = @day_if_first(job)
  other != task and day < @age + @now.recipe.gap(task, other) and @now.lasts_until(job, day)
}

// Whether `task` is in the way of a job that can't be done yet, or of one that's in the way of such
// a job. So two jobs never just wait for each other.
spec fn Choice.may_give_way(self, task: Task) -> Bool {
  any other: Task {
    @puts_off(task, other)
      and (@contender_day(other) != @age
        or any third: Task { @puts_off(other, third) and @contender_day(third) != @age })
  }
}

// Whether the cave is closed at `age`, or each job that's due is inside a gap, or else is optional
// and has to give way.
pub spec fn is_day_done(now: Situation, age: Age) -> Bool {
  is_closed_at(now.days, age) or every job: Job {
    if now.is_asked_for(job, age) and job.due <= age and is_clear(now, job.task(), age) {
      not job.is_mandatory()
        and any rulebook: Rulebook { Choice(now, age, rulebook).may_give_way(job.task()) }
    }
  }
}

// Whether a job of a stage that has begun is marked as mandatory just if it's a turn that's owed.
spec fn pays_debt(now: Situation, job: Job, age: Int) -> Bool {
  (job.is_mandatory() and job.stage.from <= age)
    == (job.task() == :turn and owes_turn(now.recipe, now.progress, age))
}

// Whether doing `task` at `age` takes away no day on which a mandatory turn could have been done,
// even one from a stage that's yet to begin.
pub spec fn spares_turn(now: Situation, task: Task, age: Int) -> Bool {
  every job: Job {
    every day: Age {
      if age <= day
          and now.is_owed(job, day)
          and job.due <= day
          and not is_closed_at(now.days, day)
          and is_clear(now, :turn, day) {
        far_enough(now.recipe, task, :turn, day - age)
      }
    }
  }
}

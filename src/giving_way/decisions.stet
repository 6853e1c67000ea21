// Decides what to do next on a day.
part of giving_way

// Returns the job to do next at `age`, or none if there's no more to do that day.
pub fn job_to_do(now: Situation, age: Age) -> Job? {
  claim never panics
  claim terminates
  claim if result is some(job) { may_do(now, job, age) and pays_debt(now, job, age) }

  claim if is_in_order(now.recipe.stages) and result is some(job) { now.is_asked_for(job, age) }

  // No brushing or wash puts off a mandatory turn.
  claim if is_in_order(now.recipe.stages) and result is some(job) and job.task() != :turn {
    spares_turn(now, job.task(), age)
  }

  claim if is_in_order(now.recipe.stages) and result is none { is_day_done(now, age) }

  claim if result is none { has_reasons_to_wait(now, age) }

  claim if is_closed_at(now.days, age) { result is none }

  // On most days, there's nothing for the other rules to weigh.
  if not is_contested(now, age) { return Choice(now, age, :on_time).choose_job() }

  // If nothing is late, the two rulebooks can differ only while a mandatory turn is still to come.
  replanning = Choice(now, age, :replanning).choose_job()
  if now.next_mandatory_turn() is none { return replanning }

  on_time = Choice(now, age, :on_time).choose_job()
  if on_time != replanning and follows_on_time_plan(now, age) { on_time } else { replanning }
}

// Whether an optional job that's due at `age` might put off another.
pub fn is_contested(now: Situation, age: Age) -> Bool {
  now.recipe.gaps.any(gap => {
    gap.first != gap.then
      and now.next_job(gap.first, age) is some(first)
      and first.due <= age
      and not first.is_mandatory()
      and now.next_job(gap.then, age) is some(then)
      and then.due < age + gap.days
      and not then.is_mandatory()
  })
}

// Whether the `on_time` rulebook's choices, from the wheel's start, lead to just this progress at
// `age`, and leave no job late before or after it.
fn follows_on_time_plan(now: Situation, age: Age) -> Bool {
  claim never panics
  claim terminates

  var planned = Situation { ..now, progress: Progress {} }, has_met = false
  for day in 0..=calendar_days {
    // Each task is done at most once a day.
    for _ in Task.all {
      if day == age and planned.progress == now.progress { has_met = true }
      job = Choice(planned, day, :on_time).choose_job() else break
      planned = supposing(planned, job.task(), day) else return false
    }

    leaves_one_late =
      Task.all.any(task => planned.next_job(task, day) is some(job) and job.deadline() <= day)
    if leaves_one_late or (day == age and not has_met) { return false }
    if planned.has_no_jobs_left(day) { break }
  }

  has_met
}

// Returns the first job in the best line-up that can be done at `age` and is in nobody's way.
pub fn Choice.choose_job(self) -> Job? {
  claim never panics
  claim terminates
  claim if result is some(job) { may_do(@now, job, @age) and pays_debt(@now, job, @age) }

  claim if is_in_order(@now.recipe.stages) and result is some(job) { @now.is_asked_for(job, @age) }

  // No brushing or wash puts off a mandatory turn.
  claim if is_in_order(@now.recipe.stages) and result is some(job) and job.task() != :turn {
    spares_turn(@now, job.task(), @age)
  }

  claim if is_in_order(@now.recipe.stages) and result is none { is_day_done(@now, @age) }

  claim if result is none {
    every task: Task {
      if Choice(@now, @age, :on_time).first_chance(task) == @age {
        @first_put_off(@best_line_up(), task) is not none
      }
    }
  }

  claim if is_closed_at(@now.days, @age) { result is none }

  if @now.days.is_closed(@age) { return none }

  // Nothing is due on most days, and this saves trying the orders.
  is_any_due = Task.all.any(task => @now.next_job(task, @age) is some(job) and job.due <= @age)
  if not is_any_due { return none }

  slots = @best_line_up()

  // A job that's lined up first, and for today, is in nobody's way.
  prove if slots.first() is some(first) and first.age == @age {
    @first_put_off(slots, first.job.task()) is none
  }

  chosen = slots.first_where(slot => {
    task = slot.job.task()
    max(slot.job.due, clear_from(@now, task)) <= @age and @first_put_off(slots, task) is none
  })

  if chosen is some(slot) {
    prove @earliest(slot.job) == @age
    prove @coming_job(slot.job.task()) == slot.job
    prove if is_in_order(@now.recipe.stages) or slot.job.task() == :turn {
      @now.next_job(slot.job.task(), @age) == slot.job
    }

    prove if is_in_order(@now.recipe.stages) and slot.job.task() != :turn {
      spares_turn(@now, slot.job.task(), @age)
    } by {
      @spares_lined_up_turn(slots, slot.job.task())
    }

    return slot.job
  }

  prove every slot in slots { slot.age > @age }
  prove every task: Task {
    if Choice(@now, @age, :on_time).first_chance(task) == @age {
      @now.next_job(task, @age) is some(job)
        and ready_from(@now, job, @age) == @age
        and (@first_free(task, @age) > @age
          or (@coming_job(task) == job and slots.any(slot => slot.job == job)))
    }
  }

  proof @leaves_day_done(slots)
  none
}

// Decides what to do next on a day.
part of giving_way

// The job to do next, or none if there's no more to do that day, and the rulebook that says so.
pub data Decision { job: Job?, rulebook: Rulebook }

fn decide_by(rulebook: Rulebook, now: Situation, age: Age) -> Decision {
  Decision { job: Choice(now, age, rulebook).choose_job(), rulebook }
}

// Decides what to do next at `age`. If two optional jobs are in each other's way, a wheel that's
// following an on-time plan stays on it, and any other is replanned.
pub fn decide(now: Situation, age: Age) -> Decision {
  claim never panics
  claim terminates
  claim result.job == Choice(now, age, result.rulebook).choose_job()
  claim if result.job is some(job) { may_do(now, job, age) and pays_debt(now, job, age) }
  claim if is_in_order(now.recipe.stages) and result.job is some(job) { now.is_asked_for(job, age) }

  // No brushing or wash puts off a mandatory turn.
  claim if is_in_order(now.recipe.stages) and result.job is some(job) and job.task() != :turn {
    spares_turn(now, job.task(), age)
  }

  claim if is_in_order(now.recipe.stages) and result.job is none { is_day_done(now, age) }
  claim if is_closed_at(now.days, age) { result.job is none }

  // On most days replanning has nothing to weigh, and it's the slower of the two.
  if not is_contested(now, age) { return decide_by(:on_time, now, age) }

  // If nothing is late, the two rulebooks can differ only while a mandatory turn is still to come.
  replanned = decide_by(:replanning, now, age)
  if now.next_mandatory_turn() is none { return replanned }

  on_time = decide_by(:on_time, now, age)
  keeps_plan = on_time.job != replanned.job and follows_on_time_plan(now, age)
  if keeps_plan { on_time } else { replanned }
}

// Whether an optional job that's due at `age` might put off another.
fn is_contested(now: Situation, age: Age) -> Bool {
  now.recipe.gaps.any(gap => {
    gap.first != gap.then
      and now.next_job(gap.first, age) is some(first)
      and first.due <= age
      and not first.is_mandatory()
      and now.next_job(gap.then, age) is some(then)
      and then.due < age + gap.days
      and not then.is_mandatory()
  })
}

// Whether the `on_time` rulebook's choices, from the wheel's start, lead to just this progress at
// `age`, and leave no job late before or after it.
fn follows_on_time_plan(now: Situation, age: Age) -> Bool {
  claim never panics
  claim terminates

  var planned = Situation { ..now, progress: Progress {} }, has_met = false
  for day in 0..=calendar_days {
    // Each task is done at most once a day.
    for _ in Task.all {
      if day == age and planned.progress == now.progress { has_met = true }
      job = Choice(planned, day, :on_time).choose_job() else break
      planned = supposing(planned, job.task(), day) else return false
    }

    leaves_one_late =
      Task.all.any(task => planned.next_job(task, day) is some(job) and job.deadline() <= day)
    if leaves_one_late or (day == age and not has_met) { return false }
    if planned.has_no_jobs_left(day) { break }
  }

  has_met
}

// Returns the first job in the best line-up that can be done at `age` and is in nobody's way.
pub fn Choice.choose_job(self) -> Job? {
  claim never panics
  claim terminates
  claim if result is some(job) { may_do(@now, job, @age) and pays_debt(@now, job, @age) }

  claim if is_in_order(@now.recipe.stages) and result is some(job) { @now.is_asked_for(job, @age) }

  // No brushing or wash puts off a mandatory turn.
  claim if is_in_order(@now.recipe.stages) and result is some(job) and job.task() != :turn {
    spares_turn(@now, job.task(), @age)
  }

  claim if is_in_order(@now.recipe.stages) and result is none { is_day_done(@now, @age) }

  claim if result is none {
    every task: Task {
      if Choice(@now, @age, :on_time).contender_day(task) == @age {
        @first_put_off(@best_line_up(), task) is not none
      }
    }
  }

  claim if is_closed_at(@now.days, @age) { result is none }

  if @now.days.is_closed(@age) { return none }

  // Nothing is due on most days, and this saves trying the orders.
  is_any_due = Task.all.any(task => @now.next_job(task, @age) is some(job) and job.due <= @age)
  if not is_any_due { return none }

  slots = @best_line_up()

  // A job that's lined up first, and for today, is in nobody's way.
  prove if slots.first() is some(first) and first.age == @age {
    @first_put_off(slots, first.job.task()) is none
  }

  chosen = slots.first_where(slot => {
    task = slot.job.task()
    max(slot.job.due, clear_from(@now, task)) <= @age and @first_put_off(slots, task) is none
  })

  if chosen is some(slot) {
    prove @day_if_first(slot.job) == @age

    prove if is_in_order(@now.recipe.stages) and slot.job.task() != :turn {
      spares_turn(@now, slot.job.task(), @age)
    } by {
      @spares_lined_up_turn(slots, slot.job.task())
    }

    return slot.job
  }

  prove every slot in slots { slot.age > @age }
  prove every task: Task {
    if Choice(@now, @age, :on_time).contender_day(task) == @age {
      @now.next_job(task, @age) is some(job)
        and due_and_clear_from(@now, job, @age) == @age
        and (@first_free_day(task, @age) > @age
          or (@contender(task) == job and slots.any(slot => slot.job == job)))
    }
  }

  proof @leaves_day_done(slots)
  none
}

// Returns the task that a job gives way to, when it's due and clear but nothing was chosen.
pub fn Choice.gives_way_to(self, job: Job) -> Task {
  proved require @choose_job() is none and not is_closed_at(@now.days, @age)
  proved require @now.next_job(job.task(), @age) == job
  proved require job.due <= @age and is_clear(@now, job.task(), @age)
  claim never panics

  prove Choice(@now, @age, :on_time).contender(job.task()) == job
  @first_put_off(@best_line_up(), job.task())
    else panic("a job that's due, clear and in nobody's way is done")
}

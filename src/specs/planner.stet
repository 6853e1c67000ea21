// The terms in which claims speak of a plan.
part of planner

pub spec fn is_mandatory_turn(job: Job) -> Bool { job.task() == :turn and job.is_mandatory() }

// What `progress` becomes when each slot's job is done on its day.
pub spec fn after(recipe: Recipe, progress: Progress, slots: [Slot]) -> Progress {
  claim every task: Task {
    if (every slot in slots { slot.job.task() != task }) { agree_on(task, progress, result) }
  }

  last = slots.last() else return progress
  noted(recipe, after(recipe, progress, slots[..slots.size - 1]), last.job.task(), last.age)
}

// The situation once each slot's job is done on its day.
pub spec fn once_done(now: Situation, slots: [Slot]) -> Situation {
  Situation { ..now, progress: after(now.recipe, now.progress, slots) }
}

// Whether each slot has a job that the recipe asks for and that's due, once the slots before it are
// done.
pub spec fn has_only_due_jobs(now: Situation, slots: [Slot]) -> Bool {
  every at, slot in slots {
    slot.job.due <= slot.age and once_done(now, slots[..at]).is_asked_for(slot.job, slot.age)
  }
}

// Whether the turn that's owed at `from` is planned for the first open day, up to `to`, on which
// it's due and clear of the work that's been done. So nothing else in the plan puts it off.
pub spec fn is_prompt(now: Situation, from: Int, to: Int, slots: [Slot]) -> Bool {
  every job: Job {
    every day in from..=to {
      if now.is_owed(job, from)
          and job.due <= day
          and not is_closed_at(now.days, day)
          and is_clear(now, :turn, day) {
        slots.any(slot => slot.job == job and slot.age <= day)
      }
    }
  }
}

// Whether no brushing or wash puts off a mandatory turn, once the slots before it are done.
pub spec fn spares_mandatory_turns(now: Situation, slots: [Slot]) -> Bool {
  every at, slot in slots {
    slot.job.task() == :turn or spares_turn(once_done(now, slots[..at]), slot.job.task(), slot.age)
  }
}

// Whether the slots leave nothing that should have been done, at the end of any day from `from` to
// `to`.
pub spec fn leaves_nothing_out(now: Situation, from: Int, to: Int, slots: [Slot]) -> Bool {
  every day: Age {
    if from <= day <= to {
      is_day_done(once_done(now, slots.filter(slot => slot.age <= day)), day)
    }
  }
}

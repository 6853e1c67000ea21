// The terms in which claims speak of an agenda.
part of agendas

// Whether the task belongs on the list at `age`, since it has a job that's due or a turn that's
// owed.
pub spec fn has_work(
  recipe: Recipe,
  days: OpenDays,
  progress: Progress,
  task: Task,
  age: Int,
) -> Bool {
  next_job(recipe, days, progress, task, age) is some(job)
    and job.stage.from <= age
    and (job.due <= age or job.is_mandatory())
}

pub spec fn has_mandatory_turn(agenda: Agenda) -> Bool {
  agenda.to_do.any(slot => is_mandatory_turn(slot.job))
    or agenda.waiting.any(each => is_mandatory_turn(each.job))
}

// Whether the agenda has each job that's due, and its work leaves nothing that should have been
// done.
pub spec fn lists_all_that_is_due(
  recipe: Recipe,
  days: OpenDays,
  progress: Progress,
  agenda: Agenda,
  age: Age,
) -> Bool {
  is_day_done(recipe, days, after(recipe, progress, agenda.to_do), age) and every job: Job {
    if is_asked_for(recipe, days, progress, job, age) and job.due <= age {
      agenda.to_do.any(slot => slot.job == job) or agenda.waiting.any(each => each.job == job)
    }
  }
}

// Whether each job on the agenda is one that the recipe asks for, and is due. But a mandatory turn
// may wait for its due date.
pub spec fn lists_only_asked_for(
  recipe: Recipe,
  days: OpenDays,
  progress: Progress,
  agenda: Agenda,
  age: Int,
) -> Bool {
  (every slot in agenda.to_do {
    slot.job.due <= age and is_asked_for(recipe, days, progress, slot.job, age)
  })
    and every each in agenda.waiting {
      is_asked_for(recipe, days, progress, each.job, age)
        and (each.job.due <= age or each.job.is_mandatory())
    }
}

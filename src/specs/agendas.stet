// The terms in which claims speak of an agenda.
part of agendas

// Whether the task belongs on the list at `age`, since it has a job that's due or a turn that's
// owed.
pub spec fn has_work(now: Situation, task: Task, age: Int) -> Bool {
  now.next_job(task, age) is some(job)
    and job.stage.from <= age
    and (job.due <= age or job.is_mandatory())
}

pub spec fn has_mandatory_turn(agenda: Agenda) -> Bool {
  agenda.to_do.any(slot => is_mandatory_turn(slot.job))
    or agenda.waiting.any(each => is_mandatory_turn(each.job))
}

// Whether the agenda has each job that's due, and its work leaves nothing that should have been
// done.
pub spec fn lists_all_that_is_due(now: Situation, agenda: Agenda, age: Age) -> Bool {
  is_day_done(once_done(now, agenda.to_do), age) and every job: Job {
    if now.is_asked_for(job, age) and job.due <= age {
      agenda.to_do.any(slot => slot.job == job) or agenda.waiting.any(each => each.job == job)
    }
  }
}

// Whether each job on the agenda is one that the recipe asks for, and is due. But a mandatory turn
// may wait for its due date.
pub spec fn lists_only_asked_for(now: Situation, agenda: Agenda, age: Int) -> Bool {
  (every slot in agenda.to_do { slot.job.due <= age and now.is_asked_for(slot.job, age) })
    and every each in agenda.waiting {
      now.is_asked_for(each.job, age) and (each.job.due <= age or each.job.is_mandatory())
    }
}

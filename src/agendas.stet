// One day's list: the work to do, and the jobs that wait, with the reason for each.
part specs/agendas

import ./gaps { clear_of, keeps_gaps }
import ./giving_way {
  Care, best_line_up, choose_job, coming_job, first_chance, first_put_off, has_reasons_to_wait,
  is_contested, is_day_done,
}
import ./jobs { Job, Progress, Slot, agree_on, is_asked_for, next_job, owes_turn }
import ./open_days { OpenDays, is_closed_at }
import ./planner { after, is_mandatory_turn, is_prompt, spares_mandatory_turns }
import ./recipes { Age, Gap, Recipe, Task, is_in_order }
import ./rehearsals { is_rehearsal, rehearsed }

// Why a job isn't to be done today.
pub type Reason =
  | not_due
  | closed
  | too_soon(Gap)   // The gap's first task was done too recently.
  | gives_way(Gap)  // It would put off the gap's second task, which has the better claim.

pub data Waiting { job: Job, reason: Reason }

// One day's work, and the other tasks' open jobs: those that are due but held back, and the next
// mandatory turn of a stage that has begun.
pub data Agenda { to_do: List<Slot>, waiting: List<Waiting> }

// Whether the task is on the day's list, to do or waiting.
pub fn Agenda.lists(self, task: Task) -> Bool {
  @to_do.any(slot => slot.job.task() == task) or @waiting.any(each => each.job.task() == task)
}

fn gap_between(recipe: Recipe, first: Task, then: Task) -> Gap {
  Gap { first, then, days: recipe.gap(first, then) }
}

// Explains a job that's left when there's no more to do at `age`.
fn reason_to_wait(
  recipe: Recipe,
  days: OpenDays,
  progress: Progress,
  job: Job,
  age: Age,
) -> Reason {
  proved require has_reasons_to_wait(recipe, days, progress, age)
  proved require next_job(recipe, days, progress, job.task(), age) == job
  claim never panics
  claim (result == :not_due) == (job.due > age)
  claim (result == :closed) == (job.due <= age and is_closed_at(days, age))

  if job.due > age { return :not_due }
  if days.is_closed(age) { return :closed }

  task = job.task()
  if Task.all.first_where(done => clear_of(recipe, progress, done, task) > age) is some(done) {
    return :too_soon(gap_between(recipe, done, task))
  }

  prove coming_job(recipe, days, progress, task, age, :plain) == job
  prove first_chance(recipe, days, progress, task, age, :plain) == age
  is_careful = is_contested(recipe, days, progress, age)
    and choose_job(recipe, days, progress, age, :careful) is none
  care: Care = if is_careful { :careful } else { :plain }
  slots = best_line_up(recipe, days, progress, age, care)
  ahead = first_put_off(recipe, days, progress, slots, task, age, care)
    else panic("a job that's due, clear and in nobody's way is done")
  :gives_way(gap_between(recipe, task, ahead))
}

// Returns the agenda at `age`, and advances `progress` as if its work was done.
pub fn agenda(recipe: Recipe, days: OpenDays, edit progress: Progress, age: Age) -> Agenda {
  proved require progress.mandatory_done <= 1 << 48  // No history is longer.
  claim never panics
  claim progress.mandatory_done <= (old progress).mandatory_done + 1
  claim keeps_gaps(recipe, old progress, result.to_do)
  claim every slot in result.to_do { slot.age == age }
  claim if is_closed_at(days, age) { result.to_do.is_empty() }
  claim every job: Job {
    if is_in_order(recipe.stages)
        and is_asked_for(recipe, days, progress, job, age)
        and job.due <= min(age, job.stage.to) {
      result.waiting.any(each => each.job == job)
    }
  }

  claim progress == after(recipe, old progress, result.to_do)
  claim if is_in_order(recipe.stages) {
    lists_only_asked_for(recipe, days, old progress, result, age)
  }

  claim if is_in_order(recipe.stages) {
    is_prompt(recipe, days, old progress, age, age, result.to_do)
  }

  claim if is_in_order(recipe.stages) {
    spares_mandatory_turns(recipe, days, old progress, result.to_do)
  }

  claim if is_in_order(recipe.stages) {
    lists_all_that_is_due(recipe, days, old progress, result, age)
  }

  claim if is_rehearsal(recipe, days, old progress, age) { progress == rehearsed(recipe, age + 1) }
  claim every each in result.waiting {
    next_job(recipe, days, progress, each.job.task(), age) == each.job
      and each.job.stage.from <= age
      and (each.reason == :not_due) == (each.job.due > age)
      and (each.reason == :closed) == (each.job.due <= age and is_closed_at(days, age))
  }

  claim has_mandatory_turn(result) == owes_turn(recipe, old progress, age)
  claim if is_in_order(recipe.stages) {
    every task: Task {
      result.lists(task) == has_work(recipe, days, old progress, task, age)
    }
  }

  claim every task: Task { result.lists(task) or agree_on(task, old progress, progress) }

  to_do = planner.plan(recipe, days, edit progress, age, age)
  prove every at, slot in to_do {
    agree_on(slot.job.task(), old progress, after(recipe, old progress, to_do[..at]))
  }

  prove if is_in_order(recipe.stages) {
    every slot in to_do {
      next_job(recipe, days, old progress, slot.job.task(), age) == slot.job
    }
  }

  var waiting = List<Waiting>()
  for at, task in Task.all {
    invariant every job: Job {
      if is_in_order(recipe.stages)
          and Int(job.task()) < at
          and is_asked_for(recipe, days, old progress, job, age)
          and job.due <= age {
        to_do.any(slot => slot.job == job) or waiting.any(each => each.job == job)
      }
    }

    invariant if is_in_order(recipe.stages) {
      every each in waiting {
        is_asked_for(recipe, days, old progress, each.job, age)
          and (each.job.due <= age or each.job.is_mandatory())
      }
    }

    invariant waiting.any(each => is_mandatory_turn(each.job))
      == (at > 0
        and owes_turn(recipe, old progress, age)
        and not to_do.any(slot => slot.job.task() == :turn))

    if to_do.any(slot => slot.job.task() == task) { continue }

    job = next_job(recipe, days, progress, task, age) else continue
    if job.due <= age or (job.is_mandatory() and job.stage.from <= age) {
      waiting.push(Waiting { job, reason: reason_to_wait(recipe, days, progress, job, age) })
    }
  }

  Agenda { to_do, waiting }
}

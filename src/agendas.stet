// One day's list: the work to do, and the jobs that wait, with the reason for each.
part specs/agendas

import ./gaps { clear_of, keeps_gaps }
import ./giving_way { Choice, is_day_done }
import ./jobs { Job, Situation, Slot, agree_on, owes_turn }
import ./open_days { is_closed_at }
import ./planner { Plan, after, is_mandatory_turn, is_prompt, once_done, spares_mandatory_turns }
import ./recipes { Age, Gap, Recipe, Task, is_in_order }
import ./rehearsals { is_rehearsal, rehearsed }

// Why a job isn't to be done today.
pub type Reason =
  | not_due
  | closed
  | too_soon(Gap)   // The gap's first task was done too recently.
  | gives_way(Gap)  // It would put off the gap's second task, which has the better claim.

pub data Waiting { job: Job, reason: Reason }

// One day's work, and the other tasks' jobs that wait: those that are due but held back, and the
// next mandatory turn of a stage that has begun.
pub data Agenda { to_do: List<Slot>, waiting: List<Waiting> }

// Whether the task is on the day's list, to do or waiting.
pub fn Agenda.lists(self, task: Task) -> Bool {
  @to_do.any(slot => slot.job.task() == task) or @waiting.any(each => each.job.task() == task)
}

fn gap_between(recipe: Recipe, first: Task, then: Task) -> Gap {
  Gap { first, then, days: recipe.gap(first, then) }
}

// Explains a job that's left when the day's last choice found no more to do.
fn reason_to_wait(choice: Choice, job: Job) -> Reason {
  proved require choice.choose_job() is none
  proved require choice.now.next_job(job.task(), choice.age) == job
  claim never panics
  claim (result == :not_due) == (job.due > choice.age)
  claim (result == :closed) == (job.due <= choice.age and is_closed_at(choice.now.days, choice.age))

  Choice { now, age, .. } = choice
  if job.due > age { return :not_due }
  if now.days.is_closed(age) { return :closed }

  task = job.task()
  if Task.all.first_where(done => clear_of(now, done, task) > age) is some(done) {
    return :too_soon(gap_between(now.recipe, done, task))
  }

  :gives_way(gap_between(now.recipe, task, choice.gives_way_to(job)))
}

// Returns the agenda at `age`, and advances `now` as if its work was done.
pub fn agenda(edit now: Situation, age: Age) -> Agenda {
  proved require now.progress.mandatory_done <= 1 << 48  // No history is longer.
  claim never panics
  claim now.progress.mandatory_done <= (old now).progress.mandatory_done + 1
  claim keeps_gaps(old now, result.to_do)
  claim every slot in result.to_do { slot.age == age }
  claim if is_closed_at(now.days, age) { result.to_do.is_empty() }
  claim every job: Job {
    if is_in_order(now.recipe.stages)
        and now.is_asked_for(job, age)
        and job.due <= min(age, job.stage.to) {
      result.waiting.any(each => each.job == job)
    }
  }

  claim identical(now, once_done(old now, result.to_do))
  claim if is_in_order(now.recipe.stages) { lists_only_asked_for(old now, result, age) }
  claim if is_in_order(now.recipe.stages) { is_prompt(old now, age, age, result.to_do) }
  claim if is_in_order(now.recipe.stages) { spares_mandatory_turns(old now, result.to_do) }
  claim if is_in_order(now.recipe.stages) { lists_all_that_is_due(old now, result, age) }

  claim if is_rehearsal(old now, age) { now.progress == rehearsed(now.recipe, age + 1) }
  claim every each in result.waiting {
    now.next_job(each.job.task(), age) == each.job
      and each.job.stage.from <= age
      and (each.reason == :not_due) == (each.job.due > age)
      and (each.reason == :closed) == (each.job.due <= age and is_closed_at(now.days, age))
  }

  claim has_mandatory_turn(result) == owes_turn(now.recipe, (old now).progress, age)
  claim if is_in_order(now.recipe.stages) {
    every task: Task { result.lists(task) == has_work(old now, task, age) }
  }

  claim every task: Task {
    result.lists(task) or agree_on(task, (old now).progress, now.progress)
  }

  Plan { slots: to_do, last_rulebook } = planner.plan(edit now, age, age)
  prove every at, slot in to_do {
    agree_on(
      slot.job.task(),
      (old now).progress,
      after(now.recipe, (old now).progress, to_do[..at]),
    )
  }

  prove if is_in_order(now.recipe.stages) {
    every slot in to_do { (old now).is_asked_for(slot.job, age) }
  }

  prove if is_in_order(now.recipe.stages) {
    every slot in to_do { (old now).next_job(slot.job.task(), age) == slot.job }
  }

  var waiting = List<Waiting>()
  for at, task in Task.all {
    invariant every job: Job {
      if is_in_order(now.recipe.stages)
          and Int(job.task()) < at
          and (old now).is_asked_for(job, age)
          and job.due <= age {
        to_do.any(slot => slot.job == job) or waiting.any(each => each.job == job)
      }
    }

    invariant if is_in_order(now.recipe.stages) {
      every each in waiting {
        (old now).is_asked_for(each.job, age) and (each.job.due <= age or each.job.is_mandatory())
      }
    }

    invariant waiting.any(each => is_mandatory_turn(each.job))
      == (at > 0
        and owes_turn(now.recipe, (old now).progress, age)
        and not to_do.any(slot => slot.job.task() == :turn))

    if to_do.any(slot => slot.job.task() == task) { continue }

    job = now.next_job(task, age) else continue
    if job.due <= age or (job.is_mandatory() and job.stage.from <= age) {
      waiting.push(Waiting { job, reason: reason_to_wait(Choice(now, age, last_rulebook), job) })
    }
  }

  Agenda { to_do, waiting }
}

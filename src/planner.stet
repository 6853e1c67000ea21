// Puts jobs on days, so that the recipe's gaps are always kept.
//
// Each choice looks only at the day, the calendar and the work done so far. So there's no stored
// plan to go stale, and someone who follows a plan is given the rest of the same plan the next day.
part proofs/planner, specs/planner

import ./gaps { is_clear, keeps_gaps }
import ./giving_way { has_reasons_to_wait, is_day_done, job_to_do, spares_turn }
import ./jobs {
  Job, Progress, Slot, agree_on, has_no_jobs_left, is_asked_for, is_owed, next_job, noted,
  owes_turn,
}
import ./open_days { OpenDays, is_closed_at, keeps_order }
import ./recipes { Age, Recipe, Task, is_in_order }
import ./rehearsals { end_of_day, is_rehearsal, rehearsed, tasks_left }

// Plans the ages `from` to `to`, in the order that the jobs are to be done, and advances `progress`
// as if they were.
pub fn plan(
  recipe: Recipe,
  days: OpenDays,
  edit progress: Progress,
  from: Age,
  to: Age,
) -> List<Slot> {
  proved require progress.mandatory_done <= 1 << 49  // No history and plan are longer together.
  claim never panics
  claim keeps_gaps(recipe, old progress, result)
  claim every slot in result { from <= slot.age <= to and slot.age >= slot.job.due }
  claim every slot in result { not is_closed_at(days, slot.age) }
  claim progress == after(recipe, old progress, result)
  claim if is_in_order(recipe.stages) { has_only_due_jobs(recipe, days, old progress, result) }
  claim if is_in_order(recipe.stages) { is_prompt(recipe, days, old progress, from, to, result) }
  claim if is_in_order(recipe.stages) { spares_mandatory_turns(recipe, days, old progress, result) }
  claim if is_in_order(recipe.stages) {
    leaves_nothing_out(recipe, days, old progress, from, to, result)
  }

  claim if from <= to { has_reasons_to_wait(recipe, days, progress, to) }
  claim if from <= to and is_rehearsal(recipe, days, old progress, from) {
    progress == rehearsed(recipe, to + 1)
  }

  claim every slot in result {
    progress.last(slot.job.task()) is some(last) and last >= slot.age
  }

  claim if is_in_order(recipe.stages) and is_rehearsal(recipe, days, old progress, from) {
    every slot in result {
      is_asked_for(recipe, days, rehearsed(recipe, slot.age), slot.job, slot.age)
    }
  }

  claim progress.mandatory_done <= (old progress).mandatory_done + max(to - from + 1, 0)
  claim progress.mandatory_done >= (old progress).mandatory_done
  claim every slot in result {
    if slot.job.is_mandatory() { owes_turn(recipe, old progress, slot.age) }
  }

  claim if owes_turn(recipe, old progress, from)
      and not result.any(slot => is_mandatory_turn(slot.job)) {
    progress.mandatory_done == (old progress).mandatory_done
      and every slot in result { slot.job.task() != :turn }
  }

  var slots = List<Slot>(), age: Int = from
  while age <= to {
    decreases (to - age, tasks_left(progress, age))
    invariant progress.mandatory_done
      <= (old progress).mandatory_done
        + age
        - from
        + if age <= to and progress.last_turn == age { 1 } else { 0 }

    // `progress` is at least as recent as all earlier work, so a job that's clear of it keeps every
    // gap.
    invariant keeps_gaps(recipe, old progress, slots)
    invariant every slot in slots {
      progress.last(slot.job.task()) is some(last) and last >= slot.age
    }

    invariant every task: Task {
      if (old progress).last(task) is some(was) {
        progress.last(task) is some(last) and last >= was
      }
    }

    // A plan that starts where the rehearsal was goes on as the rehearsal did.
    invariant if is_rehearsal(recipe, days, old progress, from) {
      if age <= to {
        end_of_day(recipe, progress, age) == rehearsed(recipe, age + 1)
      } else {
        progress == rehearsed(recipe, age)
      }
    }

    invariant if is_rehearsal(recipe, days, old progress, from) {
      every task: Task {
        progress.last(task) == age or agree_on(task, rehearsed(recipe, age), progress)
      }
    }

    invariant if is_in_order(recipe.stages) and is_rehearsal(recipe, days, old progress, from) {
      every slot in slots {
        is_asked_for(recipe, days, rehearsed(recipe, slot.age), slot.job, slot.age)
      }
    }

    invariant every slot in slots { slot.age <= age }

    // A day that was possible for the owed turn stays possible, until that turn is planned.
    invariant every job: Job {
      every day in from..=to {
        if is_in_order(recipe.stages)
            and is_owed(recipe, old progress, job, from)
            and job.due <= day
            and not is_closed_at(days, day)
            and is_clear(recipe, old progress, :turn, day) {
          slots.any(slot => slot.job == job and slot.age <= day)
            or (age <= day
              and agree_on(:turn, old progress, progress)
              and is_clear(recipe, progress, :turn, day))
        }
      }
    }

    if job_to_do(recipe, days, progress, age) is some(job) {
      slots.push(Slot { job, age })
      progress.note(recipe, job.task(), age)
    } else {
      prove slots.filter(slot => slot.age <= age) == slots
      if has_no_jobs_left(recipe, days, progress, age) {
        prove every later: Age {
          if age <= later {
            job_to_do(recipe, days, progress, later) is none
              and slots.filter(slot => slot.age <= later) == slots
          }
        } by {
          stays_without_jobs(recipe, days, progress, age, later)
        }

        proof stays_without_jobs(recipe, days, progress, age, to)
        break
      }

      age += 1
    }
  }

  slots
}

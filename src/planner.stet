// Puts jobs on days, so that the recipe's gaps are always kept.
//
// Each choice looks only at the day, the calendar and the work done so far. So there's no stored
// plan to go stale, and someone who follows a plan is given the rest of the same plan the next day.
part proofs/planner, specs/planner

import ./gaps { is_clear, keeps_gaps }
import ./giving_way { Choice, Rulebook, decide, is_day_done, spares_turn }
import ./jobs { Job, Progress, Situation, Slot, agree_on, noted, owes_turn }
import ./open_days { is_closed_at, keeps_order }
import ./recipes { Age, Recipe, Task, is_in_order }
import ./rehearsals { end_of_day, is_rehearsal, rehearsal, rehearsed, tasks_left }

// The jobs in the order that they're to be done, and the rulebook that found no more to do on the
// last day.
pub data Plan { slots: List<Slot>, last_rulebook: Rulebook }

// Plans the ages `from` to `to`, and advances `now` as if the jobs were done.
pub fn plan(edit now: Situation, from: Age, to: Age) -> Plan {
  proved require now.progress.mandatory_done <= 1 << 49  // No history and plan are longer together.
  claim never panics
  claim keeps_gaps(old now, result.slots)
  claim every slot in result.slots { from <= slot.age <= to and slot.age >= slot.job.due }
  claim every slot in result.slots { not is_closed_at(now.days, slot.age) }
  claim identical(now, once_done(old now, result.slots))
  claim if is_in_order(now.recipe.stages) { has_only_due_jobs(old now, result.slots) }
  claim if is_in_order(now.recipe.stages) { is_prompt(old now, from, to, result.slots) }
  claim if is_in_order(now.recipe.stages) { spares_mandatory_turns(old now, result.slots) }
  claim if is_in_order(now.recipe.stages) { leaves_nothing_out(old now, from, to, result.slots) }

  claim if from <= to { Choice(now, to, result.last_rulebook).choose_job() is none }
  claim if from <= to and is_rehearsal(old now, from) {
    now.progress == rehearsed(now.recipe, to + 1)
  }

  claim every slot in result.slots {
    now.progress.last(slot.job.task()) is some(last) and last >= slot.age
  }

  claim if is_in_order(now.recipe.stages) and is_rehearsal(old now, from) {
    every slot in result.slots {
      rehearsal(now.recipe, slot.age).is_asked_for(slot.job, slot.age)
    }
  }

  claim now.progress.mandatory_done <= (old now).progress.mandatory_done + max(to - from + 1, 0)
  claim now.progress.mandatory_done >= (old now).progress.mandatory_done
  claim every slot in result.slots {
    if slot.job.is_mandatory() { owes_turn(now.recipe, (old now).progress, slot.age) }
  }

  claim if owes_turn(now.recipe, (old now).progress, from)
      and not result.slots.any(slot => is_mandatory_turn(slot.job)) {
    now.progress.mandatory_done == (old now).progress.mandatory_done
      and every slot in result.slots { slot.job.task() != :turn }
  }

  var slots = List<Slot>(), age: Int = from, last_rulebook = Rulebook.on_time
  while age <= to {
    decreases (to - age, tasks_left(now.progress, age))
    invariant now.progress.mandatory_done
      <= (old now).progress.mandatory_done
        + age
        - from
        + if age <= to and now.progress.last_turn == age { 1 } else { 0 }

    // `now` is at least as recent as all earlier work, so a job that's clear of it keeps every gap.
    invariant keeps_gaps(old now, slots)
    invariant every slot in slots {
      now.progress.last(slot.job.task()) is some(last) and last >= slot.age
    }

    invariant every task: Task {
      if (old now).progress.last(task) is some(was) {
        now.progress.last(task) is some(last) and last >= was
      }
    }

    // A plan that starts where the rehearsal was goes on as the rehearsal did.
    invariant if is_rehearsal(old now, from) {
      if age <= to {
        end_of_day(now.recipe, now.progress, age) == rehearsed(now.recipe, age + 1)
      } else {
        now.progress == rehearsed(now.recipe, age)
      }
    }

    invariant if is_rehearsal(old now, from) {
      every task: Task {
        now.progress.last(task) == age or agree_on(task, rehearsed(now.recipe, age), now.progress)
      }
    }

    invariant if is_in_order(now.recipe.stages) and is_rehearsal(old now, from) {
      every slot in slots {
        rehearsal(now.recipe, slot.age).is_asked_for(slot.job, slot.age)
      }
    }

    invariant every slot in slots { slot.age <= age }
    invariant if from <= to < age { Choice(now, to, last_rulebook).choose_job() is none }

    // A day that was possible for the owed turn stays possible, until that turn is planned.
    invariant every job: Job {
      every day in from..=to {
        if is_in_order(now.recipe.stages)
            and (old now).is_owed(job, from)
            and job.due <= day
            and not is_closed_at(now.days, day)
            and is_clear(old now, :turn, day) {
          slots.any(slot => slot.job == job and slot.age <= day)
            or (age <= day
              and agree_on(:turn, (old now).progress, now.progress)
              and is_clear(now, :turn, day))
        }
      }
    }

    decision = decide(now, age)
    last_rulebook = decision.rulebook
    if decision.job is some(job) {
      slots.push(Slot { job, age })
      now.progress.note(now.recipe, job.task(), age)
    } else {
      prove slots.filter(slot => slot.age <= age) == slots
      if now.has_no_jobs_left(age) {
        prove every later: Age {
          if age <= later {
            decide(now, later).job is none and slots.filter(slot => slot.age <= later) == slots
          }
        } by {
          stays_without_jobs(now, age, later)
        }

        proof stays_without_jobs(now, age, to)
        break
      }

      age += 1
    }
  }

  Plan { slots, last_rulebook }
}

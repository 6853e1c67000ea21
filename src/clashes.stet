// Finds out whether a recipe can be followed, by rehearsing it with all work done on time.
part proofs/clashes

import ./agendas { Agenda, has_work }
import ./jobs { Job, Progress, Situation, due_in, is_late, usual_due }
import ./open_days { every_day }
import ./recipes { Age, Gap, Recipe, Stage, Task, calendar_days, is_in_order }
import ./rehearsals { is_rehearsal, rehearsal, rehearsed }

pub type Clash =
  | overlap(Stage, Stage)  // Two stages of one task share an age, or are out of order.
  | no_room(Job)  // A mandatory turn doesn't fit in its stage.
  | held_up(Job, Gap)  // A gap keeps a job from being done by its deadline.
  | empty_stage(Job)  // A stage's task is never listed, since this first job falls due after it.

fn describe(stage: Stage) -> Text { "{stage.task.name} at ages {stage.from} to {stage.to}" }

pub Clash is Shown {
  fn text(self) -> Text {
    match self {
      :overlap(first, second) =>
        "{describe(second)} has to start after {describe(first)}, which is listed before it"
      :no_room(job) => {
        fitting = (job.mandatory_number else panic("only a mandatory turn outlasts its stage")) - 1
        "{describe(job.stage)} has room for only {fitting} of its {job.stage.mandatory.with_noun("mandatory turn", "mandatory turns")}"
      }
      :held_up(job, gap) => {
        excuse = if job.is_mandatory() {
          "it's mandatory"
        } else {
          "its leeway is {job.stage.leeway.with_noun("day", "days")}"
        }

        "the {job.task().name} due at age {job.due} clashes with {gap}, and {excuse}"
      }
      :empty_stage(job) => "{describe(job.stage)} has no work in it, since its first {job.task().name} would be due at age {job.due}"
    }
  }
}

// Returns the first two stages of one task that share an age, or are out of order.
pub fn find_overlap(stages: [Stage]) -> Clash? {
  claim (result is none) == is_in_order(stages)

  for at, stage in stages {
    earlier = stages[..at].first_where(each => each.task == stage.task and each.to >= stage.from)
      else continue
    return :overlap(earlier, stage)
  }

  none
}

// Whether no job that's still to be done at the end of a day will be late on the next.
spec fn leaves_none_late(now: Situation, age: Age) -> Bool {
  every job: Job {
    if now.is_asked_for(job, age) { not is_late(job, age + 1) }
  }
}

// Whether someone who does all that the planner asks for, on its day, never runs out of time for a
// job.
pub spec fn can_be_followed_on_time(recipe: Recipe) -> Bool {
  is_in_order(recipe.stages)
    and every age: Age { leaves_none_late(rehearsal(recipe, age + 1), age) }
}

// Whether someone who does all work as planned has the stage's task on their list at none of its
// ages before `end`.
pub spec fn is_unlisted_before(recipe: Recipe, stage: Stage, end: Int) -> Bool {
  every age: Age {
    if stage.from <= age <= stage.to and age < end {
      not has_work(rehearsal(recipe, age), stage.task, age)
    }
  }
}

pub spec fn is_empty_stage(recipe: Recipe, stage: Stage) -> Bool {
  is_unlisted_before(recipe, stage, stage.to + 1)
}

pub spec fn has_empty_stage(recipe: Recipe) -> Bool {
  any stage in recipe.stages { is_empty_stage(recipe, stage) }
}

// Brings `unlisted` up to date with the day `age`. For each stage that has begun and hasn't had its
// task on a list, it holds the age at which the stage's first job would be due.
fn note_unlisted(
  edit unlisted: [Int?],
  stages: [Stage],
  progress: Progress,
  agenda: Agenda,
  age: Age,
) {
  proved require unlisted.size == stages.size

  for at, stage in stages {
    if not (stage.from <= age <= stage.to) { continue }
    if agenda.lists(stage.task) {
      unlisted[at] = none
    } else if age == stage.from {
      unlisted[at] = due_in(stage, progress)
    }
  }
}

// Returns the first clash, or none if the plan that's made for a new wheel meets every demand. An
// empty stage is reported only if there's no other clash.
pub fn find_clash(recipe: Recipe) -> Clash? {
  claim (result is none) == (can_be_followed_on_time(recipe) and not has_empty_stage(recipe))
  claim (result is some(:empty_stage(_)))
    == (can_be_followed_on_time(recipe) and has_empty_stage(recipe))

  // The empty stage that's named is the first, and its job is counted from the work before it.
  claim if result is some(:empty_stage(job)) {
    recipe.stages.first_where(stage => is_empty_stage(recipe, stage)) == job.stage
      and job.due == usual_due(rehearsed(recipe, job.stage.from), job.stage)
  }

  if find_overlap(recipe.stages) is some(clash) { return clash }

  last_age = try recipe.stages.map(stage => stage.to).max()
  var now = Situation { recipe, days: every_day(), progress: Progress {} }
  var unlisted: List<Int?> = List.filled(recipe.stages.size, none)
  for age in 0..=calendar_days {
    invariant is_rehearsal(now, age) and now.progress.mandatory_done <= age
    invariant every day: Age {
      if day < age { leaves_none_late(rehearsal(recipe, day + 1), day) }
    }

    invariant unlisted.size == recipe.stages.size and every at, stage in recipe.stages {
      (unlisted[at] is not none) == (stage.from < age and is_unlisted_before(recipe, stage, age))
    }

    invariant every at, stage in recipe.stages {
      if unlisted[at] is some(due) { due == usual_due(rehearsed(recipe, stage.from), stage) }
    }

    agenda = agendas.agenda(edit now, age)

    // Stating this saves a long search.
    prove every task: Task {
      agenda.lists(task) == has_work(rehearsal(recipe, age), task, age)
    }

    note_unlisted(edit unlisted, recipe.stages, now.progress, agenda, age)
    if now.next_job(:turn, age) is some(job) and job.stage.from <= age and job.due > job.stage.to {
      return :no_room(job)
    }

    for each in agenda.waiting {
      match each.reason {
        :not_due | :closed => {}
        :too_soon(gap) | :gives_way(gap) => if each.job.deadline() <= age {
          return :held_up(each.job, gap)
        }
      }
    }

    if age >= last_age and agenda.waiting.is_empty() {
      // No later day has any work, so the rehearsal can stop here.
      prove is_finished(now, age)
      prove every later: Age {
        if age <= later { is_finished(rehearsal(recipe, later + 1), later) }
      } by {
        stays_finished(recipe, age, later)
      }

      break
    }
  }

  for at, stage in recipe.stages {
    if unlisted[at] is some(due) { return :empty_stage(Job { stage, due }) }
  }

  none
}

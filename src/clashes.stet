// Finds out whether a recipe can be followed, by rehearsing it with all work done on time.
import ./jobs { Job, Progress, next_job }
import ./planner
import ./recipes { Gap, Recipe, Stage, calendar_days, is_in_order }

pub type Clash =
  | overlap(Stage, Stage)  // Two stages of one task share an age, or are out of order.
  | no_room(Job)           // A mandatory turn doesn't fit in its stage.
  | held_up(Job, Gap)      // A gap keeps a job from being done by its deadline.

fn describe(stage: Stage) -> Text { "{stage.task.name} at ages {stage.from} to {stage.to}" }

pub Clash is Shown {
  fn text(self) -> Text {
    match self {
      :overlap(first, second) =>
        "{describe(second)} has to start after {describe(first)}, which is listed before it"
      :no_room(job) => {
        fitting = (job.mandatory_number else panic("only a mandatory turn outlasts its stage")) - 1
        "{describe(job.stage)} has room for only {fitting} of its {job.stage.mandatory.with_noun("mandatory turn", "mandatory turns")}"
      }
      :held_up(job, gap) => {
        excuse = if job.is_mandatory() {
          "it's mandatory"
        } else {
          "its leeway is {job.stage.leeway.with_noun("day", "days")}"
        }

        "the {job.task().name} due at age {job.due} clashes with {gap}, and {excuse}"
      }
    }
  }
}

// Returns the first two stages of one task that share an age, or are out of order.
pub fn find_overlap(stages: [Stage]) -> Clash? {
  claim (result is none) == is_in_order(stages)

  for at, stage in stages {
    earlier = stages[..at].first_where(each => each.task == stage.task and each.to >= stage.from)
      else continue
    return :overlap(earlier, stage)
  }

  none
}

// Returns the first clash, or none if the plan that's made for a new wheel meets every demand.
pub fn find_clash(recipe: Recipe) -> Clash? {
  claim if result is none { is_in_order(recipe.stages) }

  if find_overlap(recipe.stages) is some(clash) { return clash }

  last_age = try recipe.stages.map(stage => stage.to).max()
  var progress = Progress {}
  for age in 0..=calendar_days {
    waiting = planner.agenda(recipe, edit progress, age).waiting
    if next_job(recipe, progress, :turn, age) is some(job) and job.due > job.stage.to {
      return :no_room(job)
    }

    for each in waiting {
      match each.reason {
        :not_due => {}
        :too_soon(gap) | :gives_way(gap) => if each.job.deadline() <= age {
          return :held_up(each.job, gap)
        }
      }
    }

    if age >= last_age and waiting.is_empty() { break }
  }

  none
}

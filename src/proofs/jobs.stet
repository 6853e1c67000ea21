// Lemmas about counting mandatory turns through the stages.
part of jobs

// Mandatory turns only mount up with age.
pub proof fn mandatory_grows(stages: [Stage], age: Int, later: Int) {
  about mandatory_by(stages, age), mandatory_by(stages, later)
  claim if age <= later { mandatory_by(stages, age) <= mandatory_by(stages, later) }
}

proof fn counts_earlier_stages(stages: [Stage], at: Int, age: Int) {
  require 0 <= at < stages.size and stages[at].mandatory > 0 and stages[at].from <= age
  claim if is_in_order(stages) {
    mandatory_by(stages[..at], age) == mandatory_by(stages, stages[at].from - 1)
  }
}

proof fn one_is_oldest(recipe: Recipe, progress: Progress, a: Job, b: Job) {
  about is_oldest_owed(recipe, progress, a), is_oldest_owed(recipe, progress, b)
  claim if is_in_order(recipe.stages)
      and recipe.stages.has(a.stage)
      and recipe.stages.has(b.stage)
      and is_oldest_owed(recipe, progress, a)
      and is_oldest_owed(recipe, progress, b) {
    a.stage == b.stage
  }
}

// Works out each task's next job from the work that has really been done.
import ./recipes { Age, Recipe, Stage, Task }

// All that planning needs to know about the past: the age at which each task was last done.
pub data Progress { last_turn: Age? = none, last_brush: Age? = none, last_wash: Age? = none }

// One turn, brushing or wash that's still to be done. Gaps may put it off beyond `due`.
pub data Job { stage: Stage, due: Int }

pub fn Progress.last(self, task: Task) -> Age? {
  match task {
    :turn => @last_turn
    :brush => @last_brush
    :wash => @last_wash
  }
}

// Notes that a task was done. Work has to be noted in order of age.
pub fn Progress.note(edit self, task: Task, age: Age) {
  match task {
    :turn => @last_turn = age
    :brush => @last_brush = age
    :wash => @last_wash = age
  }
}

pub fn Job.task(self) -> Task { @stage.task }

// The last age at which the job is still on time.
pub fn Job.deadline(self) -> Int { @due + @stage.leeway }

// Counting from the last real one is what replans a task after late work. It also means that missed
// repeats don't pile up.
fn due_in(stage: Stage, progress: Progress) -> Int {
  last = progress.last(stage.task) else return stage.from
  max(stage.from, last + stage.interval)
}

// Returns the task's next job as of `age`, which may be overdue or not yet due. An overdue one is
// dropped once both its stage and its leeway have run out.
pub fn next_job(recipe: Recipe, progress: Progress, task: Task, age: Age) -> Job? {
  claim if result is some(job) {
    job.task() == task
      and recipe.stages.has(job.stage)
      and job.stage.from <= job.due <= job.stage.to
  }

  // It's due one interval after the task was really done, or else when its stage starts.
  claim if result is some(job) {
    job.due == match progress.last(task) {
      some(last) => max(job.stage.from, last + job.stage.interval)
      none => job.stage.from
    }
  }

  for stage in recipe.stages {
    if stage.task != task { continue }
    job = Job { stage, due: due_in(stage, progress) }
    if job.due <= stage.to and age <= max(stage.to, job.deadline()) { return job }
  }

  none
}

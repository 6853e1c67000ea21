// Works out each task's next job from the work that has really been done.
import ./recipes { Age, Recipe, Stage, Task }

// All that planning needs to know about the past.
pub data Progress {
  last_turn: Age? = none,
  last_brush: Age? = none,
  last_wash: Age? = none,
  mandatory_done: Size = 0,  // Over all stages.
}

// One turn, brushing or wash that's still to be done. Gaps may put it off beyond `due`.
pub data Job {
  stage: Stage,
  due: Int,
  mandatory_number: Int? = none,  // Which of its stage's mandatory turns this is, from 1.
}

// Whether the stages that have begun by `age` call for more mandatory turns than were done.
pub spec fn owes_turn(recipe: Recipe, progress: Progress, age: Int) -> Bool {
  progress.mandatory_done < mandatory_by(recipe.stages, age)
}

pub spec fn mandatory_by(stages: [Stage], age: Int) -> Int {
  stages.sum(stage => if stage.from <= age { stage.mandatory } else { 0 })
}

// Mandatory turns only mount up with age.
pub proof fn mandatory_grows(stages: [Stage], age: Int, later: Int) {
  about mandatory_by(stages, age), mandatory_by(stages, later)
  claim if age <= later { mandatory_by(stages, age) <= mandatory_by(stages, later) }
}

pub fn Progress.last(self, task: Task) -> Age? {
  match task {
    :turn => @last_turn
    :brush => @last_brush
    :wash => @last_wash
  }
}

// Notes that a task was done. Work has to be noted in order of age.
pub fn Progress.note(edit self, recipe: Recipe, task: Task, age: Age) {
  claim every each: Task {
    @last(each) == if each == task { age } else { (old self).last(each) }
  }

  // Only a turn pays off a mandatory turn, and never more than one.
  claim @mandatory_done
    == old @mandatory_done + if task == :turn and owes_turn(recipe, old self, age) { 1 } else { 0 }

  if task == :turn and owed_turn(recipe, self, age) is not none { @mandatory_done += 1 }
  match task {
    :turn => @last_turn = age
    :brush => @last_brush = age
    :wash => @last_wash = age
  }
}

pub fn Job.task(self) -> Task { @stage.task }

pub fn Job.is_mandatory(self) -> Bool { @mandatory_number is not none }

// The last age at which the job is still on time. A mandatory turn has no leeway, and is late once
// its stage is over.
pub fn Job.deadline(self) -> Int {
  if @is_mandatory() { min(@due, @stage.to) } else { @due + @stage.leeway }
}

// Counting from the last real one is what replans a task after late work. It also means that missed
// repeats don't pile up.
fn due_in(stage: Stage, progress: Progress) -> Int {
  last = progress.last(stage.task) else return stage.from
  max(stage.from, last + stage.interval)
}

// Returns the oldest mandatory turn that's still owed from a stage that has begun.
fn owed_turn(recipe: Recipe, progress: Progress, age: Age) -> Job? {
  claim (result is not none) == owes_turn(recipe, progress, age)
  claim if result is some(job) {
    job.is_mandatory()
      and job.task() == :turn
      and job.stage.from <= age
      and is_replanned(recipe, progress, job)
  }

  var done = progress.mandatory_done
  for stage in recipe.stages {
    if stage.from > age { continue }
    if done < stage.mandatory {
      // Once the stage is over, only the minimum gap paces the turns that are left.
      due = min(due_in(stage, progress), stage.to + 1)
      return Job { stage, due, mandatory_number: done + 1 }
    }

    done -= stage.mandatory
  }

  none
}

// A job is due one interval after its task was really done, but not before its stage. Only a
// mandatory turn can miss its stage, and it's then due as soon as the stage is over.
pub spec fn is_replanned(recipe: Recipe, progress: Progress, job: Job) -> Bool {
  stage = job.stage
  usual = match progress.last(stage.task) {
    some(last) => max(stage.from, last + stage.interval)
    none => stage.from
  }

  recipe.stages.has(stage)
    and if usual <= stage.to {
      job.due == usual
    } else {
      job.is_mandatory() and job.due == stage.to + 1
    }
}

// Returns the task's next job as of `age`, which may be overdue or not yet due. An overdue one
// that's optional is dropped once both its stage and its leeway have run out.
pub fn next_job(recipe: Recipe, progress: Progress, task: Task, age: Age) -> Job? {
  claim if result is some(job) { job.task() == task and is_replanned(recipe, progress, job) }
  claim if task == :turn and owes_turn(recipe, progress, age) {
    result is some(job) and job.is_mandatory() and job.stage.from <= age
  }

  claim if result is some(job) and job.is_mandatory() and job.stage.from <= age {
    task == :turn and owes_turn(recipe, progress, age)
  }

  if task == :turn and owed_turn(recipe, progress, age) is some(job) { return job }

  for stage in recipe.stages {
    if stage.task != task { continue }
    opens_mandatory_stage = stage.mandatory > 0 and age < stage.from
    job = Job {
      stage,
      due: due_in(stage, progress),
      mandatory_number: if opens_mandatory_stage { 1 } else { none },
    }

    if job.due <= stage.to and age <= max(stage.to, job.deadline()) { return job }
  }

  none
}

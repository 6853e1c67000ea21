// Works out each task's next job from the work that has really been done.
part proofs/jobs

import ./open_days { OpenDays, next_open }
import ./recipes { Age, Recipe, Stage, Task, calendar_days, is_in_order }

// All that planning needs to know about the past.
pub data Progress {
  last_turn: Age? = none,
  last_brush: Age? = none,
  last_wash: Age? = none,
  mandatory_done: Size = 0,  // Over all stages.
}

// All that a wheel's next jobs depend on: its recipe, the cave's calendar and the work done so far.
pub data Situation { recipe: read Recipe, days: OpenDays, progress: Progress }

// One turn, brushing or wash that's still to be done. Gaps may put it off beyond `due`.
pub data Job {
  stage: Stage,
  due: Int,
  mandatory_number: Int? = none,  // Which of its stage's mandatory turns this is, from 1.
}

// A job, and the age at which it's to be done.
pub data Slot { job: Job, age: Int }

// Whether the stages that have begun by `age` call for more mandatory turns than were done.
pub spec fn owes_turn(recipe: Recipe, progress: Progress, age: Int) -> Bool {
  progress.mandatory_done < mandatory_by(recipe.stages, age)
}

pub spec fn mandatory_by(stages: [Stage], age: Int) -> Int {
  stages.sum(stage => if stage.from <= age { stage.mandatory } else { 0 })
}

pub fn Progress.last(self, task: Task) -> Age? {
  match task {
    :turn => @last_turn
    :brush => @last_brush
    :wash => @last_wash
  }
}

// What `progress` becomes when a task is done at `age`. No real age or count is out of range.
pub spec fn noted(recipe: Recipe, progress: Progress, task: Task, age: Int) -> Progress {
  last = Age.of(age) else return progress
  match task {
    :turn => {
      paid = if owes_turn(recipe, progress, age) { 1 } else { 0 }
      mandatory_done = Size.of(progress.mandatory_done + paid) else progress.mandatory_done
      Progress { ..progress, last_turn: last, mandatory_done }
    }
    :brush => Progress { ..progress, last_brush: last }
    :wash => Progress { ..progress, last_wash: last }
  }
}

// Whether the two have the same to say about this task.
pub spec fn agree_on(task: Task, a: Progress, b: Progress) -> Bool {
  a.last(task) == b.last(task) and (task != :turn or a.mandatory_done == b.mandatory_done)
}

// Notes that a task was done. Work has to be noted in order of age.
pub fn Progress.note(edit self, recipe: Recipe, task: Task, age: Age) {
  claim self == noted(recipe, old self, task, age)
  claim every each: Task {
    @last(each) == if each == task { age } else { (old self).last(each) }
  }

  // Only a turn pays off a mandatory turn, and never more than one.
  claim @mandatory_done
    == old @mandatory_done + if task == :turn and owes_turn(recipe, old self, age) { 1 } else { 0 }

  if task == :turn and owed_turn(recipe, self, age) is not none { @mandatory_done += 1 }
  match task {
    :turn => @last_turn = age
    :brush => @last_brush = age
    :wash => @last_wash = age
  }
}

pub fn Job.task(self) -> Task { @stage.task }

pub fn Job.is_mandatory(self) -> Bool { @mandatory_number is not none }

// The last age at which the job is still on time. A mandatory turn has no leeway, and is late once
// its stage is over.
pub fn Job.deadline(self) -> Int {
  if @is_mandatory() { min(@due, @stage.to) } else { @due + @stage.leeway }
}

// An optional job is dropped once both its stage and its leeway have run out. If its last day is
// closed, it lasts through the next open one.
pub fn Job.is_dropped_by(self, days: OpenDays, age: Int) -> Bool {
  has_run_out = not @is_mandatory() and age > @stage.to and age - @stage.leeway > @due
  has_run_out and age > days.first_from(max(@stage.to, @due + @stage.leeway))
}

// Whether it's too late to do the job at `age`. A mandatory turn has no leeway, and has to fall due
// within its stage.
pub spec fn is_late(job: Job, age: Int) -> Bool {
  if job.is_mandatory() {
    age > job.due or job.due > job.stage.to
  } else {
    age > job.due + job.stage.leeway
  }
}

// Counting from the last real one is what replans a task after late work. It also means that missed
// repeats don't pile up.
pub fn due_in(stage: Stage, progress: Progress) -> Int {
  last = progress.last(stage.task) else return stage.from
  max(stage.from, last + stage.interval)
}

// Once the stage is over, only the minimum gap paces the turns that are left.
fn mandatory_turn(stage: Stage, progress: Progress, number: Int) -> Job {
  Job { stage, due: min(due_in(stage, progress), stage.to + 1), mandatory_number: number }
}

// Returns the oldest mandatory turn that's still owed from a stage that has begun.
fn owed_turn(recipe: Recipe, progress: Progress, age: Int) -> Job? {
  claim (result is not none) == owes_turn(recipe, progress, age)
  claim if result is some(job) {
    job.is_mandatory()
      and job.task() == :turn
      and job.stage.mandatory > 0
      and job.stage.from <= age
      and is_replanned(recipe, progress, job)
  }

  claim if is_in_order(recipe.stages) and result is some(job) {
    is_oldest_owed(recipe, progress, job)
  }

  var done = progress.mandatory_done
  for at, stage in recipe.stages {
    if stage.from > age { continue }
    if done < stage.mandatory {
      proof counts_earlier_stages(recipe.stages, at, age)
      return mandatory_turn(stage, progress, done + 1)
    }

    done -= stage.mandatory
  }

  none
}

// Returns the next mandatory turn, whether or not its stage has begun.
pub fn Situation.next_mandatory_turn(self) -> Job? {
  claim every job: Job {
    every age: Age {
      if is_in_order(@recipe.stages) and @is_owed(job, age) { result == job }
    }
  }

  owed_turn(@recipe, @progress, calendar_days)
}

// Whether the job's stage and number are those of the first mandatory turn that hasn't been done.
pub spec fn is_oldest_owed(recipe: Recipe, progress: Progress, job: Job) -> Bool {
  job.mandatory_number is some(number)
    and 1 <= number <= job.stage.mandatory
    and mandatory_by(recipe.stages, job.stage.from - 1) + number == progress.mandatory_done + 1
}

// One interval after the stage's task was really done, but not before the stage.
pub spec fn usual_due(progress: Progress, stage: Stage) -> Int {
  match progress.last(stage.task) {
    some(last) => max(stage.from, last + stage.interval)
    none => stage.from
  }
}

// A job is due on its usual day. Only a mandatory turn can miss its stage, and it's then due as
// soon as the stage is over.
pub spec fn is_replanned(recipe: Recipe, progress: Progress, job: Job) -> Bool {
  stage = job.stage
  usual = usual_due(progress, stage)
  recipe.stages.has(stage)
    and if usual <= stage.to {
      job.due == usual
    } else {
      job.is_mandatory() and job.due == stage.to + 1
    }
}

// Whether the stage has an optional job left at `age`. One lasts as long as its stage or its
// leeway, and then until the cave is open.
pub spec fn Situation.has_job_left(self, stage: Stage, age: Int) -> Bool {
  due = usual_due(@progress, stage)
  due <= stage.to and age <= next_open(@days, max(stage.to, due + stage.leeway))
}

// Whether the job won't have been dropped by `day`.
pub spec fn Situation.lasts_until(self, job: Job, day: Int) -> Bool {
  job.is_mandatory() or @has_job_left(job.stage, day)
}

// Whether this is the one job of its task that the recipe asks for, as things stand at `age`.
// That's the oldest turn that's owed, or else the optional job of the first stage that has one
// left.
pub spec fn Situation.is_asked_for(self, job: Job, age: Int) -> Bool {
  is_replanned(@recipe, @progress, job)
    and job.stage.from <= age
    and if job.task() == :turn and owes_turn(@recipe, @progress, age) {
      is_oldest_owed(@recipe, @progress, job)
    } else {
      not job.is_mandatory() and @has_job_left(job.stage, age) and every stage in @recipe.stages {
        if stage.task == job.task() and stage.from < job.stage.from {
          not @has_job_left(stage, age)
        }
      }
    }
}

// Whether this is the mandatory turn that's owed at `age`.
pub spec fn Situation.is_owed(self, job: Job, age: Int) -> Bool {
  is_replanned(@recipe, @progress, job)
    and job.stage.from <= age
    and job.task() == :turn
    and owes_turn(@recipe, @progress, age)
    and is_oldest_owed(@recipe, @progress, job)
}

// Returns the task's next job as of `age`, which may be overdue or not yet due. It goes by the
// recipe alone, so a gap may keep it from ever being done.
pub fn Situation.next_job(self, task: Task, age: Int) -> Job? {
  claim if result is some(job) { job.task() == task and is_replanned(@recipe, @progress, job) }
  claim if result is some(job) { @lasts_until(job, max(age, job.due)) }
  claim if task == :turn and owes_turn(@recipe, @progress, age) {
    result is some(job) and job.is_mandatory() and job.stage.from <= age
  }

  claim if result is some(job) and job.is_mandatory() and job.stage.from <= age {
    task == :turn and owes_turn(@recipe, @progress, age)
  }

  claim if is_in_order(@recipe.stages) and result is some(job) and job.stage.from <= age {
    @is_asked_for(job, age)
  }

  claim if result is some(job) and job.is_mandatory() { task == :turn and job.stage.mandatory > 0 }

  // No turn that comes before the next mandatory one is due later.
  claim if is_in_order(@recipe.stages)
      and task == :turn
      and @next_mandatory_turn() is some(mandatory) {
    result is some(job) and job.due <= mandatory.due
  }

  // A stage with mandatory turns isn't passed over before it begins.
  claim every stage in @recipe.stages {
    if is_in_order(@recipe.stages) and task == :turn and stage.mandatory > 0 and age < stage.from {
      result is some(job) and job.stage.from <= stage.from
    }
  }

  claim if result is none {
    every stage in @recipe.stages {
      stage.task != task
        or (not @has_job_left(stage, age) and (stage.mandatory == 0 or stage.from <= age))
    }
  }

  claim every stage in @recipe.stages {
    if is_in_order(@recipe.stages)
        and stage.task == task
        and stage.from <= age
        and @has_job_left(stage, age) {
      result is some(job) and job.stage.from <= age
    }
  }

  // No job that the recipe asks for is passed over.
  claim every asked: Job {
    if is_in_order(@recipe.stages) and asked.task() == task and @is_asked_for(asked, age) {
      result == asked
    }
  }

  if task == :turn and owed_turn(@recipe, @progress, age) is some(job) { return job }

  for stage in @recipe.stages {
    if stage.task != task { continue }
    if stage.mandatory > 0 and age < stage.from { return mandatory_turn(stage, @progress, 1) }
    job = Job { stage, due: due_in(stage, @progress) }
    if job.due <= stage.to and not job.is_dropped_by(@days, age) { return job }
  }

  none
}

pub fn Situation.has_no_jobs_left(self, age: Age) -> Bool {
  Task.all.all(task => @next_job(task, age) is none)
}

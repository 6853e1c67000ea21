// Looks ahead at the turns alone, as they'd fall if no brushing or wash got in their way.
import ./gaps { clear_from, is_clear, ready_from }
import ./jobs { Progress, Slot, is_replanned, lasts_until, next_job, next_mandatory_turn }
import ./open_days { OpenDays, keeps_order, next_open }
import ./recipes { Age, Recipe, Stage, Task, calendar_days, is_in_order }

// Returns the turn that's next as of the first open day from `age` that the gaps allow, on the
// first day that it could be done.
pub fn first_turn(recipe: Recipe, days: OpenDays, progress: Progress, age: Age) -> Slot? {
  claim never panics
  claim terminates
  claim if result is some(turn) {
    turn.job.task() == :turn
      and is_replanned(recipe, progress, turn.job)
      and lasts_until(days, progress, turn.job, turn.age)
      and turn.age == next_open(days, ready_from(recipe, progress, turn.job, age))
      and turn.age > (progress.last_turn else -1)
  }

  // No turn that comes before the next mandatory one is due later.
  claim if is_in_order(recipe.stages) and next_mandatory_turn(recipe, progress) is some(mandatory) {
    result is some(turn) and turn.job.due <= mandatory.due
  }

  day = days.first_from(max(age, clear_from(recipe, progress, :turn)))
  prove is_clear(recipe, progress, :turn, day)
  prove day > (progress.last_turn else -1)
  var job = try next_job(recipe, days, progress, :turn, day)

  // An optional turn doesn't count if a mandatory one takes its place before the cave opens again.
  if not job.is_mandatory()
      and days.is_closed(job.due)
      and next_mandatory_turn(recipe, progress) is some(turn)
      and day < turn.stage.from <= days.first_from(job.due) {
    job = turn
  }

  Slot { job, age: days.first_from(max(day, job.due)) }
}

// Returns the first open day on which the next mandatory turn is due.
pub fn mandatory_day(recipe: Recipe, days: OpenDays, progress: Progress) -> Int? {
  turn = try next_mandatory_turn(recipe, progress)
  days.first_from(turn.due)
}

// Returns where things would stand after doing `task` on `day`, or none if the calendar has run out
// by then.
pub fn supposing(recipe: Recipe, progress: Progress, task: Task, day: Int) -> Progress? {
  if progress.mandatory_done > calendar_days { return none }
  var later = progress
  later.note(recipe, task, try Age.of(day))
  later
}

// Returns the day of the next turn that's owed at `age`, and where things would stand after it.
pub fn pay_turn(recipe: Recipe, days: OpenDays, progress: Progress, age: Age) -> (Int, Progress)? {
  claim never panics
  claim terminates
  claim if result is some((day, paid)) {
    age <= day <= calendar_days and paid.last_turn == day and day > (progress.last_turn else -1)
  }

  claim if result is some((day, _)) {
    first_turn(recipe, days, progress, age) is some(turn)
      and turn.job.is_mandatory()
      and turn.age == day
  }

  turn = try first_turn(recipe, days, progress, age)
  if not turn.job.is_mandatory() or turn.job.stage.from > age { return none }
  (turn.age, try supposing(recipe, progress, :turn, turn.age))
}

// Whether one of the turns that are owed at `age` falls on `day`.
pub fn has_turn_on(day: Int, recipe: Recipe, days: OpenDays, progress: Progress, age: Age) -> Bool {
  claim never panics
  claim terminates

  var ahead = progress
  while pay_turn(recipe, days, ahead, age) is some((turn_day, paid)) {
    decreases calendar_days - (ahead.last_turn else -1)

    if turn_day >= day { return turn_day == day }
    ahead = paid
  }

  false
}

// Counts the next stage's mandatory turns that would be inside it, if nothing else got in their
// way.
fn turns_inside(stage: Stage, recipe: Recipe, days: OpenDays, progress: Progress, age: Age) -> Int {
  claim never panics
  claim terminates

  var ahead = progress, inside = 0
  while inside < stage.mandatory {
    decreases calendar_days - (ahead.last_turn else -1)

    turn = first_turn(recipe, days, ahead, age) else break
    if turn.age > stage.to { break }
    if turn.job.is_mandatory() { inside += 1 }
    ahead = supposing(recipe, ahead, :turn, turn.age) else break
  }

  inside
}

// Whether holding the coming turn back until `day` would make it the last optional one before a
// mandatory stage, and leave fewer mandatory turns inside that stage.
pub fn pushes_turns_out(
  recipe: Recipe,
  days: OpenDays,
  progress: Progress,
  age: Age,
  day: Int,
) -> Bool {
  claim never panics
  claim terminates

  stage = next_mandatory_turn(recipe, progress)?.stage else return false
  until = Age.of(day) else return false
  turn = first_turn(recipe, days, progress, until) else return false
  if turn.job.is_mandatory() { return false }
  turned = supposing(recipe, progress, :turn, turn.age) else return false
  first_turn(recipe, days, turned, until) is some(next)
    and next.job.is_mandatory()
    and turns_inside(stage, recipe, days, turned, until)
      < turns_inside(stage, recipe, days, progress, age)
}

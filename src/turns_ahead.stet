// Looks ahead at the turns alone, as they'd fall if no brushing or wash got in their way.
import ./gaps { clear_from, due_and_clear_from, is_clear }
import ./jobs { Situation, Slot, is_replanned }
import ./open_days { keeps_order, next_open }
import ./recipes { Age, Stage, Task, calendar_days, is_in_order }

// Puts the next turn on the first day from `age` that it could be done. A turn that will be dropped
// before the gaps and the calendar allow it is passed over.
pub fn place_next_turn(now: Situation, age: Age) -> Slot? {
  claim never panics
  claim terminates
  claim if result is some(turn) {
    turn.job.task() == :turn
      and is_replanned(now.recipe, now.progress, turn.job)
      and now.lasts_until(turn.job, turn.age)
      and turn.age == next_open(now.days, due_and_clear_from(now, turn.job, age))
      and turn.age > (now.progress.last_turn else -1)
  }

  // No turn that comes before the next mandatory one is due later.
  claim if is_in_order(now.recipe.stages) and now.next_mandatory_turn() is some(mandatory) {
    result is some(turn) and turn.job.due <= mandatory.due
  }

  day = now.days.first_from(max(age, clear_from(now, :turn)))
  prove is_clear(now, :turn, day)
  prove day > (now.progress.last_turn else -1)
  var job = try now.next_job(:turn, day)

  // An optional turn doesn't count if a mandatory one takes its place before the cave opens again.
  if not job.is_mandatory()
      and now.days.is_closed(job.due)
      and now.next_mandatory_turn() is some(turn)
      and day < turn.stage.from <= now.days.first_from(job.due) {
    job = turn
  }

  Slot { job, age: now.days.first_from(max(day, job.due)) }
}

// Returns the first open day on which the next mandatory turn is due.
pub fn mandatory_day(now: Situation) -> Int? {
  turn = try now.next_mandatory_turn()
  now.days.first_from(turn.due)
}

// Returns where things would stand after doing `task` on `day`, or none if the calendar has run out
// by then.
pub fn supposing(now: Situation, task: Task, day: Int) -> Situation? {
  if now.progress.mandatory_done > calendar_days { return none }
  var later = now
  later.progress.note(now.recipe, task, try Age.of(day))
  later
}

// Returns the day of the next turn that's owed at `age`, and where things would stand after it.
pub fn pay_turn(now: Situation, age: Age) -> (Int, Situation)? {
  claim never panics
  claim terminates
  claim if result is some((day, paid)) {
    age <= day <= calendar_days
      and paid.progress.last_turn == day
      and day > (now.progress.last_turn else -1)
  }

  claim if result is some((day, _)) {
    place_next_turn(now, age) is some(turn) and turn.job.is_mandatory() and turn.age == day
  }

  turn = try place_next_turn(now, age)
  if not turn.job.is_mandatory() or turn.job.stage.from > age { return none }
  (turn.age, try supposing(now, :turn, turn.age))
}

// Counts the next stage's mandatory turns that would be inside it, if nothing else got in their
// way.
fn turns_inside(now: Situation, age: Age, stage: Stage) -> Int {
  claim never panics
  claim terminates

  var ahead = now, inside = 0
  while inside < stage.mandatory {
    decreases calendar_days - (ahead.progress.last_turn else -1)

    turn = place_next_turn(ahead, age) else break
    if turn.age > stage.to { break }
    if turn.job.is_mandatory() { inside += 1 }
    ahead = supposing(ahead, :turn, turn.age) else break
  }

  inside
}

// Whether holding the next turn back until `day` would make it the last optional one before a
// mandatory stage, and leave fewer mandatory turns inside that stage.
pub fn pushes_turns_out(now: Situation, age: Age, day: Int) -> Bool {
  claim never panics
  claim terminates

  stage = now.next_mandatory_turn()?.stage else return false
  until = Age.of(day) else return false
  turn = place_next_turn(now, until) else return false
  if turn.job.is_mandatory() { return false }
  turned = supposing(now, :turn, turn.age) else return false
  place_next_turn(turned, until) is some(next)
    and next.job.is_mandatory()
    and turns_inside(turned, until, stage) < turns_inside(now, age, stage)
}

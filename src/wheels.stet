// One wheel: its start date, its recipe and the work that was really done on it.
part proofs/wheels

import time { Date }
import ./agendas {
  Agenda, has_mandatory_turn, has_work, lists_all_that_is_due, lists_only_asked_for,
}
import ./calendars { Calendar }
import ./clashes
import ./gaps { far_enough, is_clear }
import ./jobs {
  Progress, Situation, Slot, agree_on, is_late, mandatory_by, mandatory_grows, noted, owes_turn,
}
import ./open_days { OpenDays, keeps_order, next_open }
import ./planner {
  has_only_due_jobs, is_mandatory_turn, is_prompt, leaves_nothing_out, spares_mandatory_turns,
}
import ./recipes { Age, Gap, Recipe, Task, calendar_days, is_in_order }
import ./rehearsals { rehearsed }

pub data Work { task: Task, date: Date }

pub type Wheel {
  pub readonly start: Date,
  pub readonly recipe: Recipe,
  pub readonly history: List<Work>,
}
  // Mandatory turns are counted through the stages as they're listed, which relies on this.
  claim is_in_order(@recipe.stages)
  // The history is in the order that the work was done, and has nothing twice.
  claim every at, work in @history {
    work.date.day_number() >= @start.day_number() and every earlier in @history[..at] {
      earlier.date.day_number() <= work.date.day_number() and earlier != work
    }
  }

pub data SavedWheel { start: Date, recipe: Recipe, history: List<Work> }

// A wheel is loaded by recording its work again, which takes one pass, where testing the claim on
// Wheel would compare every pair.
pub Wheel is StandIn {
  is_lossless = true
  rejection = "has stages that are out of order, or work that's repeated or from before its start"

  fn stand_in(self) -> SavedWheel {
    SavedWheel { start: @start, recipe: @recipe, history: @history }
  }

  fn from_stand_in(take saved: SavedWheel) -> Wheel? {
    claim every was: Wheel {
      if was.stand_in() == old saved { result == was }
    }

    if clashes.find_overlap(saved.recipe.stages) is not none { return none }

    spec whole = saved
    var wheel = Wheel { start: saved.start, recipe: saved.recipe, history: [] }
    for at, work in saved.history {
      invariant every was: Wheel {
        if was.stand_in() == whole { wheel.history == whole.history[..at] }
      }

      wheel.record(work) catch _ { return none }
    }

    wheel
  }
}

pub type Refusal =
  | before_start(Date)
  | already_recorded(Work)
  | not_recorded(Work)
  | start_after_work(Work)

pub Refusal is Shown {
  fn text(self) -> Text {
    match self {
      :before_start(start) => "that's before it was started, on {start}"
      :already_recorded(work) => "the {work.task.name} on {work.date} is already recorded"
      :not_recorded(work) => "no {work.task.name} is recorded on {work.date}"
      :start_after_work(work) => "it can't start after its {work.task.name} on {work.date}"
    }
  }
}

// Starts a wheel, or fails with the recipe's clash.
pub fn Wheel.new(take recipe: Recipe, start: Date) -> Wheel {
  claim succeeds
    == (clashes.can_be_followed_on_time(old recipe) and not clashes.has_empty_stage(old recipe))
  claim if succeeds {
    result.start == start and result.recipe == old recipe and result.history.is_empty()
  }

  if clashes.find_clash(recipe) is some(clash) { fail clash }
  Wheel { start, recipe, history: [] }
}

// Whether `now` is `was` with just this work added, after all that was done up to the end of its
// day.
pub spec fn is_recorded(was: Wheel, now: Wheel, work: Work) -> Bool {
  day = work.date.day_number()
  now.start == was.start
    and now.recipe == was.recipe
    and now.history
      == was.history.filter(each => each.date.day_number() <= day)
        + [work]
        + was.history.filter(each => each.date.day_number() > day)
}

// Whether `now` is `was` with just this work taken out, and the rest in the same order.
pub spec fn is_undone(was: Wheel, now: Wheel, work: Work) -> Bool {
  now.start == was.start
    and now.recipe == was.recipe
    and now.history == was.history.filter(each => each != work)
}

// Records finished work, which may be from before other work that's already recorded. Work that
// broke a gap is accepted too, since later gaps have to be counted from it.
pub fn Wheel.record(edit self, work: Work) {
  claim fails == (work.date.day_number() < @start.day_number() or (old @history).has(work))
  claim if succeeds { is_recorded(old self, self, work) } else { self == old self }

  if work.date < @start { fail Refusal.before_start(@start) }

  // Work mostly comes in order, so these searches start from the end.
  day = work.date.day_number()
  day_start =
    @history.find_last_where(each => each.date.day_number() < day).map(at => at + 1) else 0
  day_end = @history.find_last_where(each => each.date.day_number() <= day).map(at => at + 1) else 0
  if @history[day_start..].has(work) { fail Refusal.already_recorded(work) }
  proof splits_at(@history, day, day_end)
  @history.insert(day_end, work)
}

// Takes back work that was recorded by mistake.
pub fn Wheel.undo(edit self, work: Work) {
  claim fails == not (old @history).has(work)
  claim if succeeds { is_undone(old self, self, work) } else { self == old self }

  at = @history.find(work) else fail Refusal.not_recorded(work)
  _ = @history.remove(at)
}

// Whether `now` has this start, with the recipe and all the work of `was` on its old dates.
pub spec fn is_redated(was: Wheel, now: Wheel, start: Date) -> Bool {
  now.start == start and now.recipe == was.recipe and now.history == was.history
}

// Corrects the start date. It can't come after any recorded work, since that would have to be
// dropped. The recipe isn't checked again, so a saved wheel with an empty stage can be corrected.
pub fn Wheel.redate(edit self, start: Date) {
  claim fails == any work in old @history { work.date.day_number() < start.day_number() }
  claim if succeeds { is_redated(old self, self, start) } else { self == old self }

  if @history.first() is some(work) and work.date < start { fail Refusal.start_after_work(work) }
  @start = start
}

// Returns the gaps between this recorded work and any other that were too short.
pub fn Wheel.gaps_broken_by(self, work: Work) -> List<Gap> {
  at = @history.find(work) else return []
  @recipe.gaps.filter(gap => {
    @history[..at].any(earlier => breaks(gap, earlier, work))
      or @history[at + 1..].any(later => breaks(gap, work, later))
  })
}

fn breaks(gap: Gap, first: Work, then: Work) -> Bool {
  gap.first == first.task
    and gap.then == then.task
    and time.days_between(first.date, then.date) < gap.days
}

// The wheel's age on a date, which is negative before its start.
pub fn Wheel.age_on(self, date: Date) -> Int {
  claim result == time.days_between(@start, date)

  date.day_number() - @start.day_number()
}

// Where the wheel stands after the work that's recorded up to the end of `date`.
pub spec fn standing(wheel: Wheel, date: Date) -> Progress {
  replay(wheel.recipe, wheel.start, wheel.history, date)
}

// All that the wheel's jobs depend on, by that same work.
pub spec fn situation(wheel: Wheel, calendar: Calendar, date: Date) -> Situation {
  Situation {
    recipe: wheel.recipe,
    days: OpenDays(calendar, wheel.start),
    progress: standing(wheel, date),
  }
}

spec fn replay(recipe: Recipe, start: Date, history: [Work], date: Date) -> Progress {
  work = history.last() else return Progress {}
  before = replay(recipe, start, history[..history.size - 1], date)
  if work.date.day_number() > date.day_number() { return before }
  noted(recipe, before, work.task, work.date.day_number() - start.day_number())
}

// Sums up the work that had been done by the end of `date`.
fn Wheel.progress_on(self, date: Date) -> Progress {
  claim result == standing(self, date)
  claim never panics
  claim result.mandatory_done <= @history.size
  claim sums_up(self, @history, date, result)
  claim owes_turn(@recipe, result, @age_on(date)) == is_short_of_turns(self, date)

  var progress = Progress {}
  spec age = @age_on(date)

  // Every turn from this age on has paid for a mandatory one, and none from before it is owed.
  spec var behind_since = 0
  for at, work in @history {
    invariant every since in 0..=calendar_days + 1 {
      progress.mandatory_done <= most_paid(self, @history[..at], since, age)
    }

    invariant 0 <= behind_since <= max(age + 1, 0)
    invariant progress.mandatory_done == most_paid(self, @history[..at], behind_since, age)

    if @age_on(work.date) <= @age_on(date) {
      spec is_spare = work.task == :turn and not owes_turn(@recipe, progress, @age_on(work.date))
      spec behind_since = if is_spare { @age_on(work.date) + 1 } else { behind_since }
      progress.note(@recipe, work.task, @age_on(work.date))
    }
  }

  progress
}

fn Wheel.situation_on(self, calendar: Calendar, date: Date) -> Situation {
  Situation { recipe: @recipe, days: OpenDays(calendar, @start), progress: @progress_on(date) }
}

// How many turns were done at the ages `from` to `to`.
pub spec fn turns_between(wheel: Wheel, history: [Work], from: Int, to: Int) -> Int {
  history.count(work => work.task == :turn and from <= wheel.age_on(work.date) <= to)
}

// Whether, from some age up to `date`, the wheel has had fewer turns than are mandatory in the
// stages that began in that time. So a turn never pays for a stage that begins after it.
pub spec fn is_short_of_turns(wheel: Wheel, date: Date) -> Bool {
  age = wheel.age_on(date)
  any since in 0..=age {
    turns_between(wheel, wheel.history, since, age)
      < mandatory_by(wheel.recipe.stages, age) - mandatory_by(wheel.recipe.stages, since - 1)
  }
}

// Whether `progress` has each task's latest work up to `date`, and counts no turn that wasn't done.
spec fn sums_up(wheel: Wheel, history: [Work], date: Date, progress: Progress) -> Bool {
  progress.mandatory_done <= history.count(work => work.task == :turn)
    and (every work in history {
      if wheel.age_on(work.date) <= wheel.age_on(date) {
        progress.last(work.task) is some(last) and last >= wheel.age_on(work.date)
      }
    })
    and every task: Task {
      if progress.last(task) is some(last) {
        last <= wheel.age_on(date)
          and any work in history { work.task == task and wheel.age_on(work.date) == last }
      }
    }
}

// Whether each slot is far enough from all work recorded up to `date`, and from each earlier slot.
pub spec fn is_never_squeezed(wheel: Wheel, date: Date, slots: [Slot]) -> Bool {
  every at, slot in slots {
    (every work in wheel.history {
      if wheel.age_on(work.date) <= wheel.age_on(date) {
        far_enough(wheel.recipe, work.task, slot.job.task(), slot.age - wheel.age_on(work.date))
      }
    })
      and every before in 0..at {
        far_enough(
          wheel.recipe,
          slots[before].job.task(),
          slot.job.task(),
          slot.age - slots[before].age,
        )
      }
  }
}

// Whether the cave is never closed, the recipe can be followed, and the wheel stands just where it
// would on the morning of `date` if all its work had been done as planned. A saved wheel with an
// empty stage can be on track.
pub spec fn is_on_track(wheel: Wheel, calendar: Calendar, date: Date) -> Bool {
  not calendar.has_closed_days()
    and clashes.can_be_followed_on_time(wheel.recipe)
    and standing(wheel, date) == rehearsed(wheel.recipe, wheel.age_on(date))
}

// Whether no job to do is late, and each one that waits can still be done on time tomorrow.
pub spec fn is_on_time(agenda: Agenda, age: Int) -> Bool {
  (every slot in agenda.to_do { not is_late(slot.job, age) })
    and every each in agenda.waiting { not is_late(each.job, age + 1) }
}

// Returns what's left to do on `date`, given only the work that's recorded up to then.
pub fn Wheel.agenda(self, calendar: Calendar, date: Date) -> Agenda {
  spec before = situation(self, calendar, date)

  claim never panics
  claim terminates
  claim is_never_squeezed(self, date, result.to_do)
  claim every slot in result.to_do { slot.age == @age_on(date) }
  claim if calendar.is_closed(date) { result.to_do.is_empty() }

  // Each job's due date is counted from when its task was really done.
  claim lists_only_asked_for(before, result, @age_on(date))

  // All that's due is listed, and only a gap or a closed day keeps it off the to-do list.
  claim if @age_on(date) >= 0 { lists_all_that_is_due(before, result, @age_on(date)) }

  claim if @age_on(date) >= 0 {
    every task: Task { result.lists(task) == has_work(before, task, @age_on(date)) }
  }

  // A mandatory turn is listed for as long as one is owed, and no longer.
  claim has_mandatory_turn(result) == is_short_of_turns(self, date)

  // It only waits if it isn't due yet, the cave is closed, or it's inside a gap from recorded work.
  claim is_prompt(before, @age_on(date), @age_on(date), result.to_do)

  // No brushing or wash puts off a mandatory turn, whether it's owed already or still to come.
  claim spares_mandatory_turns(before, result.to_do)

  // A wheel that has kept to its plan so far has no late job, and will be on track once these are
  // done.
  claim if is_on_track(self, calendar, date) and @age_on(date) >= 0 {
    is_on_time(result, @age_on(date))
      and planner.after(@recipe, standing(self, date), result.to_do)
        == rehearsed(@recipe, @age_on(date) + 1)
  }

  proof clashes.is_never_behind(@recipe)
  age = @age_on(date)
  if age < 0 { return Agenda { to_do: [], waiting: [] } }
  var now = @situation_on(calendar, date)
  agendas.agenda(edit now, age)
}

// Whether none of the recipe's intervals or gaps is longer than this.
pub spec fn outlasts_waits(recipe: Recipe, days: Int) -> Bool {
  (every stage in recipe.stages { stage.interval <= days })
    and every gap in recipe.gaps { gap.days <= days }
}

// The first day from `from` that can still be planned. Those before the latest recorded work are
// over.
pub fn Wheel.first_day_to_plan(self, from: Date) -> Date {
  claim @age_on(result) >= @age_on(from)
  claim every work in @history { @age_on(work.date) <= @age_on(result) }
  claim result == from or any work in @history { work.date == result }

  latest = @history.last() else return from
  if latest.date > from { latest.date } else { from }
}

// Plans the days `from` to `to` that aren't over, given all the work that's recorded, and
// supposing that each job is then done on its day.
pub fn Wheel.plan(self, calendar: Calendar, from: Date, to: Date) -> List<Slot> {
  spec first_day = @first_day_to_plan(from)
  spec before = situation(self, calendar, first_day)

  claim never panics
  claim terminates

  // The gaps are kept from all the work that's recorded, whichever days are asked for.
  claim every date: Date { is_never_squeezed(self, date, result) }
  claim every slot in result { @age_on(first_day) <= slot.age <= @age_on(to) }

  // No work is planned for a closed day.
  claim every date: Date {
    every slot in result {
      if slot.age == @age_on(date) { not calendar.is_closed(date) }
    }
  }

  // Each job's due date is counted from when its task was really done, or was last planned.
  claim has_only_due_jobs(before, result)

  // On each of its open days, only a gap keeps a job that's due out of the plan.
  claim leaves_nothing_out(before, @age_on(first_day), @age_on(to), result)

  // A turn that's owed is planned for the first open day that its due date and recorded work allow.
  claim is_prompt(before, @age_on(first_day), @age_on(to), result)

  // So it never waits longer than the recipe's longest interval or gap, and then for an open day.
  claim if is_short_of_turns(self, first_day)
      and not calendar.is_closed(to)
      and outlasts_waits(@recipe, @age_on(to) - @age_on(first_day)) {
    result.any(slot => is_mandatory_turn(slot.job))
  }

  // No brushing or wash puts off a mandatory turn, whether it's owed already or still to come.
  claim spares_mandatory_turns(before, result)

  // A wheel that has kept to its plan so far is never given a job late.
  claim if is_on_track(self, calendar, first_day) {
    every slot in result { not is_late(slot.job, slot.age) }
  }

  proof clashes.is_never_behind(@recipe)
  if @age_on(to) < 0 { return [] }
  first = @first_day_to_plan(from)
  var now = @situation_on(calendar, first)
  prove if is_short_of_turns(self, first)
      and outlasts_waits(@recipe, @age_on(to) - @age_on(first)) {
    now.next_job(:turn, @age_on(first)) is some(job)
      and now.is_owed(job, @age_on(first))
      and job.due <= @age_on(to)
      and is_clear(now, :turn, @age_on(to))
  }

  planner.plan(edit now, max(@age_on(first), 0), @age_on(to)).slots
}

// Plans the days `from` to `to` for someone who asks `today`. `plan` supposes that nothing is done
// before its first day, so a later plan is cut from today's, and next week's follows on from this
// week's.
pub fn Wheel.plan_as_of(self, calendar: Calendar, today: Date, from: Date, to: Date) -> List<Slot> {
  claim never panics
  claim terminates
  claim result
    == if from.day_number() > today.day_number() {
      @plan(calendar, today, to).filter(slot => slot.age >= @age_on(from))
    } else {
      @plan(calendar, from, to)
    }

  if from <= today { return @plan(calendar, from, to) }
  var slots = @plan(calendar, today, to)
  slots.retain(slot => slot.age >= @age_on(from))
  slots
}

const last_date = Date { year: 9999, month: 12, day: 31 }

// Returns the first mandatory turn in the plan from `today` that's due on a closed day, from
// `today` on.
pub fn Wheel.first_turn_due_when_closed(self, calendar: Calendar, today: Date) -> Slot? {
  claim never panics
  claim terminates
  claim if result is some(slot) {
    slot.job.is_mandatory()
      and max(@age_on(today), 0) <= slot.job.due < slot.age <= @age_on(last_date)
      and every date: Date {
        if @age_on(date) == slot.job.due { calendar.is_closed(date) }
      }
  }

  first = @first_day_to_plan(today)
  var now = @situation_on(calendar, first)
  var age = now.days.first_from(max(@age_on(first), 0))

  // Planning one open day at a time lets this stop at the last mandatory turn.
  while age <= @age_on(last_date) {
    decreases calendar_days + 1 - age

    if now.next_mandatory_turn() is none { break }
    for slot in planner.plan(edit now, age, age).slots {
      due = slot.job.due
      if slot.job.is_mandatory() and due >= @age_on(today) and now.days.is_closed(due) {
        return slot
      }
    }

    age = now.days.first_from(age + 1)
  }

  none
}

// The date on which the wheel reaches an age, which has to be within the calendar.
pub fn Wheel.date_at(self, age: Int) -> Date {
  claim @age_on(result) == age

  Date.from_day_number(@start.day_number() + age)
}

// Lemmas about histories, and the proof that a wheel whose agenda is followed is never late.
part of wheels

proof fn splits_at(history: [Work], day: Int, at: Int) {
  require 0 <= at <= history.size
  require every each in history[..at] { each.date.day_number() <= day }
  require every each in history[at..] { each.date.day_number() > day }
  claim history.filter(each => each.date.day_number() <= day) == history[..at]
  claim history.filter(each => each.date.day_number() > day) == history[at..]
}

// The most mandatory turns that can have been done by `age`: all those of the stages that began
// before `since`, and one for each turn from then on.
spec fn most_paid(wheel: Wheel, history: [Work], since: Int, age: Int) -> Int {
  mandatory_by(wheel.recipe.stages, since - 1) + turns_between(wheel, history, since, age)
}

// With no closed days, a wheel that's accepted, and has each day's to-do list recorded on that day,
// is never late, and gets to the end of no stage without having had its task on a list. This is
// only here to be proved.
pub fn follow_on_time(
  recipe: Recipe,
  calendar: Calendar,
  start: Date,
  end: Date,
) -> ProofOnly<Bool> {
  require not calendar.has_closed_days()
  claim succeeds and result

  var wheel = Wheel(recipe, start) catch _ { return proof_only(true) }
  spec var was_never_late = true
  var unlisted = copy recipe.stages
  for age in 0..wheel.age_on(end) + 1 {
    invariant every date: Date {
      if wheel.age_on(date) >= age - 1 { standing(wheel, date) == rehearsed(recipe, age) }
    }

    invariant every stage in unlisted {
      recipe.stages.has(stage) and clashes.is_unlisted_before(recipe, stage, age)
    }

    date = wheel.date_at(age)
    agenda = wheel.agenda(calendar, date)
    spec was_never_late = was_never_late and is_on_time(agenda, age)
    unlisted.retain(stage => {
      not (stage.from <= age <= stage.to)
        or (agenda.to_do.all(slot => slot.job.task() != stage.task)
          and agenda.waiting.all(each => each.job.task() != stage.task))
    })

    record_all(edit wheel, date, agenda.to_do)
  }

  proof_only(was_never_late and every stage in unlisted { stage.to > wheel.age_on(end) })
}

fn record_all(edit wheel: Wheel, date: Date, slots: [Slot]) {
  proved require every work in wheel.history { wheel.age_on(work.date) < wheel.age_on(date) }
  proved require wheel.age_on(date) >= 0 and every slot in slots { slot.age == wheel.age_on(date) }
  proved require is_never_squeezed(wheel, date, slots)
  claim succeeds and wheel.start == old wheel.start and wheel.recipe == old wheel.recipe
  claim every work in wheel.history { wheel.age_on(work.date) <= wheel.age_on(date) }
  claim every later: Date {
    if wheel.age_on(later) >= wheel.age_on(date) {
      standing(wheel, later) == planner.after(wheel.recipe, standing(old wheel, later), slots)
    }
  }

  for at, slot in slots {
    invariant wheel.start == old wheel.start and wheel.recipe == old wheel.recipe
    invariant every work in wheel.history {
      wheel.age_on(work.date) < wheel.age_on(date)
        or (work.date == date and slots[..at].any(done => done.job.task() == work.task))
    }

    invariant every later: Date {
      if wheel.age_on(later) >= wheel.age_on(date) {
        standing(wheel, later)
          == planner.after(wheel.recipe, standing(old wheel, later), slots[..at])
      }
    }

    spec before = wheel
    work = Work { task: slot.job.task(), date }
    wheel.record(work)
    prove wheel.history == before.history + [work]
  }
}

// A task that's waiting on a closed day is still listed on each day through the next open one,
// unless it's been done since.
pub proof fn outlasts_closure(
  wheel: Wheel,
  calendar: Calendar,
  task: Task,
  closed: Date,
  later: Date,
) {
  require wheel.age_on(closed) <= wheel.age_on(later)
  require every date: Date {
    if wheel.age_on(closed) <= wheel.age_on(date) < wheel.age_on(later) { calendar.is_closed(date) }
  }

  require is_idle(wheel.history, task, closed, later)
  claim if wheel.agenda(calendar, closed).lists(task) { wheel.agenda(calendar, later).lists(task) }

  if wheel.age_on(closed) < 0 { return }
  days = OpenDays(calendar, wheel.start)
  reopening = next_open(days, wheel.age_on(closed))
  if reopening < wheel.age_on(later) { prove calendar.is_closed(wheel.date_at(reopening)) }

  stands_still(wheel.recipe, wheel.start, wheel.history, task, closed, later)
  keeps_work(
    situation(wheel, calendar, closed),
    situation(wheel, calendar, later),
    task,
    wheel.age_on(closed),
    wheel.age_on(later),
  )
}

// Whether the task wasn't done after `since`, up to `until`.
pub spec fn is_idle(history: [Work], task: Task, since: Date, until: Date) -> Bool {
  every work in history {
    work.task != task or not (since.day_number() < work.date.day_number() <= until.day_number())
  }
}

proof fn stands_still(
  recipe: Recipe,
  start: Date,
  history: [Work],
  task: Task,
  since: Date,
  until: Date,
) {
  require since.day_number() <= until.day_number() and is_idle(history, task, since, until)
  claim agree_on(task, replay(recipe, start, history, since), replay(recipe, start, history, until))

  if history.size > 0 {
    stands_still(recipe, start, history[..history.size - 1], task, since, until)
  }
}

proof fn keeps_work(was: Situation, now: Situation, task: Task, age: Age, later: Age) {
  require identical(now, Situation { ..was, progress: now.progress })
  require is_in_order(was.recipe.stages) and agree_on(task, was.progress, now.progress)
  require age <= later <= next_open(was.days, age)
  claim if has_work(was, task, age) { has_work(now, task, later) }
}

// A cave with no closed days gets the work that a new one does, whatever was closed or opened
// before.
pub proof fn ignores_open_calendar(wheel: Wheel, calendar: Calendar, from: Date, to: Date) {
  require not calendar.has_closed_days()
  claim wheel.agenda(calendar, from) == wheel.agenda(Calendar(), from)
  claim wheel.plan(calendar, from, to) == wheel.plan(Calendar(), from, to)
}

// A corrected wheel gets the same lists and plans as one that had that start all along, with the
// same recipe and work.
pub proof fn forgets_old_start(
  was: Wheel,
  now: Wheel,
  all_along: Wheel,
  calendar: Calendar,
  from: Date,
  to: Date,
) {
  require all_along.recipe == was.recipe and all_along.history == was.history
  require is_redated(was, now, all_along.start)
  claim now == all_along
  claim now.agenda(calendar, from) == all_along.agenda(calendar, from)
  claim now.plan(calendar, from, to) == all_along.plan(calendar, from, to)
}

// A mistyped correction loses nothing, since giving the old start again always brings the wheel
// back. This is only here to be proved.
pub fn can_redate_back(wheel: Wheel, mistyped: Date) -> Bool {
  claim succeeds and result

  var corrected = copy wheel
  corrected.redate(mistyped) catch _ {}
  corrected.redate(wheel.start)
  corrected == wheel
}

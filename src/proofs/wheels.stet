// Lemmas about histories, and the proof that a wheel whose agenda is followed is never late.
part of wheels

proof fn splits_at(history: [Work], day: Int, at: Int) {
  require 0 <= at <= history.size
  require every each in history[..at] { each.date.day_number() <= day }
  require every each in history[at..] { each.date.day_number() > day }
  claim history.filter(each => each.date.day_number() <= day) == history[..at]
  claim history.filter(each => each.date.day_number() > day) == history[at..]
}

// The most mandatory turns that can have been done by `age`: all those of the stages that began
// before `since`, and one for each turn from then on.
spec fn most_paid(wheel: Wheel, history: [Work], since: Int, age: Int) -> Int {
  mandatory_by(wheel.recipe.stages, since - 1) + turns_between(wheel, history, since, age)
}

// A wheel that's accepted, and has each day's to-do list recorded on that day, is never late, and
// gets to the end of no stage without having had its task on a list. This is only here to be
// proved.
pub fn follow_on_time(
  recipe: Recipe,
  calendar: Calendar,
  start: Date,
  end: Date,
) -> ProofOnly<Bool> {
  require not calendar.has_closed_days()
  claim succeeds and result

  var wheel = Wheel(recipe, start) catch _ { return proof_only(true) }
  spec var was_never_late = true
  var unlisted = copy recipe.stages
  for age in 0..wheel.age_on(end) + 1 {
    invariant every date: Date {
      if wheel.age_on(date) >= age - 1 { standing(wheel, date) == rehearsed(recipe, age) }
    }

    invariant every stage in unlisted {
      recipe.stages.has(stage) and clashes.is_unlisted_before(recipe, stage, age)
    }

    date = wheel.date_at(age)
    agenda = wheel.agenda(calendar, date)
    spec was_never_late = was_never_late and is_on_time(agenda, age)
    unlisted.retain(stage => {
      not (stage.from <= age <= stage.to)
        or (agenda.to_do.all(slot => slot.job.task() != stage.task)
          and agenda.waiting.all(each => each.job.task() != stage.task))
    })

    record_all(edit wheel, date, agenda.to_do)
  }

  proof_only(was_never_late and every stage in unlisted { stage.to > wheel.age_on(end) })
}

fn record_all(edit wheel: Wheel, date: Date, slots: [Slot]) {
  proved require every work in wheel.history { wheel.age_on(work.date) < wheel.age_on(date) }
  proved require wheel.age_on(date) >= 0 and every slot in slots { slot.age == wheel.age_on(date) }
  proved require is_never_squeezed(wheel, date, slots)
  claim succeeds and wheel.start == old wheel.start and wheel.recipe == old wheel.recipe
  claim every work in wheel.history { wheel.age_on(work.date) <= wheel.age_on(date) }
  claim every later: Date {
    if wheel.age_on(later) >= wheel.age_on(date) {
      standing(wheel, later) == planner.after(wheel.recipe, standing(old wheel, later), slots)
    }
  }

  for at, slot in slots {
    invariant wheel.start == old wheel.start and wheel.recipe == old wheel.recipe
    invariant every work in wheel.history {
      wheel.age_on(work.date) < wheel.age_on(date)
        or (work.date == date and slots[..at].any(done => done.job.task() == work.task))
    }

    invariant every later: Date {
      if wheel.age_on(later) >= wheel.age_on(date) {
        standing(wheel, later)
          == planner.after(wheel.recipe, standing(old wheel, later), slots[..at])
      }
    }

    spec before = wheel
    work = Work { task: slot.job.task(), date }
    wheel.record(work)
    prove wheel.history == before.history + [work]
  }
}

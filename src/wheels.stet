// One wheel: its start date, its recipe and the work that was really done on it.
import time { Date }
import ./clashes
import ./recipes { Gap, Recipe, Task }

pub data Work { task: Task, date: Date }

pub type Wheel {
  pub readonly start: Date,
  pub readonly recipe: Recipe,
  pub readonly history: List<Work>,
}
  // The history is in the order that the work was done, and has nothing twice.
  claim every at, work in @history {
    work.date.day_number() >= @start.day_number() and every earlier in @history[..at] {
      earlier.date.day_number() <= work.date.day_number() and earlier != work
    }
  }

pub type Refusal = before_start(Date) | already_recorded(Work) | not_recorded(Work)

pub Refusal is Shown {
  fn text(self) -> Text {
    match self {
      :before_start(start) => "that's before it was started, on {start}"
      :already_recorded(work) => "the {work.task.name} on {work.date} is already recorded"
      :not_recorded(work) => "no {work.task.name} is recorded on {work.date}"
    }
  }
}

// Starts a wheel, or fails with the recipe's clash.
pub fn Wheel.new(take recipe: Recipe, start: Date) -> Wheel {
  if clashes.find_clash(recipe) is some(clash) { fail clash }
  Wheel { start, recipe, history: [] }
}

// Records finished work, which may be from before other work that's already recorded. Work that
// broke a gap is accepted too, since later gaps have to be counted from it.
pub fn Wheel.record(edit self, work: Work) {
  claim fails == (work.date.day_number() < @start.day_number() or (old @history).has(work))
  claim every each: Work {
    @history.has(each) == ((old @history).has(each) or (succeeds and each == work))
  }

  if work.date < @start { fail Refusal.before_start(@start) }
  if @history.has(work) { fail Refusal.already_recorded(work) }
  at = @history.find_where(each => each.date.day_number() > work.date.day_number())
    else @history.size
  @history.insert(at, work)
}

// Takes back work that was recorded by mistake.
pub fn Wheel.undo(edit self, work: Work) {
  claim fails == not (old @history).has(work)
  claim every each: Work {
    @history.has(each) == ((old @history).has(each) and each != work)
  }

  at = @history.find(work) else fail Refusal.not_recorded(work)
  _ = @history.remove(at)
}

// Returns the gaps between this recorded work and any other that were too short.
pub fn Wheel.gaps_broken_by(self, work: Work) -> List<Gap> {
  at = @history.find(work) else return []
  @recipe.gaps.filter(gap => {
    @history[..at].any(earlier => breaks(gap, earlier, work))
      or @history[at + 1..].any(later => breaks(gap, work, later))
  })
}

fn breaks(gap: Gap, first: Work, then: Work) -> Bool {
  gap.first == first.task
    and gap.then == then.task
    and time.days_between(first.date, then.date) < gap.days
}

import ./recipes { Stage }
import ./samples { Closures, Shape, march, rest, three_turn_wheel, turn }

test "no wheel starts on a recipe that clashes" {
  stages = [Stage { task: :turn, from: 1, to: 7, interval: 3, mandatory: 4 }]
  expect Wheel(Recipe { name: "test", stages }, march(2)) fails :no_room(_)
}

test "work that's recorded afterward takes its place in the history" {
  var wheel = three_turn_wheel()
  wash = Work { task: :wash, date: march(6) }
  for work in [turn(9), wash, turn(6), turn(2)] { wheel.record(work) }
  expect wheel.history == [turn(2), wash, turn(6), turn(9)]
}

test "work isn't recorded twice, or before the start" {
  var wheel = three_turn_wheel()
  wheel.record(turn(3))
  expect wheel.record(turn(3)) fails :already_recorded(_)
  expect wheel.record(turn(1)) fails :before_start(_)
  expect wheel.history == [turn(3)]
}

test "a mistake can be taken back" {
  var wheel = three_turn_wheel()
  for work in [turn(3), turn(6)] { wheel.record(work) }
  wheel.undo(turn(3))
  expect wheel.undo(turn(3)) fails :not_recorded(_)
  expect wheel.history == [turn(6)]
}

test "taking back one task leaves the rest of its day in order" {
  var wheel = three_turn_wheel()
  wash = Work { task: :wash, date: march(3) }
  brush = Work { task: :brush, date: march(3) }
  for work in [turn(3), wash, brush] { wheel.record(work) }
  wheel.undo(turn(3))
  expect wheel.history == [wash, brush]
}

test "work inside a gap is recorded, and the gap is named" {
  var wheel = three_turn_wheel()
  for work in [turn(3), turn(5), turn(6)] { wheel.record(work) }
  expect wheel.gaps_broken_by(turn(3)).is_empty()
  expect wheel.gaps_broken_by(turn(each(5, 6))) == [rest]
}

fn planned(wheel: Wheel, from: Int, to: Int) -> List<Date> {
  wheel.plan(Calendar(), march(from), march(to)).map(slot => wheel.date_at(slot.age))
}

test "a plan follows the work that's recorded" {
  var wheel = three_turn_wheel()
  expect planned(wheel, 1, 31) == [march(3), march(6), march(9)]
  wheel.record(turn(5))
  expect planned(wheel, 5, 31) == [march(8), march(10)]
}

test "a plan from an earlier day still counts from the latest work" {
  var wheel = three_turn_wheel()
  wheel.record(turn(5))
  expect planned(wheel, each(1, 3, 4), 31) == [march(8), march(10)]
}

test "a later plan is cut from today's, and an earlier one starts on its own first day" {
  wheel = three_turn_wheel()
  (today, days) = each((2, [6, 9]), (5, [5, 8]), (20, [5, 8]))
  slots = wheel.plan_as_of(Calendar(), march(today), march(5), march(9))
  expect slots.map(slot => wheel.date_at(slot.age)) == days.map(day => march(day))
}

test "a start can be moved up to the day of the first work, but not past it" {
  var wheel = three_turn_wheel()
  for work in [turn(9), turn(5)] { wheel.record(work) }
  wheel.redate(march(5))
  expect wheel.redate(march(each(6, 10))) fails :start_after_work(_)
  expect (wheel.start, wheel.history) == (march(5), [turn(5), turn(9)])
}

test "a turn that a later start puts before its stage no longer pays for a mandatory one" {
  var wheel = three_turn_wheel()
  wheel.record(turn(3))
  expect planned(wheel, 3, 31) == [march(6), march(9)]
  wheel.redate(march(3))
  expect planned(wheel, 3, 31) == [march(6), march(9), march(11)]
}

test "nothing is planned before the start" {
  expect planned(three_turn_wheel(), 1, 1).is_empty()
  expect three_turn_wheel().agenda(Calendar(), march(1)) == Agenda { to_do: [], waiting: [] }
}

test "an earlier day's agenda leaves out the work that came after it" {
  var wheel = three_turn_wheel()
  wheel.record(turn(5))
  expect wheel.agenda(Calendar(), march(4)).to_do.size == 1
  expect wheel.agenda(Calendar(), march(5)).to_do.is_empty()
}

test "a mandatory turn is still due on the calendar's last day" {
  wheel = Wheel(three_turn_wheel().recipe, Date { year: 0, month: 1, day: 1 })
  last = Date { year: 9999, month: 12, day: 31 }
  expect wheel.agenda(Calendar(), last).to_do.map(slot => slot.job.mandatory_number) == [1]
  expect wheel.plan(Calendar(), last, last).map(slot => wheel.date_at(slot.age)) == [last]
}

test "only a turn between a stage's start and the day asked about pays for its mandatory one" {
  stages = [
    Stage { task: :turn, from: 0, to: 5, interval: 1 },
    Stage { task: :turn, from: 10, to: 12, interval: 1, mandatory: 1 },
  ]

  var wheel = Wheel(Recipe { name: "test", stages }, march(1))
  for day in [1, 2, 3, 20] { wheel.record(turn(day)) }
  expect wheel.agenda(Calendar(), march(19)).to_do.map(slot => slot.job.mandatory_number) == [1]
  expect wheel.agenda(Calendar(), march(each(20, 21))) == Agenda { to_do: [], waiting: [] }
}

// What a cheesemaker does on one day, who may skip the work or do what wasn't asked for.
type Habit = follow | skip | only_first | unasked(Task)

// Lives through a day for each habit, and returns the wheel. Its recipe may well have a clash.
fn aged(shape: Shape, calendar: Calendar, habits: [Habit]) -> Wheel {
  var wheel = Wheel { start: march(1), recipe: shape.recipe(), history: [] }
  for age, habit in habits {
    date = wheel.date_at(age)
    asked = wheel.agenda(calendar, date).to_do.map(slot => slot.job.task())
    done: List<Task> = match habit {
      :follow => asked
      :skip => []
      :only_first => asked.first_items(1)
      :unasked(task) => [task]
    }

    for task in done { wheel.record(Work { task, date }) }
  }

  wheel
}

// The next three functions are a model, written from the README's words.
fn ages_done(wheel: Wheel, task: Task) -> List<Int> {
  wheel.history
    .filter(work => work.task == task)
    .map(work => time.days_between(wheel.start, work.date))
}

// Lists the stage of each mandatory turn that's owed, from the oldest.
fn owed(wheel: Wheel, today: Int) -> List<Stage> {
  var queue = Deque<Stage>()
  for age in 0..=today {
    for stage in wheel.recipe.stages {
      if stage.from == age {
        for _ in 0..stage.mandatory { queue.push_back(stage) }
      }
    }

    if ages_done(wheel, :turn).has(age) { _ = queue.pop_front() }
  }

  queue.map(stage => stage)
}

fn is_due(wheel: Wheel, calendar: Calendar, task: Task, today: Int) -> Bool {
  done = ages_done(wheel, task)
  if task == :turn and owed(wheel, today).first() is some(stage) {
    return today > stage.to or done.all(age => today - age >= stage.interval)
  }

  wheel.recipe.stages.any(stage => {
    ages = List.filled_by(stage.to - stage.from + 1, i => stage.from + i)
    due = ages.first_where(day => done.all(age => day - age >= stage.interval)) else return false
    var last_day = max(stage.to, due + stage.leeway)
    while calendar.is_closed(wheel.date_at(last_day)) { last_day += 1 }
    stage.task == task and due <= today <= last_day
  })
}

test "the agenda has just what's due, and only a gap or a closed day holds a job back" (
  shape: Shape,
  closures: Closures,
  habits: List<Habit>,
) {
  calendar = each(Calendar(), closures.calendar())
  wheel = aged(shape, calendar, habits)
  today = habits.size
  agenda = wheel.agenda(calendar, wheel.date_at(today))
  is_closed = calendar.is_closed(wheel.date_at(today))
  for task in Task.all {
    is_to_do = agenda.to_do.any(slot => slot.job.task() == task)
    reason = agenda.waiting.first_where(each => each.job.task() == task)?.reason else :not_due
    expect (is_to_do or reason != :not_due) == is_due(wheel, calendar, task, today)
    if is_closed { expect not is_to_do and reason is :not_due | :closed }
    match reason {
      :not_due => {}
      :closed => expect is_closed
      :too_soon(gap) => {
        expect wheel.recipe.gaps.has(gap) and gap.then == task
        expect agenda.to_do.any(slot => slot.job.task() == gap.first)
          or ages_done(wheel, gap.first).any(age => today - age < gap.days)
      }
      :gives_way(gap) => expect wheel.recipe.gaps.has(gap) and gap.first == task
    }
  }

  listed = agenda.to_do.map(slot => slot.job) + agenda.waiting.map(each => each.job)
  expect listed.first_where(job => job.is_mandatory())?.stage == owed(wheel, today).first()
}

test "a mandatory turn that's due waits only for an open day, and for work from earlier days" (
  shape: Shape,
  closures: Closures,
  habits: List<Habit>,
) {
  calendar = each(Calendar(), closures.calendar())
  wheel = aged(shape, calendar, habits)
  today = habits.size
  is_clear = wheel.recipe.gaps.all(
    gap => gap.then != :turn or ages_done(wheel, gap.first).all(age => today - age >= gap.days)
  )
  is_open = not calendar.is_closed(wheel.date_at(today))
  if is_open
      and is_clear
      and is_due(wheel, calendar, :turn, today)
      and not owed(wheel, today).is_empty() {
    expect wheel.agenda(calendar, wheel.date_at(today)).to_do.any(slot => slot.job.is_mandatory())
  }
}

test "following a plan leaves the rest of it as it was, and pays off every mandatory turn" (
  shape: Shape,
  closures: Closures,
  habits: List<Habit>,
) {
  calendar = each(Calendar(), closures.calendar())
  var wheel = aged(shape, calendar, habits)
  end_age = habits.size + 150
  end = wheel.date_at(end_age)
  slots = wheel.plan(calendar, wheel.date_at(habits.size), end)
  for at, slot in slots {
    date = wheel.date_at(slot.age)
    expect not calendar.is_closed(date)
    expect wheel.plan(calendar, date, end) == slots[at..]
    work = Work { task: slot.job.task(), date }
    wheel.record(work)
    expect wheel.gaps_broken_by(work).is_empty()
  }

  expect owed(wheel, end_age).is_empty()
}

test "the turn to warn of is the plan's first mandatory one that's due on a closed day to come" (
  shape: Shape,
  closures: Closures,
  habits: List<Habit>,
  day: samples.DayOfMarch,
) {
  calendar = closures.calendar()
  wheel = aged(shape, calendar, habits.first_items(each(0, 3, day)))
  today = wheel.date_at(day - 3)
  expect wheel.first_turn_due_when_closed(calendar, today)
    == wheel.plan(calendar, today, wheel.date_at(300)).first_where(slot => {
      due = wheel.date_at(slot.job.due)
      slot.job.is_mandatory() and due >= today and calendar.is_closed(due)
    })
}

test "a corrected wheel is like one that was typed in again with that start" (
  shape: Shape,
  closures: Closures,
  habits: List<Habit>,
  offset: samples.Length,
) {
  calendar = closures.calendar()
  var wheel = aged(shape, calendar, habits)
  start = wheel.date_at(offset - 5)
  today = wheel.date_at(habits.size)
  end = wheel.date_at(habits.size + 60)
  var retyped = Wheel { start, recipe: shape.recipe(), history: [] }
  for work in copy wheel.history {
    retyped.record(work) catch _ {
      expect wheel.redate(start) fails :start_after_work(_)
      return
    }
  }

  wheel.redate(start)
  expect wheel.history == retyped.history
  expect wheel.agenda(calendar, today) == retyped.agenda(calendar, today)
  expect wheel.plan(calendar, today, end) == retyped.plan(calendar, today, end)
}

test "a recipe that's accepted and followed has each stage's mandatory turns inside it" (
  shape: Shape,
) {
  recipe = shape.recipe()
  _ = Wheel(recipe, march(1)) catch clash {
    // A saved wheel may still have an empty stage.
    if clash is not :empty_stage(_) { return }
  }

  turns = ages_done(aged(shape, Calendar(), List.filled(60, Habit.follow)), :turn)
  for stage in recipe.stages {
    expect turns.count(age => stage.from <= age <= stage.to) >= stage.mandatory
  }
}

// A model of the first empty stage and its first job. It reads each day's list as it was before
// that day's work.
fn first_empty_stage(shape: Shape) -> jobs.Job? {
  var wheel = aged(shape, Calendar(), []), listed = List<(Task, Int)>()
  for age in 0..60 {
    date = wheel.date_at(age)
    agenda = wheel.agenda(Calendar(), date)
    for each in agenda.waiting { listed.push((each.job.task(), age)) }
    for slot in agenda.to_do {
      listed.push((slot.job.task(), age))
      wheel.record(Work { task: slot.job.task(), date })
    }
  }

  stage = try wheel.recipe.stages.first_where(
    each => not listed.any(((task, age)) => task == each.task and each.from <= age <= each.to)
  )
  last = ages_done(wheel, stage.task).last_where(age => age < stage.from)
    else panic("a task's first stage is never empty")
  jobs.Job { stage, due: last + stage.interval }
}

test "a recipe with no other clash is refused exactly when a stage's task is never listed in it" (
  shape: Shape,
) {
  _ = Wheel(shape.recipe(), march(1)) catch clash {
    if clash is :empty_stage(job) { expect first_empty_stage(shape) == job }
    return
  }

  expect first_empty_stage(shape) is none
}

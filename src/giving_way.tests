import ./calendars { Calendar, Weekday }
import ./jobs { always_open }
import ./open_days { OpenDays }
import ./planner { plan, planned, turning }
import ./recipes { Gap, Recipe, Stage }
import ./samples { Closures, Length, Small, closed_on, march }

test "an overdue wash doesn't hold up a mandatory turn" {
  stages = [turning[0], Stage { task: :wash, from: 1, to: 9, interval: 9 }]
  expect planned(stages, [Gap { first: :wash, then: :turn, days: 2 }], [(:turn, 1)], 3, 7)
    == "turn 4!, wash 4, turn 7!"
}

test "an overdue wash doesn't hold up the mandatory turns of a stage that's about to begin" {
  wash = Stage { task: :wash, from: 1, to: 9, interval: 14 }
  gaps = [Gap { first: :wash, then: :turn, days: 4 }]
  mandatory = Stage { task: :turn, from: 10, to: 16, interval: 2, mandatory: 3 }

  // An optional turn comes first.
  optional = Stage { task: :turn, from: 1, to: 9, interval: 4 }
  expect planned([optional, mandatory, wash], gaps, [(:turn, 1), (:turn, 5)], 8, 15)
    == "turn 9, turn 11!, turn 13!, turn 15!"

  // A late turn has pushed the mandatory one past the end of its stage.
  brief = Stage { task: :turn, from: 10, to: 10, interval: 5, mandatory: 1 }
  expect planned([optional, brief, wash], gaps, [(:turn, 7)], 8, 15) == "turn 11!"
}

test "a wash doesn't wait for a brushing that will be dropped before it can be done" {
  stages = [
    Stage { task: :brush, from: 1, to: 10, interval: 20 },
    Stage { task: :wash, from: 1, to: 10, interval: 2 },
  ]

  gaps = [Gap { first: :wash, then: :brush, days: 4 }]
  expect planned(stages, gaps, [(:wash, 7)], 9, 99) == "wash 9"

  // A day earlier, there's just time for it.
  expect planned(stages, gaps, [(:wash, 6)], 8, 99) == "brush 10, wash 10"
}

test "a wash doesn't wait for a brushing that will be dropped while it gives way to a turn" {
  stages = [
    Stage { task: :turn, from: 3, to: 10, interval: 6, mandatory: 2 },
    Stage { task: :brush, from: 1, to: 7, interval: 7 },
    Stage { task: :wash, from: 1, to: 7, interval: 3 },
  ]

  gaps = [Gap { first: :brush, then: :turn, days: 4 }, Gap { first: :wash, then: :brush, days: 3 }]
  expect planned(stages, gaps, [(:turn, 3), (:wash, 4)], 7, 99) == "wash 7, turn 9!"
}

test "two frequent tasks that are out of step don't shut out a third" {
  stages = [
    Stage { task: :turn, from: 0, to: 99, interval: 2 },
    Stage { task: :wash, from: 0, to: 99, interval: 2 },
    Stage { task: :brush, from: 0, to: 99, interval: 10 },
  ]

  gaps = [Gap { first: :turn, then: :brush, days: 2 }, Gap { first: :wash, then: :brush, days: 2 }]
  expect planned(stages, gaps, [(:turn, 1), (:wash, 2)], 3, 4) == "brush 4, turn 4, wash 4"
}

test "a wash doesn't wait for a brushing that a closed day puts off anyway" {
  stages = [
    Stage { task: :brush, from: 7, to: 7, interval: 1 },
    Stage { task: :wash, from: 6, to: 6, interval: 1, leeway: 3 },
  ]

  gaps = [Gap { first: :wash, then: :brush, days: 2 }]
  expect planned(stages, gaps, [], 0, 99) == "brush 7, wash 7"
  expect planned(stages, gaps, [], 0, 99, closed_on("sunday")) == "wash 6, brush 8"
}

test "a wash doesn't wait for a turn that a mandatory one will have replaced when the cave opens" {
  stages = [
    Stage { task: :turn, from: 1, to: 7, interval: 6 },
    Stage { task: :turn, from: 8, to: 20, interval: 11, mandatory: 1 },
    Stage { task: :wash, from: 6, to: 6, interval: 1, leeway: 3 },
  ]

  gaps = [Gap { first: :wash, then: :turn, days: 3 }]
  expect planned(stages, gaps, [], 0, 99, closed_on("sunday")) == "turn 1, wash 6, turn 12!"
}

// The days of the gaps between different tasks.
data Gaps {
  turn_to_brush: Small = 0,
  turn_to_wash: Small = 0,
  brush_to_turn: Small = 0,
  brush_to_wash: Small = 0,
  wash_to_turn: Small = 0,
  wash_to_brush: Small = 0,
}

fn Gaps.list(self) -> List<Gap> {
  [
    Gap { first: :turn, then: :brush, days: @turn_to_brush },
    Gap { first: :turn, then: :wash, days: @turn_to_wash },
    Gap { first: :brush, then: :turn, days: @brush_to_turn },
    Gap { first: :brush, then: :wash, days: @brush_to_wash },
    Gap { first: :wash, then: :turn, days: @wash_to_turn },
    Gap { first: :wash, then: :brush, days: @wash_to_brush },
  ]
}

// The ages at which a task is planned, from `from` until all work is over.
fn ages_of(task: Task, recipe: Recipe, days: OpenDays, progress: Progress, from: Age) -> List<Int> {
  var now = Situation { recipe, days, progress }
  plan(edit now, from, 99).slots.filter(slot => slot.job.task() == task).map(slot => slot.age)
}

fn only(tasks: [Task], recipe: Recipe) -> Recipe {
  Recipe { ..recipe, stages: recipe.stages.filter(stage => tasks.has(stage.task)) }
}

// A wheel that was turned at age 0 has one more optional turn, which is due at age 7. Then comes a
// stage that has only a few days to spare for its mandatory turns.
data Handover {
  pause: Small,
  leeway: Small,
  interval: Length,
  mandatory: Small,
  spare: Small,
  others: [(Length, Length, Small); 2],
  gaps: Gaps,
}

fn Handover.recipe(self) -> Recipe {
  from = 8 + @pause
  interval = 1 + @interval
  to = max(from, 7 + interval) + @mandatory * interval + @spare
  var stages: List<Stage> = [
    Stage { task: :turn, from: 0, to: from - 1, interval: 7, leeway: @leeway },
    Stage { task: :turn, from, to, interval, mandatory: @mandatory + 1 },
  ]

  for at, (start, rest_days, leeway) in @others {
    stages.push(Stage {
      task: Task.all[at + 1],
      from: start,
      to: 30,
      interval: rest_days + 1,
      leeway,
    })
  }

  Recipe { name: "test", stages, gaps: @gaps.list() }
}

test "as many mandatory turns are inside their stage as if there were no brushing or washing" (
  handover: Handover,
  closures: Closures,
) {
  recipe = handover.recipe()
  stage = recipe.stages[1]
  calendar = each(Calendar(), closures.calendar())
  days = OpenDays(calendar, march(1))
  progress = Progress { last_turn: 0 }
  for from in 1..=10 {
    fitting = [recipe, only([:turn], recipe)].map(each => {
      turns = ages_of(:turn, each, days, progress, from)
      min(turns.count(age => stage.from <= age <= stage.to), stage.mandatory)
    })

    expect fitting[0] >= fitting[1]
  }
}

test "a turn doesn't wait for a later wash if a day's wait would push a mandatory one out" {
  stages = [
    Stage { task: :turn, from: 0, to: 8, interval: 7 },
    Stage { task: :turn, from: 9, to: 9, interval: 2, mandatory: 1 },
    Stage { task: :brush, from: 8, to: 30, interval: 1, leeway: 2 },
    Stage { task: :wash, from: 8, to: 30, interval: 1, leeway: 1 },
  ]

  gaps = Gaps {
    turn_to_brush: 2,
    turn_to_wash: 3,
    brush_to_wash: 3,
    wash_to_turn: 1,
    wash_to_brush: 2,
  }

  expect planned(stages, gaps.list(), [(:turn, 0)], 7, 9) == "turn 7, brush 9, turn 9!"
}

// Each task has one job, with its due age and its leeway, in a stage that outlasts any wait.
data OneEach { jobs: [(Length, Small); 3], gaps: Gaps }

fn OneEach.recipe(self) -> Recipe {
  stages = List.filled_by(3, at => {
    (from, leeway) = @jobs[at]
    Stage { task: Task.all[at], from, to: 60, interval: 99, leeway }
  })

  Recipe { name: "test", stages, gaps: @gaps.list() }
}

// How far past its leeway each stage's job is at these ages, from the latest down.
fn lateness(stages: [Stage], ages: [Int]) -> List<Int> {
  List
    .filled_by(stages.size, at => max(ages[at] - stages[at].from - stages[at].leeway, 0))
    .sorted()
    .reversed()
}

// The models list these for themselves, so that they'd notice if the planner left one out.
fn every_order() -> List<[Task; 3]> {
  var all = List<[Task; 3]>()
  for a in Task.all {
    for b in Task.all {
      for c in Task.all {
        if a != b and a != c and b != c { all.push([a, b, c]) }
      }
    }
  }

  all
}

// A model, which tries every open day up to `last` for each stage's job, in every order.
fn least_lateness(recipe: Recipe, days: OpenDays, from: Int, last: Int) -> List<Int>? {
  open = recipe.stages.map(stage => {
    List
      .filled_by(last + 1, age => age)
      .filter(age => age >= max(from, stage.from) and not days.is_closed(age))
  })

  var all = List<List<Int>>()
  for [a, b, c] in every_order() {
    for first in open[Int(a)] {
      for second in open[Int(b)].filter(age => age - first >= recipe.gap(a, b)) {
        third = open[Int(c)].first_where(
          age => age - first >= recipe.gap(a, c) and age - second >= recipe.gap(b, c)
        ) else continue
        var ages = [0; 3]
        ages[Int(a)] = first
        ages[Int(b)] = second
        ages[Int(c)] = third
        all.push(lateness(recipe.stages, ages))
      }
    }
  }

  all.min()
}

test "no schedule has the latest job less late, or else the next latest, or else the third" (
  one_each: OneEach,
  closed: Weekday?,
) {
  recipe = one_each.recipe()
  calendar = closed_on(closed?.name else "")
  days = OpenDays(calendar, march(1))
  for from in 0..=10 by 2 {
    ages = Task.all.flat_map(task => ages_of(task, recipe, days, Progress {}, from))
    expect lateness(recipe.stages, ages) == least_lateness(recipe, days, from, 20)
  }
}

// A stage whose turns are all mandatory, and one brushing and one wash. Each of those has its due
// age, the days that its stage lasts after that, and its leeway.
data Backlog {
  turns: Small,
  interval: Small,
  rest: Small,
  others: [(Length, Length, Small); 2],
  gaps: Gaps,
}

fn Backlog.recipe(self) -> Recipe {
  interval = @interval + 1
  mandatory = @turns + 2
  var stages: List<Stage> = [
    Stage { task: :turn, from: 0, to: (mandatory - 1) * interval, interval, mandatory },
  ]

  for at, (from, length, leeway) in @others {
    stages.push(Stage { task: Task.all[at + 1], from, to: from + length, interval: 99, leeway })
  }

  rest_gap = Gap { first: :turn, then: :turn, days: @rest }
  Recipe { name: "test", stages, gaps: @gaps.list() + [rest_gap] }
}

fn can_do_both(recipe: Recipe, a: Task, age_a: Int, b: Task, age_b: Int) -> Bool {
  age_b - age_a >= recipe.gap(a, b) or age_a - age_b >= recipe.gap(b, a)
}

// A model of the days on which a stage's job could be done, if the turns had theirs first. It goes
// on past the stage's end.
fn days_left_by_turns(stage: Stage, recipe: Recipe, days: OpenDays, from: Age) -> List<Int> {
  turns = ages_of(:turn, only([:turn], recipe), days, Progress {}, from)
  List.filled_by(45, age => age).filter(age => {
    age >= max(from, stage.from)
      and not days.is_closed(age)
      and turns.all(turn => can_do_both(recipe, stage.task, age, :turn, turn))
  })
}

test "nothing waits for a job that the owed turns leave no day for" (
  backlog: Backlog,
  closed: Weekday?,
) {
  recipe = backlog.recipe()
  calendar = closed_on(closed?.name else "")
  days = OpenDays(calendar, march(1))
  (stage, other) = each((recipe.stages[1], Task.wash), (recipe.stages[2], Task.brush))
  last_day = days.first_from(max(stage.to, stage.from + stage.leeway))
  for from in 0..=10 by 2 {
    if days_left_by_turns(stage, recipe, days, from).any(age => age <= last_day) { continue }
    expect ages_of(other, recipe, days, Progress {}, from)
      == ages_of(other, only([:turn, other], recipe), days, Progress {}, from)
  }
}

test "no schedule around the owed turns has a brushing and a wash less late" (
  backlog: Backlog,
  closed: Weekday?,
) {
  var recipe = backlog.recipe()
  for edit stage in recipe.stages[1..] { stage.to = 60 }
  calendar = closed_on(closed?.name else "")
  days = OpenDays(calendar, march(1))
  others = recipe.stages[1..]
  can_share_day =
    every_order().any(([a, b, c]) => recipe.gap(a, b) + recipe.gap(a, c) + recipe.gap(b, c) == 0)
  for from in 0..=10 by 2 {
    turns = ages_of(:turn, only([:turn], recipe), days, Progress {}, from)
    washes = days_left_by_turns(others[1], recipe, days, from)
    least = days_left_by_turns(others[0], recipe, days, from)
      .filter_map(brush => {
        wash = try washes.first_where(age => {
          can_do_both(recipe, :brush, brush, :wash, age)
            and (can_share_day or age != brush or not turns.has(age))
        })

        lateness(others, [brush, wash])
      })
      .min()
    ages = others.flat_map(stage => ages_of(stage.task, recipe, days, Progress {}, from))
    expect lateness(others, ages) == least
  }
}

test "a wash doesn't count on a day that it can't share with both a brushing and an owed turn" {
  stages = [
    Stage { task: :turn, from: 0, to: 1, interval: 1, mandatory: 2 },
    Stage { task: :brush, from: 0, to: 9, interval: 99 },
    Stage { task: :wash, from: 0, to: 9, interval: 99 },
  ]

  gaps = Gaps { turn_to_wash: 1, brush_to_turn: 2, wash_to_brush: 2 }
  expect planned(stages, gaps.list(), [], 0, 99) == "wash 0, turn 0!, turn 1!, brush 2"
}

// The next three recipes are accepted, and have to keep these plans. The rules for a wheel that's
// behind would change each of them.

test "on time, washes put an optional turn off until a mandatory one takes its place" {
  stages = [
    Stage { task: :turn, from: 0, to: 8, interval: 7, leeway: 2 },
    Stage { task: :turn, from: 9, to: 14, interval: 7, mandatory: 1 },
    Stage { task: :wash, from: 6, to: 7, interval: 1 },
  ]

  expect planned(stages, [Gap { first: :wash, then: :turn, days: 2 }], [], 0, 99)
    == "turn 0, wash 6, wash 7, turn 9!"
}

test "on time, a tie over a turn that will be replaced doesn't lose a brushing" {
  stages = [
    Stage { task: :turn, from: 0, to: 6, interval: 3, leeway: 1 },
    Stage { task: :turn, from: 7, to: 17, interval: 10, mandatory: 1 },
    Stage { task: :brush, from: 8, to: 9, interval: 7 },
    Stage { task: :wash, from: 5, to: 6, interval: 7, leeway: 4 },
  ]

  gaps = [
    Gap { first: :turn, then: :wash, days: 3 },
    Gap { first: :brush, then: :turn, days: 4 },
    Gap { first: :brush, then: :wash, days: 5 },
    Gap { first: :wash, then: :turn, days: 3 },
    Gap { first: :wash, then: :brush, days: 1 },
  ]

  expect planned(stages, gaps, [], 0, 99) == "turn 0, turn 3, wash 6, brush 8, turn 13!"
}

test "on time, a brushing may use its leeway to wait for a wash that the turns hold back" {
  stages = [
    Stage { task: :turn, from: 1, to: 4, interval: 1, mandatory: 4 },
    Stage { task: :brush, from: 0, to: 0, interval: 1, leeway: 9 },
    Stage { task: :wash, from: 1, to: 1, interval: 1, leeway: 9 },
  ]

  gaps = [Gap { first: :wash, then: :turn, days: 2 }, Gap { first: :brush, then: :wash, days: 3 }]
  expect planned(stages, gaps, [], 0, 99) == "turn 1!, turn 2!, turn 3!, turn 4!, wash 4, brush 4"
}

// Returns what the `on_time` rulebook alone would plan from the start, or none if it would leave a
// job late.
fn on_time_plan(recipe: Recipe) -> List<Slot>? {
  var now = always_open(recipe, Progress {}), slots = List<Slot>()
  for age in 0..=99 {
    while Choice(now, age, :on_time).choose_job() is some(job) {
      slots.push(Slot { job, age })
      now.progress.note(recipe, job.task(), age)
    }

    for task in Task.all {
      job = now.next_job(task, age) else continue
      if job.deadline() <= age { return none }
    }
  }

  slots
}

test "a recipe that the on-time rulebook can follow with nothing late keeps that plan" (
  shape: samples.Shape,
  handover: Handover,
  backlog: Backlog,
  more_leeway: Length,
) {
  var recipe = each(shape.recipe(), handover.recipe(), backlog.recipe())
  for edit stage in recipe.stages { stage.leeway += more_leeway }
  on_time = on_time_plan(recipe) else return
  var now = always_open(recipe, Progress {})
  expect plan(edit now, 0, 99).slots == on_time
}

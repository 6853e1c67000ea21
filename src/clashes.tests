import ./recipes { Task }
import ./samples { Shape }

fn verdict(stages: [Stage], gaps: [Gap]) -> Text {
  clash = find_clash(Recipe { name: "test", stages, gaps }) else return "fine"
  "{clash}"
}

const turning = Stage { task: :turn, from: 1, to: 7, interval: 2 }

fn both_ways(a: Task, b: Task, days: Int) -> List<Gap> {
  [Gap { first: a, then: b, days }, Gap { first: b, then: a, days }]
}

test "a recipe with no stages has no clash" { expect verdict([], []) == "fine" }

test "two stages of one task can't share an age" {
  expect verdict([turning, Stage { ..turning, from: 8, to: 9 }], []) == "fine"
  expect verdict([turning, Stage { ..turning, from: 7, to: 9 }], [])
    == "turn at ages 7 to 9 has to start after turn at ages 1 to 7, which is listed before it"
}

test "mandatory turns have to fit in their stage" {
  expect verdict([Stage { ..turning, mandatory: 4 }], []) == "fine"
  expect verdict([Stage { ..turning, mandatory: 5 }], [])
    == "turn at ages 1 to 7 has room for only 4 of its 5 mandatory turns"
  expect verdict([turning, Stage { task: :turn, from: 8, to: 9, interval: 5, mandatory: 1 }], [])
    == "turn at ages 8 to 9 has room for only 0 of its 1 mandatory turn"
}

test "a task can't be more frequent than its own gap allows" {
  gaps = [Gap { first: :turn, then: :turn, days: 3 }]
  expect verdict([turning], gaps)
    == "the turn due at age 3 clashes with the 3-day gap from turn to turn, and its leeway is 0 days"
  expect verdict([Stage { ..turning, leeway: 5, mandatory: 2 }], gaps)
    == "the turn due at age 3 clashes with the 3-day gap from turn to turn, and it's mandatory"
}

test "two rhythms that only meet after weeks clash, unless one has leeway" {
  wash = Stage { task: :wash, from: 3, to: 60, interval: 3 }
  brush = Stage { task: :brush, from: 7, to: 60, interval: 7 }
  expect verdict([wash, brush], both_ways(:wash, :brush, 1))
    == "the wash due at age 21 clashes with the 1-day gap from brush to wash, and its leeway is 0 days"
  expect verdict([wash, Stage { ..brush, leeway: 1 }], both_ways(:wash, :brush, 1)) == "fine"
}

test "a clash is found after the last stage has ended" {
  wash = Stage { task: :wash, from: 7, to: 7, interval: 1, leeway: 2 }
  expect verdict([Stage { ..turning, mandatory: 4 }, wash], both_ways(:turn, :wash, 3))
    .contains("wash due at age 7")
}

const weekly_brush = Stage { task: :brush, from: 21, to: 89, interval: 7 }
const last_brush = Stage { task: :brush, from: 90, to: 90, interval: 7 }
const first_wash = Stage { task: :wash, from: 10, to: 10, interval: 1 }
const weekly_wash = Stage { task: :wash, from: 11, to: 14, interval: 7 }

const no_brush =
  "brush at ages 90 to 90 has no work in it, since its first brush would be due at age 91"

const no_wash =
  "wash at ages 11 to 14 has no work in it, since its first wash would be due at age 17"

test "a stage that ends before its first job is due is empty" {
  expect verdict([weekly_brush, last_brush], []) == no_brush
  expect verdict([weekly_brush, Stage { ..last_brush, leeway: 5 }], []) == no_brush
  expect verdict([weekly_brush, Stage { ..last_brush, interval: 6 }], []) == "fine"
  expect verdict([weekly_brush, Stage { ..last_brush, to: 91 }], []) == "fine"
}

test "of several empty stages, the one that's listed first is named" {
  expect verdict([weekly_brush, last_brush, first_wash, weekly_wash], []) == no_brush
  expect verdict([first_wash, weekly_wash, weekly_brush, last_brush], []) == no_wash
}

test "any other clash is reported ahead of an empty stage, even at a later age" {
  late_turns = Stage { task: :turn, from: 20, to: 23, interval: 2 }
  expect verdict([first_wash, weekly_wash, Stage { ..late_turns, mandatory: 3 }], [])
    == "turn at ages 20 to 23 has room for only 2 of its 3 mandatory turns"
  expect verdict(
    [first_wash, weekly_wash, late_turns],
    [Gap { first: :turn, then: :turn, days: 3 }],
  )
    == "the turn due at age 22 clashes with the 3-day gap from turn to turn, and its leeway is 0 days"
}

test "a job that leeway carries into a stage counts, even if it only waits there" {
  turn = Stage { task: :turn, from: 9, to: 9, interval: 1, mandatory: 1 }
  wash = Stage { ..first_wash, leeway: 1 }
  gap = Gap { first: :turn, then: :wash, days: 2 }
  expect verdict([turn, wash, weekly_wash], [gap]) == "fine"

  // It waits until age 15, when the later stage is over.
  expect verdict([turn, Stage { ..wash, leeway: 5 }, weekly_wash], [Gap { ..gap, days: 6 }])
    == "fine"

  // Leeway that isn't used carries nothing over.
  expect verdict([turn, wash, weekly_wash], []) == no_wash
}

test "an empty stage's first job is counted from the day that the last one was put off to" {
  turn = Stage { task: :turn, from: 7, to: 7, interval: 1, mandatory: 1 }
  wash = Stage { task: :wash, from: 8, to: 8, interval: 1, leeway: 2 }
  expect verdict([turn, wash, weekly_wash], [Gap { first: :turn, then: :wash, days: 3 }]) == no_wash
}

// What follows is a model, which tries every possible schedule and shares no code with the planner.

// The age at which each task was last done, and how many turns each stage has had.
data Past { last: [Int?; 3], turns: List<Int> }

// Returns the first and last ages at which the task is next asked for.
fn window(recipe: Recipe, past: Past, task: Task, age: Int) -> (Int, Int)? {
  var found: (Int, Int)? = none
  for at, stage in recipe.stages {
    if stage.task != task { continue }
    due = max(stage.from, past.last[Int(task)].map(last => last + stage.interval) else 0)
    if stage.from <= age and past.turns[at] < stage.mandatory { return (due, min(due, stage.to)) }
    if found is none and due <= stage.to and age <= due + stage.leeway {
      found = (due, due + stage.leeway)
    }
  }

  found
}

// Returns every way that a day can go, with any tasks done in any order.
fn days_work(recipe: Recipe, past: Past, age: Int) -> List<Past> {
  var ways: List<Past> = [past]
  for task in Task.all {
    (due, deadline) = window(recipe, past, task, age) else continue
    is_too_soon = recipe.gaps.any(
      gap => gap.then == task and past.last[Int(gap.first)] is some(last) and age - last < gap.days
    )
    if is_too_soon or not (due <= age <= deadline) { continue }
    var next = copy past
    next.last[Int(task)] = age
    for at, stage in recipe.stages {
      if task == :turn and stage.from <= age <= stage.to { next.turns[at] += 1 }
    }

    ways.extend(days_work(recipe, next, age))
  }

  ways
}

fn can_be_followed(recipe: Recipe) -> Bool {
  var pasts = Set.of([Past { last: [none; 3], turns: recipe.stages.map(_ => 0) }])
  for age in 0..60 {
    var on_time = Set<Past>()
    for past in pasts {
      on_time.extend(days_work(recipe, past, age).filter(way => Task.all.all(task => {
        (_, deadline) = window(recipe, way, task, age) else return true
        deadline > age
      })))
    }

    pasts = on_time
  }

  not pasts.is_empty()
}

// A schedule can meet a recipe and still leave a stage empty, so that clash isn't this model's to
// judge. It has its own in wheels.tests.
fn is_found_unworkable(recipe: Recipe) -> Bool {
  find_clash(recipe) is some(clash) and clash is not :empty_stage(_)
}

test "without leeway, a clash is reported exactly when no schedule exists" (shape: Shape) {
  var recipe = shape.recipe()
  for edit stage in recipe.stages { stage.leeway = 0 }
  expect is_found_unworkable(recipe) == not can_be_followed(recipe)
}

test "with leeway, a recipe that no schedule can meet is reported" (shape: Shape) {
  recipe = shape.recipe()
  if not can_be_followed(recipe) { expect is_found_unworkable(recipe) }
}

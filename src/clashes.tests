import ./recipes { Task }
import ./samples { Shape }

fn verdict(stages: [Stage], gaps: [Gap]) -> Text {
  clash = find_clash(Recipe { name: "test", stages, gaps }) else return "fine"
  "{clash}"
}

const turning = Stage { task: :turn, from: 1, to: 7, interval: 2 }

fn both_ways(a: Task, b: Task, days: Int) -> List<Gap> {
  [Gap { first: a, then: b, days }, Gap { first: b, then: a, days }]
}

test "a recipe with no stages has no clash" { expect verdict([], []) == "fine" }

test "two stages of one task can't share an age" {
  expect verdict([turning, Stage { ..turning, from: 8, to: 9 }], []) == "fine"
  expect verdict([turning, Stage { ..turning, from: 7, to: 9 }], [])
    == "turn at ages 7 to 9 has to start after turn at ages 1 to 7, which is listed before it"
}

test "mandatory turns have to fit in their stage" {
  expect verdict([Stage { ..turning, mandatory: 4 }], []) == "fine"
  expect verdict([Stage { ..turning, mandatory: 5 }], [])
    == "turn at ages 1 to 7 has room for only 4 of its 5 mandatory turns"
  expect verdict([turning, Stage { task: :turn, from: 8, to: 9, interval: 5, mandatory: 1 }], [])
    == "turn at ages 8 to 9 has room for only 0 of its 1 mandatory turn"
}

test "a task can't be more frequent than its own gap allows" {
  gaps = [Gap { first: :turn, then: :turn, days: 3 }]
  expect verdict([turning], gaps)
    == "the turn due at age 3 clashes with the 3-day gap from turn to turn, and its leeway is 0 days"
  expect verdict([Stage { ..turning, leeway: 5, mandatory: 2 }], gaps)
    == "the turn due at age 3 clashes with the 3-day gap from turn to turn, and it's mandatory"
}

test "two rhythms that only meet after weeks clash, unless one has leeway" {
  wash = Stage { task: :wash, from: 3, to: 60, interval: 3 }
  brush = Stage { task: :brush, from: 7, to: 60, interval: 7 }
  expect verdict([wash, brush], both_ways(:wash, :brush, 1))
    == "the wash due at age 21 clashes with the 1-day gap from brush to wash, and its leeway is 0 days"
  expect verdict([wash, Stage { ..brush, leeway: 1 }], both_ways(:wash, :brush, 1)) == "fine"
}

test "a clash is found after the last stage has ended" {
  wash = Stage { task: :wash, from: 7, to: 7, interval: 1, leeway: 2 }
  expect verdict([Stage { ..turning, mandatory: 4 }, wash], both_ways(:turn, :wash, 3))
    .contains("wash due at age 7")
}

// What follows is a model, which tries every possible schedule and shares no code with the planner.

// The age at which each task was last done, and how many turns each stage has had.
data Past { last: [Int?; 3], turns: List<Int> }

// Returns the first and last ages at which the task is next asked for.
fn window(recipe: Recipe, past: Past, task: Task, age: Int) -> (Int, Int)? {
  var found: (Int, Int)? = none
  for at, stage in recipe.stages {
    if stage.task != task { continue }
    due = max(stage.from, past.last[Int(task)].map(last => last + stage.interval) else 0)
    if stage.from <= age and past.turns[at] < stage.mandatory { return (due, min(due, stage.to)) }
    if found is none and due <= stage.to and age <= due + stage.leeway {
      found = (due, due + stage.leeway)
    }
  }

  found
}

// Returns every way that a day can go, with any tasks done in any order.
fn days_work(recipe: Recipe, past: Past, age: Int) -> List<Past> {
  var ways: List<Past> = [past]
  for task in Task.all {
    (due, deadline) = window(recipe, past, task, age) else continue
    is_too_soon = recipe.gaps.any(
      gap => gap.then == task and past.last[Int(gap.first)] is some(last) and age - last < gap.days
    )
    if is_too_soon or not (due <= age <= deadline) { continue }
    var next = copy past
    next.last[Int(task)] = age
    for at, stage in recipe.stages {
      if task == :turn and stage.from <= age <= stage.to { next.turns[at] += 1 }
    }

    ways.extend(days_work(recipe, next, age))
  }

  ways
}

fn can_be_followed(recipe: Recipe) -> Bool {
  var pasts = Set.of([Past { last: [none; 3], turns: recipe.stages.map(_ => 0) }])
  for age in 0..60 {
    var on_time = Set<Past>()
    for past in pasts {
      on_time.extend(days_work(recipe, past, age).filter(way => Task.all.all(task => {
        (_, deadline) = window(recipe, way, task, age) else return true
        deadline > age
      })))
    }

    pasts = on_time
  }

  not pasts.is_empty()
}

test "without leeway, a clash is reported exactly when no schedule exists" (shape: Shape) {
  var recipe = shape.recipe()
  for edit stage in recipe.stages { stage.leeway = 0 }
  expect (find_clash(recipe) is none) == can_be_followed(recipe)
}

test "with leeway, a recipe that no schedule can meet is reported" (shape: Shape) {
  recipe = shape.recipe()
  if not can_be_followed(recipe) { expect find_clash(recipe) is not none }
}

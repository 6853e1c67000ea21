import ./open_days { every_day }

fn washed_rind() -> Recipe {
  Recipe {
    name: "washed rind",
    stages: [
      Stage { task: :wash, from: 5, to: 14, interval: 3, leeway: 1 },
      Stage { task: :wash, from: 20, to: 40, interval: 10 },
    ],
  }
}

pub fn always_open(recipe: Recipe, progress: Progress) -> Situation {
  Situation { recipe, days: every_day(), progress }
}

fn wash_due(last_wash: Age?, age: Age) -> Int? {
  always_open(washed_rind(), Progress { last_wash }).next_job(:wash, age)?.due
}

test "a task is first due when its stage starts" {
  expect wash_due(none, 0) == 5
  expect always_open(washed_rind(), Progress {}).next_job(:brush, 0) is none
}

test "the next one is counted from the day that it was really done" {
  expect wash_due(5, 5) == 8
  expect wash_due(7, 7) == 10
}

test "a new stage counts its own interval from the last one" {
  expect wash_due(12, 12) == 22
  expect wash_due(31, 31) is none
}

test "an overdue task stays until its stage and its leeway have run out" {
  expect wash_due(5, 14) == 8
  expect wash_due(5, 15) == 20
  expect wash_due(11, 15) == 14
  expect wash_due(11, 16) == 21
  expect wash_due(11, 41) is none
}

const drying = Stage { task: :turn, from: 1, to: 7, interval: 2, mandatory: 3 }
const ripening = Stage { task: :turn, from: 8, to: 60, interval: 7 }

fn turn_after(stages: [Stage], turns: [Age], age: Age) -> Job? {
  recipe = Recipe { name: "test", stages }
  var progress = Progress {}
  for turned in turns { progress.note(recipe, :turn, turned) }
  always_open(recipe, progress).next_job(:turn, age)
}

test "a stage's first turns are mandatory, and the rest are optional" {
  expect turn_after([drying], [], 0) == Job { stage: drying, due: 1, mandatory_number: 1 }
  expect turn_after([drying], [1, 4], 4) == Job { stage: drying, due: 6, mandatory_number: 3 }
  expect turn_after([drying], [1, 3, 5], 5) == Job { stage: drying, due: 7 }
}

test "a mandatory turn outlives its stage, and the whole recipe" {
  expect turn_after([drying, ripening], [1], each(8, 60, 5000))
    == Job { stage: drying, due: 3, mandatory_number: 2 }
}

test "owed turns are caught up before the next stage's pace begins" {
  expect turn_after([drying, ripening], [1, 20], 20)
    == Job { stage: drying, due: 8, mandatory_number: 3 }
  expect turn_after([drying, ripening], [1, 20, 21], 21) == Job { stage: ripening, due: 28 }
}

test "a turn before a stage begins isn't one of its mandatory turns" {
  expect turn_after([drying], [0], 1) == Job { stage: drying, due: 2, mandatory_number: 1 }
}

test "the mandatory turns of two stages are owed in order" {
  second = Stage { ..ripening, mandatory: 2 }
  expect turn_after([drying, second], [1, 3], 30)?.stage == drying
  expect turn_after([drying, second], [1, 3, 30], 30)
    == Job { stage: second, due: 37, mandatory_number: 1 }
}

test "a job isn't dropped before it's due, however far off that is" {
  job = Job { stage: washed_rind().stages[0], due: Int.max_value() }
  expect not job.is_dropped_by(every_day(), 99)
}

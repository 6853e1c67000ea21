fn washed_rind() -> Recipe {
  Recipe {
    name: "washed rind",
    stages: [
      Stage { task: :wash, from: 5, to: 14, interval: 3, leeway: 1 },
      Stage { task: :wash, from: 20, to: 40, interval: 10 },
    ],
  }
}

fn wash_due(last_wash: Age?, age: Age) -> Int? {
  next_job(washed_rind(), Progress { last_wash }, :wash, age)?.due
}

test "a task is first due when its stage starts" {
  expect wash_due(none, 0) == 5
  expect next_job(washed_rind(), Progress {}, :brush, 0) is none
}

test "the next one is counted from the day that it was really done" {
  expect wash_due(5, 5) == 8
  expect wash_due(7, 7) == 10
}

test "a new stage counts its own interval from the last one" {
  expect wash_due(12, 12) == 22
  expect wash_due(31, 31) is none
}

test "an overdue task stays until its stage and its leeway have run out" {
  expect wash_due(5, 14) == 8
  expect wash_due(5, 15) == 20
  expect wash_due(11, 15) == 14
  expect wash_due(11, 16) == 21
  expect wash_due(11, 41) is none
}

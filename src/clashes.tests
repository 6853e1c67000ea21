import ./recipes { Task }

fn verdict(stages: [Stage], gaps: [Gap]) -> Text {
  clash = find_clash(Recipe { name: "test", stages, gaps }) else return "fine"
  "{clash}"
}

const turning = Stage { task: :turn, from: 1, to: 7, interval: 2 }

fn both_ways(a: Task, b: Task, days: Int) -> List<Gap> {
  [Gap { first: a, then: b, days }, Gap { first: b, then: a, days }]
}

test "a recipe with no stages has no clash" { expect verdict([], []) == "fine" }

test "two stages of one task can't share an age" {
  expect verdict([turning, Stage { ..turning, from: 8, to: 9 }], []) == "fine"
  expect verdict([turning, Stage { ..turning, from: 7, to: 9 }], [])
    == "turn at ages 7 to 9 has to start after turn at ages 1 to 7, which is listed before it"
}

test "mandatory turns have to fit in their stage" {
  expect verdict([Stage { ..turning, mandatory: 4 }], []) == "fine"
  expect verdict([Stage { ..turning, mandatory: 5 }], [])
    == "turn at ages 1 to 7 has room for only 4 of its 5 mandatory turns"
  expect verdict([turning, Stage { task: :turn, from: 8, to: 9, interval: 5, mandatory: 1 }], [])
    == "turn at ages 8 to 9 has room for only 0 of its 1 mandatory turn"
}

test "a task can't be more frequent than its own gap allows" {
  gaps = [Gap { first: :turn, then: :turn, days: 3 }]
  expect verdict([turning], gaps)
    == "the turn due at age 3 clashes with the 3-day gap from turn to turn, and its leeway is 0 days"
  expect verdict([Stage { ..turning, leeway: 5, mandatory: 2 }], gaps)
    == "the turn due at age 3 clashes with the 3-day gap from turn to turn, and it's mandatory"
}

test "two rhythms that only meet after weeks clash, unless one has leeway" {
  wash = Stage { task: :wash, from: 3, to: 60, interval: 3 }
  brush = Stage { task: :brush, from: 7, to: 60, interval: 7 }
  expect verdict([wash, brush], both_ways(:wash, :brush, 1))
    == "the wash due at age 21 clashes with the 1-day gap from brush to wash, and its leeway is 0 days"
  expect verdict([wash, Stage { ..brush, leeway: 1 }], both_ways(:wash, :brush, 1)) == "fine"
}

test "a clash is found after the last stage has ended" {
  wash = Stage { task: :wash, from: 7, to: 7, interval: 1, leeway: 2 }
  expect verdict([Stage { ..turning, mandatory: 4 }, wash], both_ways(:turn, :wash, 3))
    .contains("wash due at age 7")
}

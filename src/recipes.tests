fn with_stage(fields: Str) -> Text { `{"name": "tomme", "stages": [{` + fields + `}]}` }

fn refusal(text: Str) -> Text {
  _ = Recipe.parse(text) catch e { return "{e}" }
  "accepted"
}

test "a recipe is read from JSON" {
  recipe =
    Recipe.parse(with_stage(`"task": "turn", "from": 1, "to": 7, "every": 2, "mandatory": 3`))
  expect recipe.stages == [Stage { task: :turn, from: 1, to: 7, interval: 2, mandatory: 3 }]
  expect recipe.gaps.is_empty()
}

test "a stage that makes no sense is refused" {
  expect refusal(with_stage(`"task": "turn", "from": 8, "to": 7, "every": 1`))
    .contains("ends before it starts")
  expect refusal(with_stage(`"task": "wash", "from": 1, "to": 7, "every": 1, "mandatory": 1`))
    .contains("only turns can be mandatory")
  expect refusal(with_stage(`"task": "turn", "from": 1, "to": 7, "every": 0`))
    .contains("stages[0].every")
  expect refusal(with_stage(`"task": "turn", "from": -1, "to": 7, "every": 1`))
    .contains("stages[0].from")
}

test "a misspelled name is refused" {
  expect refusal(with_stage(`"task": "turn", "from": 1, "to": 7, "every": 1, "mandatroy": 1`))
    .contains("mandatroy")
}

test "a gap applies one way, and the longest wins" {
  recipe = Recipe {
    name: "tomme",
    stages: [],
    gaps: [
      Gap { first: :wash, then: :brush, days: 3 },
      Gap { first: :wash, then: :brush, days: 2 },
    ],
  }

  expect recipe.gap(:wash, :brush) == 3
  expect recipe.gap(:brush, :wash) == 0
  expect recipe.gap(:turn, :turn) == 1
}

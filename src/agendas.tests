import ./jobs { Progress, always_open }
import ./planner { turning }
import ./recipes { Stage }
import ./samples { rest }

test "the agenda says why a job waits" {
  wash = Stage { task: :wash, from: 1, to: 9, interval: 9 }
  drying_off = Gap { first: :wash, then: :turn, days: 2 }
  recipe = Recipe { name: "test", stages: [turning[0], wash], gaps: [rest, drying_off] }

  var on_time = always_open(recipe, Progress { last_turn: 1, mandatory_done: 1 })
  expect agenda(edit on_time, 3).waiting.map(each => each.reason)
    == [:not_due, :gives_way(drying_off)]

  var behind = always_open(recipe, Progress { last_turn: 20, mandatory_done: 1 })
  expect agenda(edit behind, 21) == Agenda {
    to_do: [],
    waiting: [
      Waiting {
        job: Job { stage: turning[0], due: 11, mandatory_number: 2 },
        reason: :too_soon(rest),
      },
    ],
  }
}

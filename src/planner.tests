import ./calendars { Calendar }
import ./jobs { Progress }
import ./open_days { OpenDays }
import ./recipes { Gap, Recipe, Stage }
import ./samples { closed_on, march, rest }

// Writes a plan as "turn 1, wash 2", with a ! after each mandatory turn. Age 0 is a Sunday.
pub fn planned(
  stages: [Stage],
  gaps: [Gap],
  done: [(Task, Age)],
  from: Age,
  to: Age,
  calendar: Calendar = Calendar(),
) -> Text {
  recipe = Recipe { name: "test", stages, gaps }
  var progress = Progress {}
  for (task, age) in done { progress.note(recipe, task, age) }
  var now = Situation { recipe, days: OpenDays(calendar, march(1)), progress }
  plan(edit now, from, to).slots
    .map(
      slot => "{slot.job.task().name} {slot.age}{if slot.job.is_mandatory() { "!" } else { "" }}"
    )
    .join(", ")
}

pub const turning = [
  Stage { task: :turn, from: 1, to: 10, interval: 3, mandatory: 3 },
  Stage { task: :turn, from: 11, to: 40, interval: 7 },
]

test "work that's on time follows the recipe" {
  expect planned(turning, [rest], [], 0, 99)
    == "turn 1!, turn 4!, turn 7!, turn 10, turn 17, turn 24, turn 31, turn 38"
}

test "a late turn moves the ones that follow" {
  expect planned(turning, [rest], [(:turn, 3)], 3, 25) == "turn 6!, turn 9!, turn 16, turn 23"
}

test "mandatory turns are caught up at the minimum gap, and no closer" {
  expect planned(turning, [rest], [], 20, 99) == "turn 20!, turn 22!, turn 24!, turn 31, turn 38"
  expect planned(turning, [rest], [(:turn, 1)], 90, 99) == "turn 90!, turn 92!"
}

test "missed optional repeats are done once" {
  washing = [Stage { task: :wash, from: 1, to: 20, interval: 3 }]
  expect planned(washing, [], [], 13, 99) == "wash 13, wash 16, wash 19"
}

test "tasks that share a day are put in an order that the gaps allow" {
  stages = [
    Stage { task: :brush, from: 1, to: 1, interval: 1 },
    Stage { task: :wash, from: 1, to: 1, interval: 1 },
  ]
  expect planned(stages, [Gap { first: :wash, then: :brush, days: 2 }], [], 0, 9)
    == "brush 1, wash 1"
  expect planned(stages, [Gap { first: :brush, then: :wash, days: 2 }], [], 0, 9)
    == "wash 1, brush 1"
}

test "a job that's carried over a closed day does for the next stage's too" {
  stages = [
    Stage { task: :brush, from: 7, to: 7, interval: 1 },
    Stage { task: :brush, from: 8, to: 9, interval: 1 },
  ]

  expect planned(stages, [], [], 0, 99, closed_on("sunday")) == "brush 8, brush 9"
}

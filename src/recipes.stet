// What a cheesemaker asks for: which tasks apply at which ages, how often, and how far apart.
import json { Json }

// The days from the first date that can be written, in the year 0, to the last, in 9999.
pub const calendar_days = 3_652_424

// A wheel's age in days. It's 0 on the start date.
pub type Age = Int where 0 <= it <= calendar_days
pub type Days = Int where 0 <= it <= calendar_days
pub type Interval = Int where 1 <= it <= calendar_days

// A task is done at most once a day, so the calendar limits this too.
pub type TurnCount = Int where 0 <= it <= calendar_days

pub type Task = turn | brush | wash

// One task, repeated over a range of ages that includes both ends.
pub data Stage {
  task: Task,
  from: Age,
  to: Age,
  interval: Interval,
  leeway: Days = 0,          // How long an optional task may be put off for the sake of a gap.
  mandatory: TurnCount = 0,  // How many of this stage's turns, from its first, have to be done.
}
  where from <= to, "ends before it starts",
    mandatory == 0 or task == :turn, "only turns can be mandatory"

// After `first`, at least this many days have to pass before `then`. It says nothing about the
// other order.
pub data Gap { first: Task, then: Task, days: Days }

pub Gap is Shown {
  fn text(self) -> Text { "the {@days}-day gap from {@first.name} to {@then.name}" }
}

pub data Recipe { name: Text, stages: List<Stage>, gaps: List<Gap> = [] }

pub Stage is Json { interval as "every" }
pub Gap is Json
pub Recipe is Json

// Reads a recipe from JSON. An unknown name is refused, or a misspelled "mandatory" would quietly
// make those turns optional.
pub fn Recipe.parse(text: [u8]) -> Recipe { json.decode_strict<Recipe>(text) }

// Whether each task's stages are listed from youngest to oldest, and share no age.
pub spec fn is_in_order(stages: [Stage]) -> Bool {
  every at, stage in stages {
    every earlier in stages[..at] { earlier.task != stage.task or earlier.to < stage.from }
  }
}

// Returns the fewest days allowed from `first` to `then`. If several gaps apply, it's the longest.
pub fn Recipe.gap(self, first: Task, then: Task) -> Days {
  claim every gap in @gaps {
    if gap.first == first and gap.then == then { result >= gap.days }
  }

  claim if first == then { result >= 1 }
  claim result == (if first == then { 1 } else { 0 })
    or @gaps.has(Gap { first, then, days: result })

  var days: Days = if first == then { 1 } else { 0 }
  for gap in @gaps {
    if gap.first == first and gap.then == then { days = max(days, gap.days) }
  }

  days
}

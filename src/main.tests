// What the tests in command/ share. They run the real main on a simulated machine.
import server/scenarios { CommandResult, run_command }

pub const tomme: [u8] = embed "../recipes/tomme.json"
const crowded = `{"name": "crowded", "stages": [{"task": "turn", "from": 1, "to": 3, "every": 1, "mandatory": 4}]}`

// Where the simulated clock starts.
const first_simulated_day = Date { year: 2027, month: 3, day: 1 }

// Runs a test in a folder that has some recipes, and no cave yet.
pub fn with_tool(settings: [Str] = [], scene: fn()) {
  scenarios.run(
    main,
    autostart: false,
    settings: settings,
    files: [("tomme.json", tomme), ("crowded.json", crowded), ("empty.json", "\{}")],
    scene,
  )
}

// Runs a test on the date `today`, after commands that each print nothing. They find `recipe` in
// recipe.json.
pub fn on_date(today: Str, setup: [Str], recipe: Str? = none, scene: fn()) {
  date = Date.parse(today) else panic("not a date")
  with_tool(() => {
    scenarios.move_clock(24h * time.days_between(first_simulated_day, date))
    if recipe is some(text) { scenarios.write_file("recipe.json", text) }
    for command in setup { expect printed(command) == "" }
    scene()
  })
}

// Runs a test with the wheels a and b, which were started on 2020-03-01. Only a has been turned.
pub fn with_wheels(scene: fn()) {
  with_tool(() => {
    _ = printed("add tomme.json a b --on 2020-03-01")
    _ = printed("done turn a --on 2020-03-02")
    scene()
  })
}

// Runs a command that should succeed without a warning, and returns what it printed.
pub fn printed(command: Str) -> Text {
  outcome = run_command(command)
  expect (outcome.exit_code, outcome.stderr) == (0, "")
  outcome.stdout
}

pub fn refused(message: Str) -> CommandResult {
  CommandResult { exit_code: 1, stderr: "rind: {message}\n" }
}

pub fn warning(wheel: Str, turn: Str, due: Str, planned: Str) -> Text {
  "warning: {wheel}: mandatory turn {turn} is due on {due}, when the cave is closed, and is planned for {planned}\n"
}

// Its mandatory turn is counted from an optional one that's due at age 7, and only just fits.
pub const tight_turns = `{"name": "tight", "stages": [{"task": "turn", "from": 0, "to": 8, "every": 7, "leeway": 1}, {"task": "turn", "from": 9, "to": 14, "every": 7, "mandatory": 1}]}`

// Its second stage is empty.
pub const sale = `{"name": "sale", "stages": [{"task": "brush", "from": 21, "to": 89, "every": 7}, {"task": "brush", "from": 90, "to": 90, "every": 7}]}`

// Its wheel a is on that recipe, which `add` would refuse.
pub const cave_with_empty_stage = `{"wheels":{"a":{"start":"2026-03-01","recipe":{"name":"sale","stages":[{"task":"brush","from":21,"to":89,"every":7,"leeway":0,"mandatory":0},{"task":"brush","from":90,"to":90,"every":7,"leeway":0,"mandatory":0}],"gaps":[]},"history":[]}}}`

// What's planned for the wheel a, if it's started on 2026-03-01 and brushed weekly at ages 21
// to 89.
pub const weekly_brushings = [
  "03-22", "03-29", "04-05", "04-12", "04-19", "04-26", "05-03", "05-10", "05-17", "05-24",
]
  .map(day => "2026-{day}  a  brush\n")
  .join("")

pub const plan_without_sundays = """
  2026-03-02  t1  turn  mandatory 1 of 4
  2026-03-04  t1  turn  mandatory 2 of 4
  2026-03-06  t1  turn  mandatory 3 of 4
  2026-03-06  t1  wash
  2026-03-09  t1  turn  mandatory 4 of 4, due 1 day ago
  2026-03-09  t1  wash
  2026-03-11  t1  turn
  2026-03-12  t1  wash
  2026-03-16  t1  wash  due 1 day ago

  """

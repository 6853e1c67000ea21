// These tests run the real main on a simulated machine.
import server/scenarios { CommandResult, check_all_or_nothing, check_concurrent, run_command }
import ./samples { Length, march }

const tomme: [u8] = embed "../recipes/tomme.json"
const crowded = `{"name": "crowded", "stages": [{"task": "turn", "from": 1, "to": 3, "every": 1, "mandatory": 4}]}`

// Its gaps allow just one order for a day's work, which is neither alphabetical nor that of Task.
const fussy = """
  \{"name": "fussy",
  "stages": [
    \{"task": "turn", "from": 0, "to": 0, "every": 1},
    \{"task": "brush", "from": 0, "to": 0, "every": 1},
    \{"task": "wash", "from": 0, "to": 0, "every": 1}],
  "gaps": [
    \{"first": "turn", "then": "wash", "days": 1},
    \{"first": "brush", "then": "turn", "days": 1}]}
  """

const crowded_clash =
  "rind: clash: turn at ages 1 to 3 has room for only 3 of its 4 mandatory turns\n"

// Where the simulated clock starts.
const first_simulated_day = Date { year: 2027, month: 3, day: 1 }

// Runs a test in a folder that has some recipes, and no cave yet.
fn with_tool(settings: [Str] = [], scene: fn()) {
  scenarios.run(
    main,
    autostart: false,
    settings: settings,
    files: [("tomme.json", tomme), ("crowded.json", crowded), ("empty.json", "\{}")],
    scene,
  )
}

// Runs a test on the date `today`, after commands that each print nothing. They find `recipe` in
// recipe.json.
fn on_date(today: Str, setup: [Str], recipe: Str? = none, scene: fn()) {
  date = Date.parse(today) else panic("not a date")
  with_tool(() => {
    scenarios.move_clock(24h * time.days_between(first_simulated_day, date))
    if recipe is some(text) { scenarios.write_file("recipe.json", text) }
    for command in setup { expect printed(command) == "" }
    scene()
  })
}

test "check passes the sample recipe, and reports a clash" with scenarios {
  with_tool(() => {
    expect run_command("check tomme.json") == CommandResult { stdout: "No clash.\n" }
    expect run_command("check crowded.json")
      == CommandResult { exit_code: 1, stderr: crowded_clash }
  })
}

test "a recipe that can't be read is an error" with scenarios {
  with_tool(() => {
    expect run_command("check x")
      == CommandResult { exit_code: 2, stderr: "rind: \"x\": no such file or folder\n" }
    expect run_command("check empty.json") == CommandResult {
      exit_code: 2,
      stderr: "rind: empty.json isn't a recipe: \"name\": is needed\n",
    }
  })
}

// Runs a command that should succeed without a warning, and returns what it printed.
fn printed(command: Str) -> Text {
  outcome = run_command(command)
  expect (outcome.exit_code, outcome.stderr) == (0, "")
  outcome.stdout
}

fn refused(message: Str) -> CommandResult {
  CommandResult { exit_code: 1, stderr: "rind: {message}\n" }
}

test "due lists each wheel's work, and keeps a mandatory turn after its stage" with scenarios {
  with_tool(() => {
    expect printed("add tomme.json old --on 2020-02-01") == ""
    expect printed("add tomme.json a b --on 2020-03-01") == ""
    expect printed("due --on 2020-01-31") == "Nothing to do on 2020-01-31.\n"
    expect printed("due --on 2020-03-02") == """
      To do on 2020-03-02:
      old  turn   mandatory 1 of 4, due 29 days ago
      old  brush  due 9 days ago
      old  wash   due 25 days ago
      a    turn   mandatory 1 of 4
      b    turn   mandatory 1 of 4

      """
  })
}

test "add changes nothing if a name is taken or the recipe clashes" with scenarios {
  with_tool(() => {
    expect run_command("add crowded.json a")
      == CommandResult { exit_code: 1, stderr: crowded_clash }
    expect scenarios.read_file("cave.json") is none
    _ = printed("add tomme.json a")
    before = scenarios.read_file("cave.json")
    expect run_command("add tomme.json b a") == refused("there's already a wheel named a")
    expect scenarios.read_file("cave.json") == before
  })
}

test "only add makes a cave, and every other command says that its file is missing" with scenarios {
  with_tool(() => {
    command = each(
      "due",
      "plan",
      "history t1",
      "done turn t1",
      "undo turn t1",
      "remove t1",
      "redate 2026-03-01 t1",
      "close sunday",
      "open sunday",
      "closed",
    )
    expect run_command(command)
      == CommandResult { exit_code: 2, stderr: "rind: \"cave.json\": no such file or folder\n" }
    expect scenarios.read_file("cave.json") is none
  })
}

test "a wheel that's missing isn't taken for a missing cave" with scenarios {
  with_tool(() => {
    _ = printed("add tomme.json t2")
    expect run_command(each("done turn t1", "undo turn t1", "remove t1"))
      == refused("there's no wheel named t1")
  })
}

test "a cave that's damaged is never taken for an empty one" with scenarios {
  with_tool(() => {
    expect run_command("--cave empty.json due").exit_code == 2
    expect run_command("--cave empty.json add tomme.json a").exit_code == 2
    expect scenarios.read_file("empty.json") == "\{}"
  })
}

// Runs a test with the wheels a and b, which were started on 2020-03-01. Only a has been turned.
fn with_wheels(scene: fn()) {
  with_tool(() => {
    _ = printed("add tomme.json a b --on 2020-03-01")
    _ = printed("done turn a --on 2020-03-02")
    scene()
  })
}

test "recorded work moves what's due, and undo moves it back" with scenarios {
  with_wheels(() => {
    before = printed("due --on 2020-03-05")
    expect printed("done turn a b --on 2020-03-04") == ""
    expect printed("due --on 2020-03-05") == """
      Nothing to do on 2020-03-05.

      Waiting:
      a  turn  mandatory 3 of 4, due in 1 day
      b  turn  mandatory 2 of 4, due in 1 day

      """
    expect printed("undo turn a b --on 2020-03-04") == ""
    expect printed("due --on 2020-03-05") == before
  })
}

test "work inside a gap is recorded with a warning" with scenarios {
  with_wheels(() => {
    expect printed("done turn a b --on 2020-03-03")
      == "warning: a: the turn is recorded, but it broke the 2-day gap from turn to turn\n"
    expect printed("history a") == """
      2020-03-01  age 0  started as tomme
      2020-03-02  age 1  turn
      2020-03-03  age 2  turn

      """
  })
}

test "a command that's refused for one wheel changes none" with scenarios {
  with_wheels(() => {
    before = scenarios.read_file("cave.json")
    expect run_command("done turn b a --on 2020-03-02")
      == refused("a: the turn on 2020-03-02 is already recorded")
    expect run_command("done turn a --on 2020-02-29")
      == refused("a: that's before it was started, on 2020-03-01")
    expect run_command("done turn a --on 9999-01-01") == refused("9999-01-01 hasn't come yet")
    expect run_command("undo turn a b --on 2020-03-02")
      == refused("b: no turn is recorded on 2020-03-02")
    expect run_command("remove a x") == refused("there's no wheel named x")
    expect run_command("done flip a").exit_code == 2
    expect scenarios.read_file("cave.json") == before
  })
}

test "wheels that are removed have nothing due" with scenarios {
  with_wheels(() => {
    expect printed("remove a b") == ""
    expect printed("due --on 2020-03-04") == "Nothing to do on 2020-03-04.\n"
  })
}

table Sample | arguments: Str {
  add        | "add tomme.json c --on 2020-03-01"
  done       | "done turn a b --on 2020-03-04"
  undo       | "undo turn a --on 2020-03-02"
  redate     | "redate 2020-03-02 a b"
  redate_far | "redate 2020-03-05 b"
  remove     | "remove b"
  close      | "close monday tuesday wednesday 2020-03-05"
  close_rest | "close thursday friday saturday sunday"
  open       | "open wednesday 2020-03-05"
  due        | "due --on 2020-03-04"
}

test "two commands at once act as if one ran after the other" (first: Sample, second: Sample)
    with scenarios {
  with_wheels(() => check_concurrent(first.arguments, second.arguments))
}

test "whatever fails, work is recorded for all of its wheels or for none" with scenarios {
  with_wheels(() => check_all_or_nothing(Sample.done.arguments, reads: ["history a", "history b"]))
}

test "plan lists the days ahead, with overdue turns spread out" with scenarios {
  with_wheels(() => {
    expect printed("plan --from 2020-03-13 --days 5") == """
      2020-03-13  a  turn  mandatory 2 of 4, due 9 days ago
      2020-03-13  a  wash  due 7 days ago
      2020-03-13  b  turn  mandatory 1 of 4, due 11 days ago
      2020-03-13  b  wash  due 7 days ago
      2020-03-15  a  turn  mandatory 3 of 4, due 3 days ago
      2020-03-15  b  turn  mandatory 2 of 4, due 3 days ago
      2020-03-16  a  wash
      2020-03-16  b  wash
      2020-03-17  a  turn  mandatory 4 of 4, due 5 days ago
      2020-03-17  b  turn  mandatory 3 of 4, due 5 days ago

      """
  })
}

test "plan takes the wheels and the days that are named" with scenarios {
  with_wheels(() => {
    expect printed("plan b b --from 2020-03-02 --days 2")
      == "2020-03-02  b  turn  mandatory 1 of 4\n"
    expect printed("plan a --from 2020-03-02 --days 2")
      == "Nothing to do from 2020-03-02 to 2020-03-03.\n"
    expect run_command("plan x") == refused("there's no wheel named x")
    expect run_command("plan --from 9999-12-31 --days 2")
      == CommandResult { exit_code: 2, stderr: "rind: --days runs past the year 9999\n" }
  })
}

test "plan leaves out the days before a wheel's latest work, and says so" with scenarios {
  with_wheels(() => {
    _ = printed("done turn b --on 2020-03-03")
    note = "note: b: the days before its latest work, on 2020-03-03, are left out\n"
    expect printed("plan --from 2020-03-02 --days 4") == """
      2020-03-04  a  turn  mandatory 2 of 4
      2020-03-05  b  turn  mandatory 2 of 4
      {note}
      """
    expect printed("plan b --from 2020-03-02 --days 1")
      == "Nothing to do from 2020-03-02 to 2020-03-02.\n{note}"
  })
}

test "a day's tasks are printed in the order that the gaps need" with scenarios {
  with_tool(() => {
    scenarios.write_file("fussy.json", fussy)
    _ = printed("add fussy.json b a --on 2020-03-01")
    rows = ["b  wash", "b  turn", "b  brush", "a  wash", "a  turn", "a  brush"]
    expect printed("due --on 2020-03-01").lines()[1..] == rows
    expect printed("plan --from 2020-03-01") == rows.map(row => "2020-03-01  {row}\n").join("")

    // Done in that order, they break no gap. In another, they do.
    for task in ["wash", "turn", "brush"] { expect printed("done {task} a --on 2020-03-01") == "" }
    _ = printed("done turn b --on 2020-03-01")
    expect printed("done wash b --on 2020-03-01")
      == "warning: b: the wash is recorded, but it broke the 1-day gap from turn to wash\n"
  })
}

test "due names the gap that a job waits for" with scenarios {
  with_tool(() => {
    scenarios.write_file(
      "dry.json",
      `{"name": "dry", "gaps": [{"first": "wash", "then": "turn", "days": 2}], "stages": [{"task": "turn", "from": 1, "to": 1, "every": 1, "mandatory": 1}, {"task": "wash", "from": 0, "to": 0, "every": 1, "leeway": 1}]}`,
    )
    _ = printed("add dry.json a b --on 2020-03-01")
    _ = printed("done wash b --on 2020-03-01")
    expect printed("due --on 2020-03-01") == """
      Nothing to do on 2020-03-01.

      Waiting:
      a  wash  would delay a turn by the 2-day gap from wash to turn

      """
    expect printed("due --on 2020-03-02") == """
      To do on 2020-03-02:
      a  turn  mandatory 1 of 1
      a  wash  due 1 day ago

      Waiting:
      b  turn  mandatory 1 of 1, inside the 2-day gap from wash to turn

      """
  })
}

test "dates default to today, and tomorrow's work is refused" with scenarios {
  on_date("2027-03-01", ["add tomme.json a --on 2027-02-28"], () => {
    expect printed("due") == "To do on 2027-03-01:\na  turn  mandatory 1 of 4\n"
    expect run_command("done turn a --on 2027-03-02") == refused("2027-03-02 hasn't come yet")
    expect printed("done turn a") == ""
    expect printed("plan --days 3") == "2027-03-03  a  turn  mandatory 2 of 4\n"
  })
}

// With so few wheels and days, generated commands often name the same work.
table Named | wheels: Str {
  a         | "a"
  b         | "b"
  both      | "a b"
  twice     | "a a"
}

type Age = Int where 0 <= it <= 1
type Step = done(Task, Named, Age) | undo(Task, Named, Age)
type Steps = List<Step> where it.size <= 12
data Entry { wheel: Text, task: Task, age: Age }

// Returns the entries after a step, in the order that they were made, or none if it's refused.
fn model_step(entries: [Entry], step: Step) -> List<Entry>? {
  var next = copy entries
  (task, named, age) = match step {
    :done(task, named, age) | :undo(task, named, age) => (task, named, age)
  }

  for wheel in named.wheels.words() {
    entry = Entry { wheel, task, age }
    if next.has(entry) == (step is :done(_, _, _)) { return none }
    if next.has(entry) { next.retain(each => each != entry) } else { next.push(entry) }
  }

  next
}

test "history has just the work that was recorded and not undone, with each day in order" (
  steps: Steps,
) with scenarios {
  with_tool(() => {
    _ = printed("add tomme.json a b --on 2020-03-01")
    var entries = List<Entry>()
    for step in steps {
      outcome = run_command(match step {
        :done(task, named, age) => "done {task.name} {named.wheels} --on 2020-03-0{age + 1}"
        :undo(task, named, age) => "undo {task.name} {named.wheels} --on 2020-03-0{age + 1}"
      })

      next = model_step(entries, step)
      expect outcome.exit_code == if next is none { 1 } else { 0 }
      if next is some(changed) { entries = changed }
    }

    for wheel in ["a", "b"] {
      rows = entries
        .filter(entry => entry.wheel == wheel)
        .sorted_by(entry => entry.age)
        .map(entry => "2020-03-0{entry.age + 1}  age {entry.age}  {entry.task.name}\n")
      expect printed("history {wheel}") == "2020-03-01  age 0  started as tomme\n" + rows.join("")
    }
  })
}

// What's planned for the wheel a, if it's started on 2026-03-01 and brushed weekly at ages 21
// to 89.
const weekly_brushings = [
  "03-22", "03-29", "04-05", "04-12", "04-19", "04-26", "05-03", "05-10", "05-17", "05-24",
]
  .map(day => "2026-{day}  a  brush\n")
  .join("")

// This was saved before an empty stage was a clash.
const old_cave = `{"wheels":{"a":{"start":"2026-03-01","recipe":{"name":"sale","stages":[{"task":"brush","from":21,"to":89,"every":7,"leeway":0,"mandatory":0},{"task":"brush","from":90,"to":90,"every":7,"leeway":0,"mandatory":0}],"gaps":[]},"history":[]}}}`

test "a saved wheel with an empty stage still opens, and gets the same work" with scenarios {
  with_tool(() => {
    scenarios.write_file("cave.json", old_cave)
    expect printed("plan --from 2026-03-01 --days 120") == weekly_brushings
    expect printed("done brush a --on 2026-03-22") == ""
    expect printed("history a") == """
      2026-03-01  age 0   started as sale
      2026-03-22  age 21  brush

      """
  })
}

const sale = `{"name": "sale", "stages": [{"task": "brush", "from": 21, "to": 89, "every": 7}, {"task": "brush", "from": 90, "to": 90, "every": 7}]}`

test "check and add refuse a recipe with an empty stage" with scenarios {
  with_tool(() => {
    scenarios.write_file("sale.json", sale)
    clash = refused(
      "clash: brush at ages 90 to 90 has no work in it, since its first brush would be due at age 91"
    )
    expect run_command("check sale.json") == clash
    expect run_command("add sale.json b") == clash
    expect scenarios.read_file("cave.json") is none
    scenarios.write_file("cave.json", old_cave)
    expect run_command("add sale.json b") == clash
    expect scenarios.read_file("cave.json") == old_cave
  })
}

test "a stage that only late work leaves with nothing to do is no clash" with scenarios {
  with_tool(() => {
    scenarios.write_file("sale.json", sale.replace(`90, "every": 7`, `90, "every": 6`))
    expect printed("check sale.json") == "No clash.\n"
    expect printed("add sale.json a --on 2026-03-01") == ""
    expect printed("plan --from 2026-03-01 --days 120")
      == weekly_brushings + "2026-05-30  a  brush\n"
    expect printed("done brush a --on 2026-05-25") == ""
    expect printed("due --on 2026-05-30") == "Nothing to do on 2026-05-30.\n"
  })
}

test "closed lists the closed dates, and a date outranks its weekday" with scenarios {
  on_date("2026-03-01", ["add tomme.json t1"], () => {
    _ = printed("open 2026-12-20")
    _ = printed("close sunday 2026-12-24..2026-12-27")
    _ = printed("open 2026-12-26")
    christmas = "2026-12-24  thursday\n2026-12-25  friday\n2026-12-27  sunday\n"
    expect printed("closed --from 2026-12-19 --days 16") == christmas + "2027-01-03  sunday\n"
    expect printed("open sunday") == ""
    expect printed("closed --from 2026-12-19 --days 16") == christmas
    expect printed("closed --from 2026-12-19 --days 5")
      == "No closed days from 2026-12-19 to 2026-12-23.\n"
    expect run_command("closed --from 9999-12-31 --days 2")
      == CommandResult { exit_code: 2, stderr: "rind: --days runs past the year 9999\n" }
  })
}

test "a bad day, or a week with no open day, changes nothing" with scenarios {
  on_date("2026-03-01", ["add tomme.json t1"], () => {
    _ = printed("close sunday")
    before = scenarios.read_file("cave.json")
    expect run_command("close monday tuesday wednesday thursday friday saturday")
      == refused("the cave has to be open on at least one day of the week")
    for command in [
      "close monday someday",
      "close 2026-03-10..2026-03-09",
      "open 2026-02-30",
      "close 2026-01-01..2027-01-02",
      "close",
      "open",
    ] {
      expect run_command(command).exit_code == 2
    }

    _ = printed("close sunday sunday")
    expect scenarios.read_file("cave.json") == before
    expect printed("closed") == "2026-03-01  sunday\n2026-03-08  sunday\n"
    _ = printed("close 2026-01-01..2027-01-01")
    expect printed("closed --from 2025-12-31 --days 368").lines().size == 366
  })
}

test "whatever fails, all of the days are closed or none" with scenarios {
  with_wheels(() => check_all_or_nothing(Sample.close.arguments, reads: [
    "closed --from 2020-03-01",
    "history a",
  ]))
}

const plan_without_sundays = """
  2026-03-02  t1  turn  mandatory 1 of 4
  2026-03-04  t1  turn  mandatory 2 of 4
  2026-03-06  t1  turn  mandatory 3 of 4
  2026-03-06  t1  wash
  2026-03-09  t1  turn  mandatory 4 of 4, due 1 day ago
  2026-03-09  t1  wash
  2026-03-11  t1  turn
  2026-03-12  t1  wash
  2026-03-16  t1  wash  due 1 day ago

  """

test "on a closed day, work waits but can still be recorded" with scenarios {
  on_date("2026-03-01", ["add tomme.json t1"], () => {
    _ = printed("close sunday")
    scenarios.move_clock(24h * 8)
    for (task, day) in [("turn", 2), ("turn", 4), ("turn", 6), ("wash", 6)] {
      expect printed("done {task} t1 --on 2026-03-0{day}") == ""
    }

    heading = "The cave is closed on 2026-03-08.\n"
    waiting = "{heading}\nWaiting:\nt1  turn  mandatory 4 of 4\n"
    expect printed("due --on 2026-03-08") == waiting
    expect printed("done turn t1 --on 2026-03-08") == ""
    expect printed("due --on 2026-03-08") == heading
    expect printed("plan --days 2") == "2026-03-09  t1  wash\n2026-03-10  t1  turn\n"
    expect printed("undo turn t1 --on 2026-03-08") == ""
    expect printed("due --on 2026-03-08") == waiting
  })
}

test "catching up after a long closure keeps the gaps and the mandatory turns" with scenarios {
  on_date("2026-03-01", ["add tomme.json t1"], () => {
    expect printed("close 2026-03-03..2026-03-12")
      == warning("t1", "2 of 4", "2026-03-04", "2026-03-13")
    expect printed("plan --days 17") == """
      2026-03-02  t1  turn  mandatory 1 of 4
      2026-03-13  t1  turn  mandatory 2 of 4, due 9 days ago
      2026-03-13  t1  wash  due 7 days ago
      2026-03-15  t1  turn  mandatory 3 of 4, due 3 days ago
      2026-03-16  t1  wash
      2026-03-17  t1  turn  mandatory 4 of 4, due 5 days ago

      """

    // A turn that's owed is listed even before it's due.
    scenarios.move_clock(24h)
    _ = printed("done turn t1")
    expect printed("due --on 2026-03-03")
      == "The cave is closed on 2026-03-03.\n\nWaiting:\nt1  turn  mandatory 2 of 4, due in 1 day\n"
  })
}

test "a job whose last day is closed lasts through the next open day, and no longer"
    with scenarios {
  recipe = `{"name": "last", "stages": [{"task": "brush", "from": 7, "to": 7, "every": 1}]}`
  on_date("2026-03-01", ["add recipe.json w"], recipe: recipe, () => {
    expect printed("close sunday") == ""
    expect printed("due --on 2026-03-09") == "To do on 2026-03-09:\nw  brush  due 1 day ago\n"
    expect printed("due --on 2026-03-10") == "Nothing to do on 2026-03-10.\n"
    expect printed("close 2026-03-09") == ""
    expect printed("due --on 2026-03-10") == "To do on 2026-03-10:\nw  brush  due 2 days ago\n"
  })
}

test "a short stage that a closed day leaves with nothing to do gets no warning" with scenarios {
  recipe = sale.replace(`90, "every": 7`, `90, "every": 6`)
  on_date("2026-03-01", ["add recipe.json a"], recipe: recipe, () => {
    expect printed("plan --from 2026-03-01 --days 120")
      == weekly_brushings + "2026-05-30  a  brush\n"
    expect printed("close 2026-05-24") == ""
    expect printed("plan --from 2026-03-01 --days 120")
      == weekly_brushings.replace("05-24  a  brush", "05-25  a  brush  due 1 day ago")
  })
}

test "a wash gives way only if it would put a turn off further than the closed day does"
    with scenarios {
  recipe = `{"name": "dry", "gaps": [{"first": "wash", "then": "turn", "days": 2}], "stages": [{"task": "turn", "from": 7, "to": 7, "every": 1, "mandatory": 1}, {"task": "wash", "from": 6, "to": 6, "every": 1, "leeway": 1}]}`
  on_date("2026-03-01", ["add recipe.json w"], recipe: recipe, () => {
    scenarios.write_file("slow.json", recipe.replace(`"days": 2`, `"days": 3`))
    _ = printed("add slow.json s")
    expect printed("plan w")
      == "2026-03-08  w  turn  mandatory 1 of 1\n2026-03-08  w  wash  due 1 day ago\n"
    _ = printed("close sunday")
    expect printed("plan w")
      == "2026-03-07  w  wash\n2026-03-09  w  turn  mandatory 1 of 1, due 1 day ago\n"
    expect printed("plan s")
      == "2026-03-09  s  turn  mandatory 1 of 1, due 1 day ago\n2026-03-09  s  wash  due 2 days ago\n"
  })
}

// This was saved before there was a calendar.
const cave_without_calendar = `{"wheels":{"t1":{"start":"2026-03-01","recipe":{"name":"tomme","stages":[{"task":"turn","from":1,"to":10,"every":2,"leeway":0,"mandatory":4},{"task":"turn","from":11,"to":90,"every":7,"leeway":0,"mandatory":0},{"task":"wash","from":5,"to":30,"every":3,"leeway":1,"mandatory":0},{"task":"brush","from":21,"to":90,"every":7,"leeway":2,"mandatory":0}],"gaps":[{"first":"turn","then":"turn","days":2},{"first":"wash","then":"wash","days":2},{"first":"wash","then":"brush","days":2}]},"history":[]}}}`

test "an old cave is open every day, and has its first plan again once it's reopened"
    with scenarios {
  on_date("2026-03-01", ["add tomme.json t1"], () => {
    scenarios.write_file("cave.json", cave_without_calendar)
    first_plan = """
      2026-03-02  t1  turn  mandatory 1 of 4
      2026-03-04  t1  turn  mandatory 2 of 4
      2026-03-06  t1  turn  mandatory 3 of 4
      2026-03-06  t1  wash
      2026-03-08  t1  turn  mandatory 4 of 4
      2026-03-09  t1  wash
      2026-03-10  t1  turn
      2026-03-12  t1  wash
      2026-03-15  t1  wash

      """
    expect printed("plan --days 16") == first_plan
    expect printed("closed") == "No closed days from 2026-03-01 to 2026-03-14.\n"
    _ = printed("close sunday")
    expect printed("plan --days 16") == plan_without_sundays
    expect printed("open sunday") == ""
    expect printed("plan --days 16") == first_plan
  })
}

fn warning(wheel: Str, turn: Str, due: Str, planned: Str) -> Text {
  "warning: {wheel}: mandatory turn {turn} is due on {due}, when the cave is closed, and is planned for {planned}\n"
}

test "close and open warn of every wheel's turn, and add of just the new ones'" with scenarios {
  on_date("2026-03-01", ["add tomme.json t1"], () => {
    t1 = warning("t1", "4 of 4", "2026-03-08", "2026-03-09")
    t3 = warning("t3", "3 of 4", "2026-03-08", "2026-03-09")
    expect printed("close sunday") == t1
    expect printed("plan --days 16") == plan_without_sundays
    expect printed("add tomme.json t2 --on 2026-03-02") == ""
    expect printed("add tomme.json t3 --on 2026-03-03") == t3
    others = t1.replace("t1", "b") + t1.replace("t1", "a")
    expect printed("add tomme.json b a") == others
    expect printed("open monday") == t1 + t3 + others
    expect printed("open 2026-03-08") == ""
  })
}

test "a turn that's due today gets a warning, but not one that was due yesterday" with scenarios {
  on_date("2026-03-01", ["add tomme.json t1"], () => {
    expect printed("close 2026-02-28..2026-03-01") == ""
    expect printed("add tomme.json a --on 2026-02-28")
      == warning("a", "1 of 4", "2026-03-01", "2026-03-02")
    expect printed("add tomme.json b --on 2026-02-27") == ""
  })
}

test "a turn gets its warning however far off it is, if the plan has a day for it" with scenarios {
  recipe = `{"name": "slow", "stages": [{"task": "turn", "from": 7000, "to": 7000, "every": 1, "mandatory": 1}]}`
  on_date("2026-03-01", ["add recipe.json w"], recipe: recipe, () => {
    expect printed("close sunday 9999-12-31") == warning("w", "1 of 1", "2045-04-30", "2045-05-01")
    expect printed("add tomme.json last --on 9999-12-30") == ""
  })
}

test "with closed days, a change that can't give its warnings for want of a time zone isn't saved"
    with scenarios {
  with_tool(settings: ["TZ=Nowhere/Land"], () => {
    expect printed("add tomme.json a --on 2026-03-01") == ""
    before = scenarios.read_file("cave.json")
    expect run_command("close sunday").exit_code == 2
    expect scenarios.read_file("cave.json") == before

    expect printed("redate 2026-03-02 a") == ""
    closed = old_cave[..old_cave.size - 1] + `,"calendar":{"closed_weekdays":["sunday"]}}`
    scenarios.write_file("cave.json", closed)
    expect printed("closed --from 2026-03-01 --days 1") == "2026-03-01  sunday\n"
    expect run_command("redate 2026-03-02 a").exit_code == 2
    expect scenarios.read_file("cave.json") == closed
  })
}

test "redate counts ages from the new start, and leaves work on its dates" with scenarios {
  on_date(
    "2026-03-06",
    ["add tomme.json t1 --on 2026-03-04", "done turn t1 --on 2026-03-05"],
    () => {
      for _ in 0..2 {
        expect printed("redate 2026-03-01 t1") == ""
        expect printed("history t1") == """
          2026-03-01  age 0  started as tomme
          2026-03-05  age 4  turn

          """
        expect printed("plan --days 7") == """
          2026-03-06  t1  wash
          2026-03-07  t1  turn  mandatory 2 of 4
          2026-03-09  t1  turn  mandatory 3 of 4
          2026-03-09  t1  wash
          2026-03-11  t1  turn  mandatory 4 of 4
          2026-03-12  t1  wash

          """
      }
    },
  )
}

test "redate changes just the named wheel, which keeps its place" with scenarios {
  on_date(
    "2026-03-06",
    ["add tomme.json t1 t2 --on 2026-03-01", "done turn t1 t2 --on 2026-03-04"],
    () => {
      t1 = "To do on 2026-03-06:\nt1  turn  mandatory 2 of 4\n"
      t2 = "t2  turn  mandatory 2 of 4\nt2  wash\n"
      expect printed("redate 2026-03-02 t1") == ""
      expect printed("due") == t1 + t2
      expect printed("redate 2026-03-01 t1") == ""
      expect printed("due") == t1 + "t1  wash\n" + t2
    },
  )
}

test "an earlier start can make a turn count as a mandatory one" with scenarios {
  on_date(
    "2026-03-06",
    ["add tomme.json t1 --on 2026-03-04", "done turn t1 --on 2026-03-04"],
    () => {
      expect printed("due") == "To do on 2026-03-06:\nt1  turn  mandatory 1 of 4\n"
      expect printed("redate 2026-03-03 t1") == ""
      expect printed("due") == "To do on 2026-03-06:\nt1  turn  mandatory 2 of 4\n"
    },
  )
}

test "a start can be moved into the future" with scenarios {
  on_date("2026-03-06", ["add tomme.json t1"], () => {
    expect printed("redate 2026-03-16 t1") == ""
    expect printed("plan") == """
      2026-03-17  t1  turn  mandatory 1 of 4
      2026-03-19  t1  turn  mandatory 2 of 4

      """
  })
}

test "redate warns of the named wheels, once each and in the cave's order" with scenarios {
  on_date("2026-03-06", ["add tomme.json t3 t1 t2 --on 2026-03-09", "close sunday"], () => {
    t3 = warning("t3", "1 of 4", "2026-03-08", "2026-03-09")
    t2 = warning("t2", "1 of 4", "2026-03-08", "2026-03-09")
    expect printed("redate 2026-03-07 t2 t3 t2") == t3 + t2
    expect printed("redate 2026-03-06 t3") == ""
    expect printed("redate 2026-03-07 t2") == t2
  })
}

test "an unknown wheel or a bad argument changes no wheel's start" with scenarios {
  on_date("2026-03-06", ["add tomme.json t1 --on 2026-03-04"], () => {
    expect run_command("redate 2026-03-01 t1 t9") == refused("there's no wheel named t9")
    expect run_command("redate 2026-02-30 t1").exit_code == 2
    expect run_command("redate 2026-03-01").exit_code == 2
    expect printed("history t1") == "2026-03-04  age 0  started as tomme\n"
  })
}

test "a start after recorded work is refused, until that work is taken back" with scenarios {
  with_wheels(() => {
    _ = printed("done wash a --on 2020-03-01")
    before = scenarios.read_file("cave.json")
    expect run_command("redate 2020-03-03 b a")
      == refused("a: it can't start after its wash on 2020-03-01")
    expect scenarios.read_file("cave.json") == before
    _ = printed("undo wash a --on 2020-03-01")
    expect printed("redate 2020-03-02 b a") == ""
    expect printed("history a") == "2020-03-02  age 0  started as tomme\n2020-03-02  age 0  turn\n"
  })
}

test "a corrected cave is saved just like one that had the right start all along" with scenarios {
  with_tool(() => {
    for (cave, start) in [
      ("cave.json", each("2020-02-20", "2020-03-04")),
      ("right.json", "2020-03-01"),
    ] {
      for command in [
        "add tomme.json b --on {start}",
        "add tomme.json a --on 2020-03-02",
        "done turn a b --on 2020-03-04",
        "close sunday 2020-03-10",
      ] {
        _ = printed("--cave {cave} {command}")
      }
    }

    _ = printed("redate 2020-03-01 b")
    expect scenarios.read_file("cave.json") == scenarios.read_file("right.json")
  })
}

test "a saved wheel with an empty stage can be corrected" with scenarios {
  with_tool(() => {
    scenarios.write_file("cave.json", old_cave.replace("2026-03-01", "2026-03-04"))
    expect printed("redate 2026-03-01 a") == ""
    expect printed("plan --from 2026-03-01 --days 120") == weekly_brushings
  })
}

test "whatever fails, all of the starts are corrected or none" with scenarios {
  with_wheels(() => check_all_or_nothing(Sample.redate.arguments, reads: [
    "history a", "history b",
  ]))
}

test "work isn't lost to a later start that's given at the same time" with scenarios {
  with_wheels(() => check_concurrent(Sample.redate_far.arguments, Sample.done.arguments))
}

test "next week's plan supposes that this week's is followed" with scenarios {
  on_date("2026-03-01", ["add tomme.json t1"], () => {
    expect printed("plan --from 2026-03-07 --days 7") == """
      2026-03-08  t1  turn  mandatory 4 of 4
      2026-03-09  t1  wash
      2026-03-10  t1  turn
      2026-03-12  t1  wash

      """
    expect printed("plan --from 2026-03-07 --days 1")
      == "Nothing to do from 2026-03-07 to 2026-03-07.\n"

    // A day's list still supposes that nothing is done until then.
    expect printed("due --on 2026-03-07") == """
      To do on 2026-03-07:
      t1  turn  mandatory 1 of 4, due 5 days ago
      t1  wash  due 1 day ago

      """
  })
}

test "a later plan counts from catching up today, and an earlier one from its own first day"
    with scenarios {
  on_date("2026-03-05", ["add tomme.json t1 --on 2026-03-01"], () => {
    _ = printed("done turn t1 --on 2026-03-02")
    expect printed("plan --from 2026-03-07 --days 3") == """
      2026-03-07  t1  turn  mandatory 3 of 4
      2026-03-09  t1  turn  mandatory 4 of 4
      2026-03-09  t1  wash

      """
    expect printed("plan --from 2026-03-04 --days 1") == "2026-03-04  t1  turn  mandatory 2 of 4\n"
  })
}

type DaysAhead = Int where 0 <= it <= 20
type PastWork = List<(Task, Length)> where it.size <= 4

test "plans from today or later agree on every day that they share" (
  work: PastWork,
  closed: calendars.Weekday?,
  ahead: DaysAhead,
  length: Length,
) with scenarios {
  on_date("2026-03-10", ["add tomme.json t1 --on 2026-03-01"], () => {
    if closed is some(weekday) { _ = printed("close {weekday.name}") }
    for (task, age) in Set.of(work) { _ = printed("done {task.name} t1 --on {march(1 + age)}") }

    from = march(10 + ahead)
    to = from.plus_days(length) else panic("it's within the calendar")
    shared = rows_of(printed("plan --days 31")).filter(row => "{from}" <= row[0] <= "{to}")
    expect rows_of(printed("plan --from {from} --days {length + 1}")) == shared
  })
}

// Returns the words of each job in a printed plan, without the padding between columns.
fn rows_of(plan: Str) -> List<List<Text>> {
  plan.lines()
    .filter(line => line.starts_with("2026"))
    .map(line => line.words().map(word => copy word))
}

// Its mandatory turn is counted from an optional one that's due at age 7, and only just fits.
const tight = """
  \{"name": "tight",
  "stages": [
    \{"task": "turn", "from": 0, "to": 8, "every": 7, "leeway": 1},
    \{"task": "turn", "from": 9, "to": 14, "every": 7, "mandatory": 1},
    \{"task": "wash", "from": 3, "to": 30, "every": 7}],
  "gaps": [\{"first": "wash", "then": "turn", "days": 2}]}
  """

const turned_at_start = ["add recipe.json w --on 2026-03-01", "done turn w --on 2026-03-01"]

test "an overdue wash waits for the optional turn that a mandatory one is counted from"
    with scenarios {
  on_date("2026-04-01", turned_at_start, recipe: tight, () => {
    expect printed("plan --from 2026-03-07 --days 14") == """
      2026-03-08  w  turn
      2026-03-08  w  wash  due 4 days ago
      2026-03-15  w  turn  mandatory 1 of 1
      2026-03-15  w  wash

      """
    expect printed("due --on 2026-03-07") == """
      Nothing to do on 2026-03-07.

      Waiting:
      w  wash  due 3 days ago, would delay a turn by the 2-day gap from wash to turn

      """
  })
}

test "an overdue wash goes first if the mandatory turn fits either way" with scenarios {
  recipe = tight.replace(`"to": 14`, `"to": 15`)
  on_date("2026-04-01", turned_at_start, recipe: recipe, () => {
    expect printed("plan --from 2026-03-07 --days 14") == """
      2026-03-07  w  wash  due 3 days ago
      2026-03-09  w  turn  due 1 day ago
      2026-03-14  w  wash
      2026-03-16  w  turn  mandatory 1 of 1

      """
  })
}

test "an overdue wash waits for the sake of a stage's second mandatory turn" with scenarios {
  recipe = tight.replace(`14, "every": 7, "mandatory": 1`, `21, "every": 7, "mandatory": 2`)
  on_date("2026-04-01", turned_at_start, recipe: recipe, () => {
    expect printed("plan --from 2026-03-07 --days 20") == """
      2026-03-08  w  turn
      2026-03-08  w  wash  due 4 days ago
      2026-03-15  w  turn  mandatory 1 of 2
      2026-03-15  w  wash
      2026-03-22  w  turn  mandatory 2 of 2
      2026-03-22  w  wash

      """
  })
}

test "being behind with turns doesn't lose a wash to a brushing that can wait" with scenarios {
  recipe = """
    \{"name": "c",
    "stages": [
      \{"task": "turn", "from": 1, "to": 10, "every": 2, "mandatory": 4},
      \{"task": "wash", "from": 14, "to": 14, "every": 7},
      \{"task": "brush", "from": 14, "to": 60, "every": 7, "leeway": 3}],
    "gaps": [
      \{"first": "wash", "then": "brush", "days": 2},
      \{"first": "brush", "then": "wash", "days": 1}]}
    """
  setup = [
    "add recipe.json w --on 2026-03-01",
    "done turn w --on 2026-03-02",
    "done turn w --on 2026-03-04",
  ]
  on_date("2026-04-01", setup, recipe: recipe, () => {
    expect printed("plan --from 2026-03-15 --days 7") == """
      2026-03-15  w  turn   mandatory 3 of 4, due 9 days ago
      2026-03-15  w  wash
      2026-03-16  w  turn   mandatory 4 of 4, due 4 days ago
      2026-03-17  w  brush  due 2 days ago

      """
  })
}

test "a brushing that a closed day makes late doesn't lose a wash to a turn that can wait"
    with scenarios {
  recipe = """
    \{"name": "d",
    "stages": [
      \{"task": "turn", "from": 7, "to": 60, "every": 7, "leeway": 2},
      \{"task": "wash", "from": 7, "to": 7, "every": 7},
      \{"task": "brush", "from": 6, "to": 20, "every": 7}],
    "gaps": [
      \{"first": "wash", "then": "turn", "days": 2},
      \{"first": "turn", "then": "wash", "days": 1}]}
    """
  on_date("2026-04-01", ["add recipe.json w --on 2026-03-02"], recipe: recipe, () => {
    expect printed("close sunday") == ""
    expect printed("plan --from 2026-03-02 --days 12") == """
      2026-03-09  w  brush  due 1 day ago
      2026-03-09  w  wash
      2026-03-11  w  turn   due 2 days ago

      """
  })
}

// While its five turns are caught up on, a day apart, there's no room for a wash.
const backlog = """
  \{"name": "backlog",
  "stages": [
    \{"task": "turn", "from": 1, "to": 10, "every": 2, "mandatory": 5},
    \{"task": "wash", "from": 5, "to": 14, "every": 4},
    \{"task": "brush", "from": 11, "to": 13, "every": 7}],
  "gaps": [
    \{"first": "wash", "then": "turn", "days": 2},
    \{"first": "brush", "then": "wash", "days": 2}]}
  """

const backlog_plan = """
  2026-03-12  w  turn   mandatory 1 of 5, due 10 days ago
  2026-03-12  w  brush
  2026-03-13  w  turn   mandatory 2 of 5, due 1 day ago
  2026-03-14  w  turn   mandatory 3 of 5, due 2 days ago
  2026-03-15  w  turn   mandatory 4 of 5, due 3 days ago
  2026-03-16  w  turn   mandatory 5 of 5, due 4 days ago

  """

test "a brushing doesn't wait for a wash that the owed turns shut out" with scenarios {
  on_date("2026-04-01", ["add recipe.json w --on 2026-03-01"], recipe: backlog, () => {
    expect printed("plan --from 2026-03-12 --days 30") == backlog_plan
    expect printed("due --on 2026-03-12") == """
      To do on 2026-03-12:
      w  turn   mandatory 1 of 5, due 10 days ago
      w  brush

      Waiting:
      w  wash  due 6 days ago, inside the 2-day gap from brush to wash

      """
  })
}

test "a brushing doesn't wait for a wash that the owed turns hold back for longer" with scenarios {
  recipe = backlog.replace(`"to": 14`, `"to": 15`)
  on_date("2026-04-01", ["add recipe.json w --on 2026-03-01"], recipe: recipe, () => {
    expect printed("plan --from 2026-03-12 --days 30")
      == backlog_plan + "2026-03-16  w  wash   due 10 days ago\n"
  })
}

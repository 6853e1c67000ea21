// done, undo, history and remove.
import server/scenarios { run_command }
import ../main { on_date, printed, refused, with_tool, with_wheels }
import ../recipes { Task }

test "recorded work moves what's due, and undo moves it back" with scenarios {
  with_wheels(() => {
    before = printed("due --on 2020-03-05")
    expect printed("done turn a b --on 2020-03-04") == ""
    expect printed("due --on 2020-03-05") == """
      Nothing to do on 2020-03-05.

      Waiting:
      a  turn  mandatory 3 of 4, due in 1 day
      b  turn  mandatory 2 of 4, due in 1 day

      """
    expect printed("undo turn a b --on 2020-03-04") == ""
    expect printed("due --on 2020-03-05") == before
  })
}

test "work inside a gap is recorded with a warning" with scenarios {
  with_wheels(() => {
    expect printed("done turn a b --on 2020-03-03")
      == "warning: a: the turn is recorded, but it broke the 2-day gap from turn to turn\n"
    expect printed("history a") == """
      2020-03-01  age 0  started as tomme
      2020-03-02  age 1  turn
      2020-03-03  age 2  turn

      """
  })
}

test "a command that's refused for one wheel changes none" with scenarios {
  with_wheels(() => {
    before = scenarios.read_file("cave.json")
    expect run_command("done turn b a --on 2020-03-02")
      == refused("a: the turn on 2020-03-02 is already recorded")
    expect run_command("done turn a --on 2020-02-29")
      == refused("a: that's before it was started, on 2020-03-01")
    expect run_command("done turn a --on 9999-01-01") == refused("9999-01-01 hasn't come yet")
    expect run_command("undo turn a b --on 2020-03-02")
      == refused("b: no turn is recorded on 2020-03-02")
    expect run_command("remove a x") == refused("there's no wheel named x")
    expect run_command("done flip a").exit_code == 2
    expect scenarios.read_file("cave.json") == before
  })
}

test "a wheel that's missing isn't taken for a missing cave" with scenarios {
  with_tool(() => {
    _ = printed("add tomme.json t2")
    expect run_command(each("done turn t1", "undo turn t1", "remove t1"))
      == refused("there's no wheel named t1")
  })
}

test "wheels that are removed have nothing due" with scenarios {
  with_wheels(() => {
    expect printed("remove a b") == ""
    expect printed("due --on 2020-03-04") == "Nothing to do on 2020-03-04.\n"
  })
}

// With so few wheels and days, generated commands often name the same work.
table Named | wheels: Str {
  a         | "a"
  b         | "b"
  both      | "a b"
  twice     | "a a"
}

type Age = Int where 0 <= it <= 1
type Step = done(Task, Named, Age) | undo(Task, Named, Age)
type Steps = List<Step> where it.size <= 12
data Entry { wheel: Text, task: Task, age: Age }

// Returns the entries after a step, in the order that they were made, or none if it's refused.
fn model_step(entries: [Entry], step: Step) -> List<Entry>? {
  var next = copy entries
  (task, named, age) = match step {
    :done(task, named, age) | :undo(task, named, age) => (task, named, age)
  }

  for wheel in named.wheels.words() {
    entry = Entry { wheel, task, age }
    if next.has(entry) == (step is :done(_, _, _)) { return none }
    if next.has(entry) { next.retain(each => each != entry) } else { next.push(entry) }
  }

  next
}

test "history has just the work that was recorded and not undone, with each day in order" (
  steps: Steps,
) with scenarios {
  with_tool(() => {
    _ = printed("add tomme.json a b --on 2020-03-01")
    var entries = List<Entry>()
    for step in steps {
      outcome = run_command(match step {
        :done(task, named, age) => "done {task.name} {named.wheels} --on 2020-03-0{age + 1}"
        :undo(task, named, age) => "undo {task.name} {named.wheels} --on 2020-03-0{age + 1}"
      })

      next = model_step(entries, step)
      expect outcome.exit_code == if next is none { 1 } else { 0 }
      if next is some(changed) { entries = changed }
    }

    for wheel in ["a", "b"] {
      rows = entries
        .filter(entry => entry.wheel == wheel)
        .sorted_by(entry => entry.age)
        .map(entry => "2020-03-0{entry.age + 1}  age {entry.age}  {entry.task.name}\n")
      expect printed("history {wheel}") == "2020-03-01  age 0  started as tomme\n" + rows.join("")
    }
  })
}

test "a wheel that's removed and added again has no history, and is listed last" with scenarios {
  setup = [
    "add tomme.json t1 t2 t3 --on 2026-03-01",
    "done turn t1 --on 2026-03-02",
    "remove t1",
    "add tomme.json t1 --on 2026-03-01",
  ]

  on_date("2027-01-07", setup, () => {
    expect printed("history t1") == "2026-03-01  age 0  started as tomme\n"
    expect printed("plan --from 2026-03-02 --days 1") == """
      2026-03-02  t2  turn  mandatory 1 of 4
      2026-03-02  t3  turn  mandatory 1 of 4
      2026-03-02  t1  turn  mandatory 1 of 4

      """

    // Wheels that are named come in the order of their names on the command line.
    expect printed("plan t1 t3 --from 2026-03-02 --days 1") == """
      2026-03-02  t1  turn  mandatory 1 of 4
      2026-03-02  t3  turn  mandatory 1 of 4

      """
  })
}

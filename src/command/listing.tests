// What due and plan print.
import server/scenarios { CommandResult, run_command }
import ../calendars { Weekday }
import ../main { on_date, printed, refused, tight_turns, with_tool, with_wheels }
import ../recipes { Task }
import ../samples { Length, march }

test "due lists each wheel's work, and keeps a mandatory turn after its stage" with scenarios {
  with_tool(() => {
    expect printed("add tomme.json old --on 2020-02-01") == ""
    expect printed("add tomme.json a b --on 2020-03-01") == ""
    expect printed("due --on 2020-01-31") == "Nothing to do on 2020-01-31.\n"
    expect printed("due --on 2020-03-02") == """
      To do on 2020-03-02:
      old  turn   mandatory 1 of 4, due 29 days ago
      old  brush  due 9 days ago
      old  wash   due 25 days ago
      a    turn   mandatory 1 of 4
      b    turn   mandatory 1 of 4

      """
  })
}

test "due names the gap that a job waits for" with scenarios {
  with_tool(() => {
    scenarios.write_file(
      "dry.json",
      `{"name": "dry", "gaps": [{"first": "wash", "then": "turn", "days": 2}], "stages": [{"task": "turn", "from": 1, "to": 1, "every": 1, "mandatory": 1}, {"task": "wash", "from": 0, "to": 0, "every": 1, "leeway": 1}]}`,
    )
    _ = printed("add dry.json a b --on 2020-03-01")
    _ = printed("done wash b --on 2020-03-01")
    expect printed("due --on 2020-03-01") == """
      Nothing to do on 2020-03-01.

      Waiting:
      a  wash  would delay a turn by the 2-day gap from wash to turn

      """
    expect printed("due --on 2020-03-02") == """
      To do on 2020-03-02:
      a  turn  mandatory 1 of 1
      a  wash  due 1 day ago

      Waiting:
      b  turn  mandatory 1 of 1, inside the 2-day gap from wash to turn

      """
  })
}

// Its gaps allow just one order for a day's work, which is neither alphabetical nor that of Task.
const fussy = """
  \{"name": "fussy",
  "stages": [
    \{"task": "turn", "from": 0, "to": 0, "every": 1},
    \{"task": "brush", "from": 0, "to": 0, "every": 1},
    \{"task": "wash", "from": 0, "to": 0, "every": 1}],
  "gaps": [
    \{"first": "turn", "then": "wash", "days": 1},
    \{"first": "brush", "then": "turn", "days": 1}]}
  """

test "a day's tasks are printed in the order that the gaps need" with scenarios {
  with_tool(() => {
    scenarios.write_file("fussy.json", fussy)
    _ = printed("add fussy.json b a --on 2020-03-01")
    rows = ["b  wash", "b  turn", "b  brush", "a  wash", "a  turn", "a  brush"]
    expect printed("due --on 2020-03-01").lines()[1..] == rows
    expect printed("plan --from 2020-03-01") == rows.map(row => "2020-03-01  {row}\n").join("")

    // Done in that order, they break no gap. In another, they do.
    for task in ["wash", "turn", "brush"] { expect printed("done {task} a --on 2020-03-01") == "" }
    _ = printed("done turn b --on 2020-03-01")
    expect printed("done wash b --on 2020-03-01")
      == "warning: b: the wash is recorded, but it broke the 1-day gap from turn to wash\n"
  })
}

test "plan lists the days ahead, with overdue turns spread out" with scenarios {
  with_wheels(() => {
    expect printed("plan --from 2020-03-13 --days 5") == """
      2020-03-13  a  turn  mandatory 2 of 4, due 9 days ago
      2020-03-13  a  wash  due 7 days ago
      2020-03-13  b  turn  mandatory 1 of 4, due 11 days ago
      2020-03-13  b  wash  due 7 days ago
      2020-03-15  a  turn  mandatory 3 of 4, due 3 days ago
      2020-03-15  b  turn  mandatory 2 of 4, due 3 days ago
      2020-03-16  a  wash
      2020-03-16  b  wash
      2020-03-17  a  turn  mandatory 4 of 4, due 5 days ago
      2020-03-17  b  turn  mandatory 3 of 4, due 5 days ago

      """
  })
}

test "plan takes the wheels and the days that are named" with scenarios {
  with_wheels(() => {
    expect printed("plan b b --from 2020-03-02 --days 2")
      == "2020-03-02  b  turn  mandatory 1 of 4\n"
    expect printed("plan a --from 2020-03-02 --days 2")
      == "Nothing to do from 2020-03-02 to 2020-03-03.\n"
    expect run_command("plan x") == refused("there's no wheel named x")
    expect run_command("plan --from 9999-12-31 --days 2")
      == CommandResult { exit_code: 2, stderr: "rind: --days runs past the year 9999\n" }
  })
}

test "plan leaves out the days before a wheel's latest work, and says so" with scenarios {
  with_wheels(() => {
    _ = printed("done turn b --on 2020-03-03")
    note = "note: b: the days before its latest work, on 2020-03-03, are left out\n"
    expect printed("plan --from 2020-03-02 --days 4") == """
      2020-03-04  a  turn  mandatory 2 of 4
      2020-03-05  b  turn  mandatory 2 of 4
      {note}
      """
    expect printed("plan b --from 2020-03-02 --days 1")
      == "Nothing to do from 2020-03-02 to 2020-03-02.\n{note}"
  })
}

test "next week's plan supposes that this week's is followed" with scenarios {
  on_date("2026-03-01", ["add tomme.json t1"], () => {
    expect printed("plan --from 2026-03-07 --days 7") == """
      2026-03-08  t1  turn  mandatory 4 of 4
      2026-03-09  t1  wash
      2026-03-10  t1  turn
      2026-03-12  t1  wash

      """
    expect printed("plan --from 2026-03-07 --days 1")
      == "Nothing to do from 2026-03-07 to 2026-03-07.\n"

    // A day's list still supposes that nothing is done until then.
    expect printed("due --on 2026-03-07") == """
      To do on 2026-03-07:
      t1  turn  mandatory 1 of 4, due 5 days ago
      t1  wash  due 1 day ago

      """
  })
}

test "a later plan counts from catching up today, and an earlier one from its own first day"
    with scenarios {
  on_date("2026-03-05", ["add tomme.json t1 --on 2026-03-01"], () => {
    _ = printed("done turn t1 --on 2026-03-02")
    expect printed("plan --from 2026-03-07 --days 3") == """
      2026-03-07  t1  turn  mandatory 3 of 4
      2026-03-09  t1  turn  mandatory 4 of 4
      2026-03-09  t1  wash

      """
    expect printed("plan --from 2026-03-04 --days 1") == "2026-03-04  t1  turn  mandatory 2 of 4\n"
  })
}

// Returns the words of each job in a printed plan, without the padding between columns.
fn rows_of(plan: Str) -> List<List<Text>> {
  plan.lines()
    .filter(line => line.starts_with("2026"))
    .map(line => line.words().map(word => copy word))
}

type DaysAhead = Int where 0 <= it <= 20
type PastWork = List<(Task, Length)> where it.size <= 4

test "plans from today or later agree on every day that they share" (
  work: PastWork,
  closed: Weekday?,
  ahead: DaysAhead,
  length: Length,
) with scenarios {
  on_date("2026-03-10", ["add tomme.json t1 --on 2026-03-01"], () => {
    if closed is some(weekday) { _ = printed("close {weekday.name}") }
    for (task, age) in Set.of(work) { _ = printed("done {task.name} t1 --on {march(1 + age)}") }

    from = march(10 + ahead)
    to = from.plus_days(length) else panic("it's within the calendar")
    shared = rows_of(printed("plan --days 31")).filter(row => "{from}" <= row[0] <= "{to}")
    expect rows_of(printed("plan --from {from} --days {length + 1}")) == shared
  })
}

test "a late optional turn can push a mandatory one past its stage" with scenarios {
  setup = ["add recipe.json w --on 2026-03-01", "done turn w --on 2026-03-01"]
  on_date("2027-01-07", setup, recipe: tight_turns, () => {
    expect printed("plan --from 2026-03-10") == "2026-03-10  w  turn  mandatory 1 of 1\n"
    expect printed("plan --from 2026-03-09") == """
      2026-03-09  w  turn  due 1 day ago
      2026-03-16  w  turn  mandatory 1 of 1

      """
  })
}

test "without a gap, turns that are owed after their stage come on days running" with scenarios {
  recipe = `{"name": "weekly", "stages": [{"task": "turn", "from": 1, "to": 28, "every": 7, "mandatory": 4}]}`
  on_date("2027-01-07", ["add recipe.json w --on 2026-03-01"], recipe: recipe, () => {
    expect printed("plan --from 2026-04-01") == """
      2026-04-01  w  turn  mandatory 1 of 4, due 30 days ago
      2026-04-02  w  turn  mandatory 2 of 4, due 3 days ago
      2026-04-03  w  turn  mandatory 3 of 4, due 4 days ago
      2026-04-04  w  turn  mandatory 4 of 4, due 5 days ago

      """
    expect printed("done turn w --on 2026-04-01") == ""
    expect printed("due --on 2026-04-01") == """
      Nothing to do on 2026-04-01.

      Waiting:
      w  turn  mandatory 2 of 4, due 2 days ago, inside the 1-day gap from turn to turn

      """
  })
}

// Which job goes first when a wheel is behind.
import server/scenarios
import ../main { on_date, printed }

// The turns of `tight_turns`, with a weekly wash that can put them off.
const tight = """
  \{"name": "tight",
  "stages": [
    \{"task": "turn", "from": 0, "to": 8, "every": 7, "leeway": 1},
    \{"task": "turn", "from": 9, "to": 14, "every": 7, "mandatory": 1},
    \{"task": "wash", "from": 3, "to": 30, "every": 7}],
  "gaps": [\{"first": "wash", "then": "turn", "days": 2}]}
  """

const turned_at_start = ["add recipe.json w --on 2026-03-01", "done turn w --on 2026-03-01"]

test "an overdue wash waits for the optional turn that a mandatory one is counted from"
    with scenarios {
  on_date("2026-04-01", turned_at_start, recipe: tight, () => {
    expect printed("plan --from 2026-03-07 --days 14") == """
      2026-03-08  w  turn
      2026-03-08  w  wash  due 4 days ago
      2026-03-15  w  turn  mandatory 1 of 1
      2026-03-15  w  wash

      """
    expect printed("due --on 2026-03-07") == """
      Nothing to do on 2026-03-07.

      Waiting:
      w  wash  due 3 days ago, would delay a turn by the 2-day gap from wash to turn

      """
  })
}

test "an overdue wash goes first if the mandatory turn fits either way" with scenarios {
  recipe = tight.replace(`"to": 14`, `"to": 15`)
  on_date("2026-04-01", turned_at_start, recipe: recipe, () => {
    expect printed("plan --from 2026-03-07 --days 14") == """
      2026-03-07  w  wash  due 3 days ago
      2026-03-09  w  turn  due 1 day ago
      2026-03-14  w  wash
      2026-03-16  w  turn  mandatory 1 of 1

      """
  })
}

test "an overdue wash waits for the sake of a stage's second mandatory turn" with scenarios {
  recipe = tight.replace(`14, "every": 7, "mandatory": 1`, `21, "every": 7, "mandatory": 2`)
  on_date("2026-04-01", turned_at_start, recipe: recipe, () => {
    expect printed("plan --from 2026-03-07 --days 20") == """
      2026-03-08  w  turn
      2026-03-08  w  wash  due 4 days ago
      2026-03-15  w  turn  mandatory 1 of 2
      2026-03-15  w  wash
      2026-03-22  w  turn  mandatory 2 of 2
      2026-03-22  w  wash

      """
  })
}

test "being behind with turns doesn't lose a wash to a brushing that can wait" with scenarios {
  recipe = """
    \{"name": "c",
    "stages": [
      \{"task": "turn", "from": 1, "to": 10, "every": 2, "mandatory": 4},
      \{"task": "wash", "from": 14, "to": 14, "every": 7},
      \{"task": "brush", "from": 14, "to": 60, "every": 7, "leeway": 3}],
    "gaps": [
      \{"first": "wash", "then": "brush", "days": 2},
      \{"first": "brush", "then": "wash", "days": 1}]}
    """
  setup = [
    "add recipe.json w --on 2026-03-01",
    "done turn w --on 2026-03-02",
    "done turn w --on 2026-03-04",
  ]
  on_date("2026-04-01", setup, recipe: recipe, () => {
    expect printed("plan --from 2026-03-15 --days 7") == """
      2026-03-15  w  turn   mandatory 3 of 4, due 9 days ago
      2026-03-15  w  wash
      2026-03-16  w  turn   mandatory 4 of 4, due 4 days ago
      2026-03-17  w  brush  due 2 days ago

      """
  })
}

test "a brushing that a closed day makes late doesn't lose a wash to a turn that can wait"
    with scenarios {
  recipe = """
    \{"name": "d",
    "stages": [
      \{"task": "turn", "from": 7, "to": 60, "every": 7, "leeway": 2},
      \{"task": "wash", "from": 7, "to": 7, "every": 7},
      \{"task": "brush", "from": 6, "to": 20, "every": 7}],
    "gaps": [
      \{"first": "wash", "then": "turn", "days": 2},
      \{"first": "turn", "then": "wash", "days": 1}]}
    """
  on_date("2026-04-01", ["add recipe.json w --on 2026-03-02"], recipe: recipe, () => {
    expect printed("close sunday") == ""
    expect printed("plan --from 2026-03-02 --days 12") == """
      2026-03-09  w  brush  due 1 day ago
      2026-03-09  w  wash
      2026-03-11  w  turn   due 2 days ago

      """
  })
}

// While its five turns are caught up on, a day apart, there's no room for a wash.
const backlog = """
  \{"name": "backlog",
  "stages": [
    \{"task": "turn", "from": 1, "to": 10, "every": 2, "mandatory": 5},
    \{"task": "wash", "from": 5, "to": 14, "every": 4},
    \{"task": "brush", "from": 11, "to": 13, "every": 7}],
  "gaps": [
    \{"first": "wash", "then": "turn", "days": 2},
    \{"first": "brush", "then": "wash", "days": 2}]}
  """

const backlog_plan = """
  2026-03-12  w  turn   mandatory 1 of 5, due 10 days ago
  2026-03-12  w  brush
  2026-03-13  w  turn   mandatory 2 of 5, due 1 day ago
  2026-03-14  w  turn   mandatory 3 of 5, due 2 days ago
  2026-03-15  w  turn   mandatory 4 of 5, due 3 days ago
  2026-03-16  w  turn   mandatory 5 of 5, due 4 days ago

  """

test "a brushing doesn't wait for a wash that the owed turns shut out" with scenarios {
  on_date("2026-04-01", ["add recipe.json w --on 2026-03-01"], recipe: backlog, () => {
    expect printed("plan --from 2026-03-12 --days 30") == backlog_plan
    expect printed("due --on 2026-03-12") == """
      To do on 2026-03-12:
      w  turn   mandatory 1 of 5, due 10 days ago
      w  brush

      Waiting:
      w  wash  due 6 days ago, inside the 2-day gap from brush to wash

      """
  })
}

test "a brushing doesn't wait for a wash that the owed turns hold back for longer" with scenarios {
  recipe = backlog.replace(`"to": 14`, `"to": 15`)
  on_date("2026-04-01", ["add recipe.json w --on 2026-03-01"], recipe: recipe, () => {
    expect printed("plan --from 2026-03-12 --days 30")
      == backlog_plan + "2026-03-16  w  wash   due 10 days ago\n"
  })
}

// The cave's file: when it's missing, damaged or old, and when runs overlap or fail.
import server/scenarios { CommandResult, check_all_or_nothing, check_concurrent, run_command }
import ../main {
  cave_with_empty_stage, on_date, plan_without_sundays, printed, weekly_brushings, with_tool,
  with_wheels,
}

test "only add makes a cave, and every other command says that its file is missing" with scenarios {
  with_tool(() => {
    command = each(
      "due",
      "plan",
      "history t1",
      "done turn t1",
      "undo turn t1",
      "remove t1",
      "redate 2026-03-01 t1",
      "close sunday",
      "open sunday",
      "closed",
    )
    expect run_command(command)
      == CommandResult { exit_code: 2, stderr: "rind: \"cave.json\": no such file or folder\n" }
    expect scenarios.read_file("cave.json") is none
  })
}

test "a cave that's damaged is never taken for an empty one" with scenarios {
  with_tool(() => {
    expect run_command("--cave empty.json due").exit_code == 2
    expect run_command("--cave empty.json add tomme.json a").exit_code == 2
    expect scenarios.read_file("empty.json") == "\{}"
  })
}

test "a saved wheel with an empty stage still opens, and gets the same work" with scenarios {
  with_tool(() => {
    scenarios.write_file("cave.json", cave_with_empty_stage)
    expect printed("plan --from 2026-03-01 --days 120") == weekly_brushings
    expect printed("done brush a --on 2026-03-22") == ""
    expect printed("history a") == """
      2026-03-01  age 0   started as sale
      2026-03-22  age 21  brush

      """
  })
}

test "a saved wheel with an empty stage can be corrected" with scenarios {
  with_tool(() => {
    scenarios.write_file("cave.json", cave_with_empty_stage.replace("2026-03-01", "2026-03-04"))
    expect printed("redate 2026-03-01 a") == ""
    expect printed("plan --from 2026-03-01 --days 120") == weekly_brushings
  })
}

const cave_without_calendar = `{"wheels":{"t1":{"start":"2026-03-01","recipe":{"name":"tomme","stages":[{"task":"turn","from":1,"to":10,"every":2,"leeway":0,"mandatory":4},{"task":"turn","from":11,"to":90,"every":7,"leeway":0,"mandatory":0},{"task":"wash","from":5,"to":30,"every":3,"leeway":1,"mandatory":0},{"task":"brush","from":21,"to":90,"every":7,"leeway":2,"mandatory":0}],"gaps":[{"first":"turn","then":"turn","days":2},{"first":"wash","then":"wash","days":2},{"first":"wash","then":"brush","days":2}]},"history":[]}}}`

test "a cave saved without a calendar is open every day, and has its first plan again once it's reopened"
    with scenarios {
  on_date("2026-03-01", ["add tomme.json t1"], () => {
    scenarios.write_file("cave.json", cave_without_calendar)
    first_plan = """
      2026-03-02  t1  turn  mandatory 1 of 4
      2026-03-04  t1  turn  mandatory 2 of 4
      2026-03-06  t1  turn  mandatory 3 of 4
      2026-03-06  t1  wash
      2026-03-08  t1  turn  mandatory 4 of 4
      2026-03-09  t1  wash
      2026-03-10  t1  turn
      2026-03-12  t1  wash
      2026-03-15  t1  wash

      """
    expect printed("plan --days 16") == first_plan
    expect printed("closed") == "No closed days from 2026-03-01 to 2026-03-14.\n"
    _ = printed("close sunday")
    expect printed("plan --days 16") == plan_without_sundays
    expect printed("open sunday") == ""
    expect printed("plan --days 16") == first_plan
  })
}

table Sample | arguments: Str {
  add        | "add tomme.json c --on 2020-03-01"
  done       | "done turn a b --on 2020-03-04"
  undo       | "undo turn a --on 2020-03-02"
  redate     | "redate 2020-03-02 a b"
  redate_far | "redate 2020-03-05 b"
  remove     | "remove b"
  close      | "close monday tuesday wednesday 2020-03-05"
  close_rest | "close thursday friday saturday sunday"
  open       | "open wednesday 2020-03-05"
  due        | "due --on 2020-03-04"
}

test "two commands at once act as if one ran after the other" (first: Sample, second: Sample)
    with scenarios {
  with_wheels(() => check_concurrent(first.arguments, second.arguments))
}

test "work isn't lost to a later start that's given at the same time" with scenarios {
  with_wheels(() => check_concurrent(Sample.redate_far.arguments, Sample.done.arguments))
}

test "whatever fails, work is recorded for all of its wheels or for none" with scenarios {
  with_wheels(() => check_all_or_nothing(Sample.done.arguments, reads: ["history a", "history b"]))
}

test "whatever fails, all of the days are closed or none" with scenarios {
  with_wheels(() => check_all_or_nothing(Sample.close.arguments, reads: [
    "closed --from 2020-03-01",
    "history a",
  ]))
}

test "whatever fails, all of the starts are corrected or none" with scenarios {
  with_wheels(() => check_all_or_nothing(Sample.redate.arguments, reads: [
    "history a", "history b",
  ]))
}

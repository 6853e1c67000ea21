// close, open and closed, and the plans and warnings that follow from them.
import server/scenarios { CommandResult, run_command }
import ../main {
  on_date, plan_without_sundays, printed, refused, sale, tight_turns, warning, weekly_brushings,
}

test "closed lists the closed dates, and a date outranks its weekday" with scenarios {
  on_date("2026-03-01", ["add tomme.json t1"], () => {
    _ = printed("open 2026-12-20")
    _ = printed("close sunday 2026-12-24..2026-12-27")
    _ = printed("open 2026-12-26")
    christmas = "2026-12-24  thursday\n2026-12-25  friday\n2026-12-27  sunday\n"
    expect printed("closed --from 2026-12-19 --days 16") == christmas + "2027-01-03  sunday\n"
    expect printed("open sunday") == ""
    expect printed("closed --from 2026-12-19 --days 16") == christmas
    expect printed("closed --from 2026-12-19 --days 5")
      == "No closed days from 2026-12-19 to 2026-12-23.\n"
    expect run_command("closed --from 9999-12-31 --days 2")
      == CommandResult { exit_code: 2, stderr: "rind: --days runs past the year 9999\n" }
  })
}

test "a bad day, or a week with no open day, changes nothing" with scenarios {
  on_date("2026-03-01", ["add tomme.json t1"], () => {
    _ = printed("close sunday")
    before = scenarios.read_file("cave.json")
    expect run_command("close monday tuesday wednesday thursday friday saturday")
      == refused("the cave has to be open on at least one day of the week")
    for command in [
      "close monday someday",
      "close 2026-03-10..2026-03-09",
      "open 2026-02-30",
      "close 2026-01-01..2027-01-02",
      "close",
      "open",
    ] {
      expect run_command(command).exit_code == 2
    }

    _ = printed("close sunday sunday")
    expect scenarios.read_file("cave.json") == before
    expect printed("closed") == "2026-03-01  sunday\n2026-03-08  sunday\n"
    _ = printed("close 2026-01-01..2027-01-01")
    expect printed("closed --from 2025-12-31 --days 368").lines().size == 366
  })
}

test "on a closed day, work waits but can still be recorded" with scenarios {
  on_date("2026-03-01", ["add tomme.json t1"], () => {
    _ = printed("close sunday")
    scenarios.move_clock(24h * 8)
    for (task, day) in [("turn", 2), ("turn", 4), ("turn", 6), ("wash", 6)] {
      expect printed("done {task} t1 --on 2026-03-0{day}") == ""
    }

    heading = "The cave is closed on 2026-03-08.\n"
    waiting = "{heading}\nWaiting:\nt1  turn  mandatory 4 of 4\n"
    expect printed("due --on 2026-03-08") == waiting
    expect printed("done turn t1 --on 2026-03-08") == ""
    expect printed("due --on 2026-03-08") == heading
    expect printed("plan --days 2") == "2026-03-09  t1  wash\n2026-03-10  t1  turn\n"
    expect printed("undo turn t1 --on 2026-03-08") == ""
    expect printed("due --on 2026-03-08") == waiting
  })
}

test "catching up after a long closure keeps the gaps and the mandatory turns" with scenarios {
  on_date("2026-03-01", ["add tomme.json t1"], () => {
    expect printed("close 2026-03-03..2026-03-12")
      == warning("t1", "2 of 4", "2026-03-04", "2026-03-13")
    expect printed("plan --days 17") == """
      2026-03-02  t1  turn  mandatory 1 of 4
      2026-03-13  t1  turn  mandatory 2 of 4, due 9 days ago
      2026-03-13  t1  wash  due 7 days ago
      2026-03-15  t1  turn  mandatory 3 of 4, due 3 days ago
      2026-03-16  t1  wash
      2026-03-17  t1  turn  mandatory 4 of 4, due 5 days ago

      """

    // A turn that's owed is listed even before it's due.
    scenarios.move_clock(24h)
    _ = printed("done turn t1")
    expect printed("due --on 2026-03-03")
      == "The cave is closed on 2026-03-03.\n\nWaiting:\nt1  turn  mandatory 2 of 4, due in 1 day\n"
  })
}

test "a job whose last day is closed lasts through the next open day, and no longer"
    with scenarios {
  recipe = `{"name": "last", "stages": [{"task": "brush", "from": 7, "to": 7, "every": 1}]}`
  on_date("2026-03-01", ["add recipe.json w"], recipe: recipe, () => {
    expect printed("close sunday") == ""
    expect printed("due --on 2026-03-09") == "To do on 2026-03-09:\nw  brush  due 1 day ago\n"
    expect printed("due --on 2026-03-10") == "Nothing to do on 2026-03-10.\n"
    expect printed("close 2026-03-09") == ""
    expect printed("due --on 2026-03-10") == "To do on 2026-03-10:\nw  brush  due 2 days ago\n"
  })
}

test "a wash gives way only if it would put a turn off further than the closed day does"
    with scenarios {
  recipe = `{"name": "dry", "gaps": [{"first": "wash", "then": "turn", "days": 2}], "stages": [{"task": "turn", "from": 7, "to": 7, "every": 1, "mandatory": 1}, {"task": "wash", "from": 6, "to": 6, "every": 1, "leeway": 1}]}`
  on_date("2026-03-01", ["add recipe.json w"], recipe: recipe, () => {
    scenarios.write_file("slow.json", recipe.replace(`"days": 2`, `"days": 3`))
    _ = printed("add slow.json s")
    expect printed("plan w")
      == "2026-03-08  w  turn  mandatory 1 of 1\n2026-03-08  w  wash  due 1 day ago\n"
    _ = printed("close sunday")
    expect printed("plan w")
      == "2026-03-07  w  wash\n2026-03-09  w  turn  mandatory 1 of 1, due 1 day ago\n"
    expect printed("plan s")
      == "2026-03-09  s  turn  mandatory 1 of 1, due 1 day ago\n2026-03-09  s  wash  due 2 days ago\n"
  })
}

test "close and open warn of every wheel's turn, and add of just the new ones'" with scenarios {
  on_date("2026-03-01", ["add tomme.json t1"], () => {
    t1 = warning("t1", "4 of 4", "2026-03-08", "2026-03-09")
    t3 = warning("t3", "3 of 4", "2026-03-08", "2026-03-09")
    expect printed("close sunday") == t1
    expect printed("plan --days 16") == plan_without_sundays
    expect printed("add tomme.json t2 --on 2026-03-02") == ""
    expect printed("add tomme.json t3 --on 2026-03-03") == t3
    others = t1.replace("t1", "b") + t1.replace("t1", "a")
    expect printed("add tomme.json b a") == others
    expect printed("open monday") == t1 + t3 + others
    expect printed("open 2026-03-08") == ""
  })
}

test "a turn that's due today gets a warning, but not one that was due yesterday" with scenarios {
  on_date("2026-03-01", ["add tomme.json t1"], () => {
    expect printed("close 2026-02-28..2026-03-01") == ""
    expect printed("add tomme.json a --on 2026-02-28")
      == warning("a", "1 of 4", "2026-03-01", "2026-03-02")
    expect printed("add tomme.json b --on 2026-02-27") == ""
  })
}

test "a turn gets its warning however far off it is, if the plan has a day for it" with scenarios {
  recipe = `{"name": "slow", "stages": [{"task": "turn", "from": 7000, "to": 7000, "every": 1, "mandatory": 1}]}`
  on_date("2026-03-01", ["add recipe.json w"], recipe: recipe, () => {
    expect printed("close sunday 9999-12-31") == warning("w", "1 of 1", "2045-04-30", "2045-05-01")
    expect printed("add tomme.json last --on 9999-12-30") == ""
  })
}

test "a short stage that a closed day leaves with nothing to do gets no warning" with scenarios {
  recipe = sale.replace(`90, "every": 7`, `90, "every": 6`)
  on_date("2026-03-01", ["add recipe.json a"], recipe: recipe, () => {
    expect printed("plan --from 2026-03-01 --days 120")
      == weekly_brushings + "2026-05-30  a  brush\n"
    expect printed("close 2026-05-24") == ""
    expect printed("plan --from 2026-03-01 --days 120")
      == weekly_brushings.replace("05-24  a  brush", "05-25  a  brush  due 1 day ago")
  })
}

test "opening a range opens its closed weekdays, until those dates are closed by name"
    with scenarios {
  on_date("2027-01-07", ["add tomme.json t1 --on 2026-03-01"], () => {
    for command in ["close sunday", "close 2027-03-10..2027-03-24", "open 2027-03-10..2027-03-24"] {
      _ = printed(command)
    }

    list = "closed --from 2027-03-07 --days 22"
    expect printed(list) == "2027-03-07  sunday\n2027-03-28  sunday\n"
    _ = printed("close sunday")
    expect printed(list) == "2027-03-07  sunday\n2027-03-28  sunday\n"
    _ = printed("close 2027-03-14")
    expect printed(list) == "2027-03-07  sunday\n2027-03-14  sunday\n2027-03-28  sunday\n"
  })
}

test "a closed day can push a mandatory turn past its stage with no warning" with scenarios {
  on_date("2027-01-07", ["add recipe.json w --on 2027-03-01"], recipe: tight_turns, () => {
    expect printed("close 2027-03-08") == ""
    expect printed("plan --from 2027-03-01 --days 20") == """
      2027-03-01  w  turn
      2027-03-09  w  turn  due 1 day ago
      2027-03-16  w  turn  mandatory 1 of 1

      """
  })
}

test "closing the cave on turns that are already overdue gives no warning" with scenarios {
  on_date("2027-01-07", ["add tomme.json t1 --on 2026-12-26"], () => {
    expect printed("close 2027-01-07..2027-01-20") == ""
    expect printed("plan --days 15") == """
      2027-01-21  t1  turn   mandatory 1 of 4, due 25 days ago
      2027-01-21  t1  brush  due 5 days ago
      2027-01-21  t1  wash   due 21 days ago

      """
  })
}

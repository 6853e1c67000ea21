// Correcting a start date.
import server/scenarios { run_command }
import ../main { on_date, printed, refused, warning, with_tool, with_wheels }

test "redate counts ages from the new start, and leaves work on its dates" with scenarios {
  on_date(
    "2026-03-06",
    ["add tomme.json t1 --on 2026-03-04", "done turn t1 --on 2026-03-05"],
    () => {
      for _ in 0..2 {
        expect printed("redate 2026-03-01 t1") == ""
        expect printed("history t1") == """
          2026-03-01  age 0  started as tomme
          2026-03-05  age 4  turn

          """
        expect printed("plan --days 7") == """
          2026-03-06  t1  wash
          2026-03-07  t1  turn  mandatory 2 of 4
          2026-03-09  t1  turn  mandatory 3 of 4
          2026-03-09  t1  wash
          2026-03-11  t1  turn  mandatory 4 of 4
          2026-03-12  t1  wash

          """
      }
    },
  )
}

test "redate changes just the named wheel, which keeps its place" with scenarios {
  on_date(
    "2026-03-06",
    ["add tomme.json t1 t2 --on 2026-03-01", "done turn t1 t2 --on 2026-03-04"],
    () => {
      t1 = "To do on 2026-03-06:\nt1  turn  mandatory 2 of 4\n"
      t2 = "t2  turn  mandatory 2 of 4\nt2  wash\n"
      expect printed("redate 2026-03-02 t1") == ""
      expect printed("due") == t1 + t2
      expect printed("redate 2026-03-01 t1") == ""
      expect printed("due") == t1 + "t1  wash\n" + t2
    },
  )
}

test "an earlier start can make a turn count as a mandatory one" with scenarios {
  on_date(
    "2026-03-06",
    ["add tomme.json t1 --on 2026-03-04", "done turn t1 --on 2026-03-04"],
    () => {
      expect printed("due") == "To do on 2026-03-06:\nt1  turn  mandatory 1 of 4\n"
      expect printed("redate 2026-03-03 t1") == ""
      expect printed("due") == "To do on 2026-03-06:\nt1  turn  mandatory 2 of 4\n"
    },
  )
}

test "a start can be moved into the future" with scenarios {
  on_date("2026-03-06", ["add tomme.json t1"], () => {
    expect printed("redate 2026-03-16 t1") == ""
    expect printed("plan") == """
      2026-03-17  t1  turn  mandatory 1 of 4
      2026-03-19  t1  turn  mandatory 2 of 4

      """
  })
}

test "redate warns of the named wheels, once each and in the cave's order" with scenarios {
  on_date("2026-03-06", ["add tomme.json t3 t1 t2 --on 2026-03-09", "close sunday"], () => {
    t3 = warning("t3", "1 of 4", "2026-03-08", "2026-03-09")
    t2 = warning("t2", "1 of 4", "2026-03-08", "2026-03-09")
    expect printed("redate 2026-03-07 t2 t3 t2") == t3 + t2
    expect printed("redate 2026-03-06 t3") == ""
    expect printed("redate 2026-03-07 t2") == t2
  })
}

test "an unknown wheel or a bad argument changes no wheel's start" with scenarios {
  on_date("2026-03-06", ["add tomme.json t1 --on 2026-03-04"], () => {
    expect run_command("redate 2026-03-01 t1 t9") == refused("there's no wheel named t9")
    expect run_command("redate 2026-02-30 t1").exit_code == 2
    expect run_command("redate 2026-03-01").exit_code == 2
    expect printed("history t1") == "2026-03-04  age 0  started as tomme\n"
  })
}

test "a start after recorded work is refused, until that work is taken back" with scenarios {
  with_wheels(() => {
    _ = printed("done wash a --on 2020-03-01")
    before = scenarios.read_file("cave.json")
    expect run_command("redate 2020-03-03 b a")
      == refused("a: it can't start after its wash on 2020-03-01")
    expect scenarios.read_file("cave.json") == before
    _ = printed("undo wash a --on 2020-03-01")
    expect printed("redate 2020-03-02 b a") == ""
    expect printed("history a") == "2020-03-02  age 0  started as tomme\n2020-03-02  age 0  turn\n"
  })
}

test "a corrected cave is saved just like one that had the right start all along" with scenarios {
  with_tool(() => {
    for (cave, start) in [
      ("cave.json", each("2020-02-20", "2020-03-04")),
      ("right.json", "2020-03-01"),
    ] {
      for command in [
        "add tomme.json b --on {start}",
        "add tomme.json a --on 2020-03-02",
        "done turn a b --on 2020-03-04",
        "close sunday 2020-03-10",
      ] {
        _ = printed("--cave {cave} {command}")
      }
    }

    _ = printed("redate 2020-03-01 b")
    expect scenarios.read_file("cave.json") == scenarios.read_file("right.json")
  })
}

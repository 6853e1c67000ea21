// check and add, and the recipes that they refuse.
import server/scenarios { CommandResult, run_command }
import ../main { cave_with_empty_stage, printed, refused, sale, weekly_brushings, with_tool }

const crowded_clash =
  "rind: clash: turn at ages 1 to 3 has room for only 3 of its 4 mandatory turns\n"

test "check passes the sample recipe, and reports a clash" with scenarios {
  with_tool(() => {
    expect run_command("check tomme.json") == CommandResult { stdout: "No clash.\n" }
    expect run_command("check crowded.json")
      == CommandResult { exit_code: 1, stderr: crowded_clash }
  })
}

test "a recipe that can't be read is an error" with scenarios {
  with_tool(() => {
    expect run_command("check x")
      == CommandResult { exit_code: 2, stderr: "rind: \"x\": no such file or folder\n" }
    expect run_command("check empty.json") == CommandResult {
      exit_code: 2,
      stderr: "rind: empty.json isn't a recipe: \"name\": is needed\n",
    }
  })
}

test "add changes nothing if a name is taken or the recipe clashes" with scenarios {
  with_tool(() => {
    expect run_command("add crowded.json a")
      == CommandResult { exit_code: 1, stderr: crowded_clash }
    expect scenarios.read_file("cave.json") is none
    _ = printed("add tomme.json a")
    before = scenarios.read_file("cave.json")
    expect run_command("add tomme.json b a") == refused("there's already a wheel named a")
    expect scenarios.read_file("cave.json") == before
  })
}

test "check and add refuse a recipe with an empty stage" with scenarios {
  with_tool(() => {
    scenarios.write_file("sale.json", sale)
    clash = refused(
      "clash: brush at ages 90 to 90 has no work in it, since its first brush would be due at age 91"
    )
    expect run_command("check sale.json") == clash
    expect run_command("add sale.json b") == clash
    expect scenarios.read_file("cave.json") is none
    scenarios.write_file("cave.json", cave_with_empty_stage)
    expect run_command("add sale.json b") == clash
    expect scenarios.read_file("cave.json") == cave_with_empty_stage
  })
}

test "a stage that only late work leaves with nothing to do is no clash" with scenarios {
  with_tool(() => {
    scenarios.write_file("sale.json", sale.replace(`90, "every": 7`, `90, "every": 6`))
    expect printed("check sale.json") == "No clash.\n"
    expect printed("add sale.json a --on 2026-03-01") == ""
    expect printed("plan --from 2026-03-01 --days 120")
      == weekly_brushings + "2026-05-30  a  brush\n"
    expect printed("done brush a --on 2026-05-25") == ""
    expect printed("due --on 2026-05-30") == "Nothing to do on 2026-05-30.\n"
  })
}

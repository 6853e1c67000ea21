// These tests run the real main on a simulated machine.
import server/scenarios { CommandResult, run_command }

const tomme: [u8] = embed "../recipes/tomme.json"
const crowded = `{"name": "crowded", "stages": [{"task": "turn", "from": 1, "to": 3, "every": 1, "mandatory": 4}]}`

const crowded_clash =
  "rind: clash: turn at ages 1 to 3 has room for only 3 of its 4 mandatory turns\n"

fn with_tool(scene: fn()) {
  scenarios.run(
    main,
    autostart: false,
    files: [("tomme.json", tomme), ("crowded.json", crowded), ("empty.json", "\{}")],
    scene,
  )
}

test "check passes the sample recipe, and reports a clash" with scenarios {
  with_tool(() => {
    expect run_command("check tomme.json") == CommandResult { stdout: "No clash.\n" }
    expect run_command("check crowded.json")
      == CommandResult { exit_code: 1, stderr: crowded_clash }
  })
}

test "a recipe that can't be read is an error" with scenarios {
  with_tool(() => {
    expect run_command("check x")
      == CommandResult { exit_code: 2, stderr: "rind: \"x\": no such file or folder\n" }
    expect run_command("check empty.json") == CommandResult {
      exit_code: 2,
      stderr: "rind: empty.json isn't a recipe: \"name\": is needed\n",
    }
  })
}

// Runs a command that should succeed without a warning, and returns what it printed.
fn printed(command: Str) -> Text {
  outcome = run_command(command)
  expect (outcome.exit_code, outcome.stderr) == (0, "")
  outcome.stdout
}

fn refused(message: Str) -> CommandResult {
  CommandResult { exit_code: 1, stderr: "rind: {message}\n" }
}

test "due lists each wheel's work, and keeps a mandatory turn after its stage" with scenarios {
  with_tool(() => {
    expect printed("add tomme.json old --on 2020-02-01") == ""
    expect printed("add tomme.json a b --on 2020-03-01") == ""
    expect printed("due --on 2020-01-31") == "Nothing to do on 2020-01-31.\n"
    expect printed("due --on 2020-03-02") == """
      To do on 2020-03-02:
      old  turn   mandatory 1 of 4, due 29 days ago
      old  brush  due 9 days ago
      old  wash   due 25 days ago
      a    turn   mandatory 1 of 4
      b    turn   mandatory 1 of 4

      """
  })
}

test "add changes nothing if a name is taken or the recipe clashes" with scenarios {
  with_tool(() => {
    expect run_command("add crowded.json a")
      == CommandResult { exit_code: 1, stderr: crowded_clash }
    expect scenarios.read_file("cave.json") is none
    _ = printed("add tomme.json a")
    before = scenarios.read_file("cave.json")
    expect run_command("add tomme.json b a") == refused("there's already a wheel named a")
    expect scenarios.read_file("cave.json") == before
  })
}

test "a cave that's missing or damaged is never taken for an empty one" with scenarios {
  with_tool(() => {
    expect run_command("due")
      == CommandResult { exit_code: 2, stderr: "rind: \"cave.json\": no such file or folder\n" }
    expect run_command("--cave empty.json due").exit_code == 2
    expect run_command("--cave empty.json add tomme.json a").exit_code == 2
    expect scenarios.read_file("empty.json") == "\{}"
  })
}

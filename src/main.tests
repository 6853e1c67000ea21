// These tests run the real main on a simulated machine.
import server/scenarios { CommandResult, run_command }

const tomme: [u8] = embed "../recipes/tomme.json"
const crowded = `{"name": "crowded", "stages": [{"task": "turn", "from": 1, "to": 3, "every": 1, "mandatory": 4}]}`

const crowded_clash =
  "rind: clash: turn at ages 1 to 3 has room for only 3 of its 4 mandatory turns\n"

fn with_tool(scene: fn()) {
  scenarios.run(
    main,
    autostart: false,
    files: [("tomme.json", tomme), ("crowded.json", crowded), ("empty.json", "\{}")],
    scene,
  )
}

test "check passes the sample recipe, and reports a clash" with scenarios {
  with_tool(() => {
    expect run_command("check tomme.json") == CommandResult { stdout: "No clash.\n" }
    expect run_command("check crowded.json")
      == CommandResult { exit_code: 1, stderr: crowded_clash }
  })
}

test "a recipe that can't be read is an error" with scenarios {
  with_tool(() => {
    expect run_command("check x")
      == CommandResult { exit_code: 2, stderr: "rind: \"x\": no such file or folder\n" }
    expect run_command("check empty.json") == CommandResult {
      exit_code: 2,
      stderr: "rind: empty.json isn't a recipe: \"name\": is needed\n",
    }
  })
}

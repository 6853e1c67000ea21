// Today's date, and what happens if the time zone is unknown.
import server/scenarios { run_command }
import ../main { cave_with_empty_stage, on_date, printed, refused, with_tool }

test "dates default to today, and tomorrow's work is refused" with scenarios {
  on_date("2027-03-01", ["add tomme.json a --on 2027-02-28"], () => {
    expect printed("due") == "To do on 2027-03-01:\na  turn  mandatory 1 of 4\n"
    expect run_command("done turn a --on 2027-03-02") == refused("2027-03-02 hasn't come yet")
    expect printed("done turn a") == ""
    expect printed("plan --days 3") == "2027-03-03  a  turn  mandatory 2 of 4\n"
  })
}

test "with closed days, a change that can't give its warnings for want of a time zone isn't saved"
    with scenarios {
  with_tool(settings: ["TZ=Nowhere/Land"], () => {
    expect printed("add tomme.json a --on 2026-03-01") == ""
    before = scenarios.read_file("cave.json")
    expect run_command("close sunday").exit_code == 2
    expect scenarios.read_file("cave.json") == before

    expect printed("redate 2026-03-02 a") == ""
    closed = cave_with_empty_stage[..cave_with_empty_stage.size - 1]
      + `,"calendar":{"closed_weekdays":["sunday"]}}`
    scenarios.write_file("cave.json", closed)
    expect printed("closed --from 2026-03-01 --days 1") == "2026-03-01  sunday\n"
    expect run_command("redate 2026-03-02 a").exit_code == 2
    expect scenarios.read_file("cave.json") == closed
  })
}

test "plan and done need a time zone even if they're given a date, but due doesn't" with scenarios {
  with_tool(settings: ["TZ=Nowhere/Land"], () => {
    expect printed("add tomme.json t1 --on 2026-03-01") == ""
    expect printed("due --on 2026-03-02") == "To do on 2026-03-02:\nt1  turn  mandatory 1 of 4\n"
    outcome = run_command(each("plan --from 2026-03-02", "done turn t1 --on 2026-03-02"))
    expect outcome.exit_code == 2 and outcome.stderr.contains("Nowhere/Land")
    expect printed("history t1") == "2026-03-01  age 0  started as tomme\n"
  })
}

// The example in README.md.
import server/scenarios
import ../main { printed, tomme, with_tool }

const readme: [u8] = embed "../../README.md"

test "the README's example runs as shown" with scenarios {
  text = readme.utf8() else panic("it's UTF-8")
  (_, some(rest)) = text.cut_text("```console\n") else panic("it has an example")
  (shown, _) = rest.cut_text("```")
  with_tool(() => {
    scenarios.write_file("recipes/tomme.json", tomme)
    commands = shown.lines().filter_map(line => line.strip_prefix("$ rind "))
    expect not commands.is_empty()
    expect commands.map(command => "$ rind {command}\n{printed(command)}").join("") == shown
  })
}

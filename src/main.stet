// The rind command. It reads the arguments and files, and leaves the decisions to the library.
import cli
import io
import system
import ./clashes
import ./recipes { Recipe }

// Schedules turning, brushing and washing for aging cheese wheels.
data Options { command: Command }

type Command =
  | check(recipe: cli.File)  // say whether a recipe's demands can all be met

Options is cli.Cli { command as "COMMAND" }

// A file that could be read, but doesn't hold what it should.
data BadFile { message: Text }

fn read_recipe(file: cli.File) -> Recipe {
  text = io.read(file.path())
  Recipe.parse(text) catch e {
    fail BadFile { message: "{file.text()} isn't a recipe: {e}" }
  }
}

// Returns the text to print.
fn run(options: Options) -> Text {
  match options.command {
    :check(file) => {
      if clashes.find_clash(read_recipe(file)) is some(clash) { fail clash }
      "No clash.\n"
    }
  }
}

fn report(exit_code: u8, message: Str) -> u8 {
  io.report(exit_code, "rind: {system.unquoted_line(message)}")
}

fn main() -> u8 {
  options = cli.read<Options>("rind") catch e { return cli.report(e) }
  output = run(options) catch failure {
    return match failure {
      clashes.Clash(clash) => report(1, "clash: {clash}")
      BadFile(bad) => report(2, bad.message)
      io.Error(error) => report(2, "{error}")
    }
  }

  io.with_stdout(add => add(output)) catch e { return report(2, "the output is incomplete: {e}") }
  0
}

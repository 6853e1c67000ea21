// The rind command. It reads the arguments and files, and leaves the decisions to the library.
import cli
import io
import system
import time { Date }
import zone
import ./calendars { Period }
import ./caves { Cave }
import ./clashes
import ./recipes { Interval, Recipe, Task }
import ./reports
import ./wheels { Wheel, Work }

// Every change to a cave goes through the one function that reads and saves it under a lock.
claim never uses files except [files.read, change_cave]

// Only `add` may take a missing file for a new cave.
claim before change_cave(_, must_exist, _) {
  must_exist
    or any cli.read<Options>(_, _, _, _, _) returned options { options.command is :add(_, _, _) }
}

// Schedules turning, brushing and washing for aging cheese wheels.
data Options {
  cave: cli.File?,  // where the wheels are kept (default: cave.json)
  command: Command,
}

type Command =
  | check(recipe: cli.File)                    // say whether a recipe's demands can all be met
  | add(recipe: cli.File, wheels: Names, Day)  // start wheels on a recipe
  | due(Day)                                   // print what's due on a day
  | plan(wheels: List<Name>, Span)             // print the days ahead, for these wheels or for all
  | done(task: Task, wheels: Names, Day)       // record a turn, brush or wash that was done
  | undo(task: Task, wheels: Names, Day)       // take back a record that was a mistake
  | redate(date: Date, wheels: Names)          // correct the date on which wheels were started
  | history(wheel: Text)                       // print the work that's recorded for a wheel
  | remove(wheels: Names)                      // forget wheels that have left the cave
  | close(days: Periods)                       // close the cave on weekdays, dates or ranges
  | open(days: Periods)                        // open it on weekdays, dates or ranges
  | closed(Span)                               // print the dates on which it's closed

data Day {
  on: Date?,  // the date, as YYYY-MM-DD (default: today)
}

data Span {
  from: Date?,          // the first day (default: today)
  days: Interval = 14,  // how many days
}

type Name = Text where not it.is_blank(), "can't be blank"
type Names = List<Name> where it.size > 0
type Periods = List<Period> where it.size > 0

Options is cli.Cli { command as "COMMAND" }
Day is cli.Cli { on as "--on DATE" }
Span is cli.Cli { from as "--from DATE" }

// A file or an option that could be read, but makes no sense.
data BadInput { message: Text }

fn read_recipe(file: cli.File) -> Recipe {
  text = io.read(file.path())
  Recipe.parse(text) catch e {
    fail BadInput { message: "{file.text()} isn't a recipe: {e}" }
  }
}

fn today() -> Date { zone.local(system.time_zone()).to_local(Clock.now()).date }

fn Day.date(self) -> Date { @on else today() }

// Returns the first and last dates.
fn Span.ends(self) -> (Date, Date) {
  from = @from else today()
  to = from.plus_days(@days - 1) else fail BadInput { message: "--days runs past the year 9999" }
  (from, to)
}

fn decode_cave(saved: [u8]) -> Cave {
  Cave.decode(saved) catch e {
    fail BadInput { message: "the cave's file can't be used: {e}" }
  }
}

// A missing file is an error, or a run in the wrong folder would say that nothing is due.
fn read_cave(path: Path) -> Cave { decode_cave(io.read(path)) }

// Saves all of the change or none of it, while other runs wait their turn. Returns what it saved.
fn change_cave<E>(
  path: Path,
  must_exist: Bool = true,
  change: readonly fn(edit Cave) fails E,
) -> Cave {
  var cave = Cave()
  io.update(path, saved => {
    if must_exist and saved is none { fail io.error(path, :missing) }
    cave = if saved is some(bytes) { decode_cave(bytes) } else { Cave() }
    change(edit cave)
    cave.encode().into_bytes()
  })

  cave
}

// Records the work for each wheel, and returns a warning for each gap that it broke.
fn record(path: Path, names: [Name], work: Work) -> Text {
  latest = today()
  saved = change_cave(path, (edit cave) => for name in names { cave.record(name, work, latest) })
  names.map(name => reports.broken_gaps(name, saved.wheel(name), work)).join("")
}

// Saves a change that may leave mandatory turns due on closed days. Returns the warnings for the
// named wheels, or for all if none is named.
fn change_and_warn<E>(
  path: Path,
  names: [Name] = [],
  must_exist: Bool = true,
  change: readonly fn(edit Cave) fails E,
) -> Text {
  saved = change_cave(path, must_exist, (edit cave) => {
    change(edit cave)

    // The warnings need today's date. If there's none, fail before anything is saved.
    if cave.calendar.has_closed_days() { _ = today() }
  })

  if not saved.calendar.has_closed_days() { return "" }
  reports.turns_due_when_closed(saved, names, today())
}

// Returns the text to print.
fn run(options: Options) -> Text {
  path: Path = options.cave?.path() else "cave.json"
  match options.command {
    :check(file) => {
      if clashes.find_clash(read_recipe(file)) is some(clash) { fail clash }
      "No clash.\n"
    }
    :add(file, names, day) => {
      wheel = Wheel(read_recipe(file), day.date())
      change_and_warn(path, names, must_exist: false, (edit cave) => {
        for name in names { cave.add(name, wheel) }
      })
    }
    :due(day) => reports.due(read_cave(path), day.date())
    :plan(names, span) => {
      (from, to) = span.ends()
      reports.plan(read_cave(path), names, from, to, today())
    }
    :done(task, names, day) => record(path, names, Work { task, date: day.date() })
    :undo(task, names, day) => {
      work = Work { task, date: day.date() }
      _ = change_cave(path, (edit cave) => for name in names { cave.undo(name, work) })
      ""
    }
    :redate(start, names) =>
      change_and_warn(path, names, (edit cave) => for name in names { cave.redate(name, start) })
    :history(name) => reports.history(read_cave(path).wheel(name))
    :remove(names) => {
      _ = change_cave(path, (edit cave) => for name in names { cave.remove(name) })
      ""
    }
    :close(periods) => change_and_warn(path, (edit cave) => cave.mark(periods, :closed))
    :open(periods) => change_and_warn(path, (edit cave) => cave.mark(periods, :open))
    :closed(span) => {
      (from, to) = span.ends()
      reports.closed_days(read_cave(path).calendar, from, to)
    }
  }
}

fn report(exit_code: u8, message: Str) -> u8 {
  io.report(exit_code, "rind: {system.unquoted_line(message)}")
}

fn main() -> u8 {
  options = cli.read<Options>("rind") catch e { return cli.report(e) }
  output = run(options) catch failure {
    return match failure {
      clashes.Clash(clash) => report(1, "clash: {clash}")
      caves.Problem(problem) => report(1, "{problem}")
      calendars.NeverOpen(refusal) => report(1, "{refusal}")
      zone.UnknownZone(unknown) => report(2, "{unknown}")
      BadInput(bad) => report(2, bad.message)
      io.Error(error) => report(2, "{error}")
    }
  }

  io.with_stdout(add => add(output)) catch e { return report(2, "the output is incomplete: {e}") }
  0
}

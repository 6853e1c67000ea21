// Lays out a cave's work as text for the command to print.
import time { Date }
import unicode
import ./agendas { Reason }
import ./calendars { Calendar, weekday_of }
import ./caves { Cave }
import ./jobs { Job }
import ./wheels { Wheel, Work }

// Says which mandatory turn a job is, and when it falls due if that isn't at `age`.
fn remarks(job: Job, age: Int) -> List<Text> {
  var all = List<Text>()
  if job.mandatory_number is some(number) {
    all.push("mandatory {number} of {job.stage.mandatory}")
  }

  if job.due < age {
    all.push("due {(age - job.due).with_noun("day", "days")} ago")
  }

  if job.due > age {
    all.push("due in {(job.due - age).with_noun("day", "days")}")
  }

  all
}

fn explain(reason: Reason) -> List<Text> {
  match reason {
    :not_due | :closed => []
    :too_soon(gap) => ["inside {gap}"]
    :gives_way(gap) => ["would delay a {gap.then.name} by {gap}"]
  }
}

// Lists every wheel's work on `date`, and then the jobs that have to wait.
pub fn due(cave: Cave, date: Date) -> Text {
  var to_do = List<List<Text>>(), waiting = List<List<Text>>()
  for name, wheel in cave.wheels {
    age = wheel.age_on(date)
    agenda = wheel.agenda(cave.calendar, date)
    for slot in agenda.to_do {
      to_do.push([name, slot.job.task().name, remarks(slot.job, age).join(", ")])
    }

    for each in agenda.waiting {
      waiting.push([
        name,
        each.job.task().name,
        (remarks(each.job, age) + explain(each.reason)).join(", "),
      ])
    }
  }

  var text = if cave.calendar.is_closed(date) {
    "The cave is closed on {date}.\n"
  } else if to_do.is_empty() {
    "Nothing to do on {date}.\n"
  } else {
    "To do on {date}:\n{unicode.format_table(to_do, [])}"
  }

  if not waiting.is_empty() { text.add("\nWaiting:\n{unicode.format_table(waiting, [])}") }
  text
}

// Lists the work from one date to another, for the named wheels, or for all if none is named.
pub fn plan(cave: Cave, names: [Text], from: Date, to: Date, today: Date) -> Text {
  var rows = List<List<Text>>(), notes = List<List<Text>>()
  for name in if names.is_empty() { cave.wheels.keys() } else { Set.of(names).keys() } {
    wheel = cave.wheel(name)
    first = wheel.first_day_to_plan(from)
    if first > from {
      notes.push(["note: {name}: the days before its latest work, on {first}, are left out"])
    }

    for slot in wheel.plan_as_of(cave.calendar, today, from, to) {
      rows.push([
        "{wheel.date_at(slot.age)}",
        name,
        slot.job.task().name,
        remarks(slot.job, slot.age).join(", "),
      ])
    }
  }

  // The sort is stable, which keeps a wheel's tasks for one day in the order that the gaps need.
  rows.sort_by(row => row[0][..])
  days = if rows.is_empty() {
    "Nothing to do from {from} to {to}.\n"
  } else {
    unicode.format_table(rows, [])
  }

  days + unicode.format_table(notes, [])
}

pub fn closed_days(calendar: Calendar, from: Date, to: Date) -> Text {
  dates = from.through(to).filter(date => calendar.is_closed(date))
  if dates.is_empty() { return "No closed days from {from} to {to}.\n" }
  dates.map(date => "{date}  {weekday_of(date).name}\n").join("")
}

// Warns of the first mandatory turn that's due on a closed day, from `today` on, for the named
// wheels, or for all if none is named. Each comes once, in the cave's order.
pub fn turns_due_when_closed(cave: Cave, names: [Text], today: Date) -> Text {
  named = Set.of(names)
  var rows = List<List<Text>>()
  for name, wheel in cave.wheels {
    if not (named.is_empty() or named.has(name)) { continue }
    slot = wheel.first_turn_due_when_closed(cave.calendar, today) else continue
    number = slot.job.mandatory_number else panic("the turn is mandatory")
    turn = "mandatory turn {number} of {slot.job.stage.mandatory}"
    due = wheel.date_at(slot.job.due)
    planned = wheel.date_at(slot.age)
    rows.push([
      "warning: {name}: {turn} is due on {due}, when the cave is closed, and is planned for {planned}",
    ])
  }

  unicode.format_table(rows, [])
}

pub fn broken_gaps(name: Str, wheel: Wheel, work: Work) -> Text {
  rows: List<List<Text>> = wheel.gaps_broken_by(work)
    .map(gap => ["warning: {name}: the {work.task.name} is recorded, but it broke {gap}"])
  unicode.format_table(rows, [])
}

pub fn history(wheel: Wheel) -> Text {
  var rows: List<List<Text>> = [["{wheel.start}", "age 0", "started as {wheel.recipe.name}"]]
  for work in wheel.history {
    rows.push(["{work.date}", "age {wheel.age_on(work.date)}", work.task.name])
  }

  unicode.format_table(rows, [])
}

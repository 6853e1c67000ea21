# rind

Wheels of cheese need regular turning, brushing and washing as they age. rind is a library, with a small
command, that plans this work for a cheesemaker. You give it each wheel's start date and a recipe, and
record the work as you do it. It says what's due each day, plans around the days when the cave is closed,
and replans when work runs late.

## Recipes

A recipe is a JSON file that says which tasks a cheese needs at which ages, and how far apart they have
to be. It has a `name`, `stages` and `gaps`, as [recipes/tomme.json](recipes/tomme.json) shows. Ages are
in days, and the start date is age 0.

A **stage** repeats one task over a range of ages. List each task's stages from youngest to oldest.

| A stage's field | Meaning |
|-|-|
| `task` | `turn`, `brush` or `wash` |
| `from`, `to` | The first and last ages at which it applies |
| `every` | Days from one to the next |
| `mandatory` | How many of the stage's first turns have to be done. The default is 0 |
| `leeway` | Days that an optional task may be put off to keep a gap. The default is 0 |

A **gap** keeps two tasks apart, in one order only. `{ "first": "wash", "then": "brush", "days": 2 }`
forbids brushing until two days after a wash.

A **job** is one turn, brushing or wash. It's due `every` days after its task was last really done, but
not before its stage starts. An overdue optional job is listed once, however many repeats were missed, and
is dropped when both its stage and its leeway have run out. A mandatory turn is never dropped, and those
that are still owed after their stage come as fast as the gaps allow.

## Using the command

Build it with `stet build -o tmp/rind`, and put tmp/ on your PATH. This example runs in the project's
folder. It starts two tommes, and then falls behind with their turns:

```console
$ rind check recipes/tomme.json
No clash.
$ rind add recipes/tomme.json t1 t2 --on 2026-03-01
$ rind done turn t1 t2 --on 2026-03-02
$ rind done turn t2 --on 2026-03-12
$ rind due --on 2026-03-13
To do on 2026-03-13:
t1  turn  mandatory 2 of 4, due 9 days ago
t1  wash  due 7 days ago
t2  wash  due 7 days ago

Waiting:
t2  turn  mandatory 3 of 4, due 1 day ago, inside the 2-day gap from turn to turn
$ rind close saturday
$ rind plan t2 --from 2026-03-13 --days 5
2026-03-13  t2  wash  due 7 days ago
2026-03-15  t2  turn  mandatory 3 of 4, due 3 days ago
2026-03-16  t2  wash
2026-03-17  t2  turn  mandatory 4 of 4, due 5 days ago
```

Do a wheel's tasks in the order that they're listed. Dates default to today, and wheels are kept in
cave.json, or the file that `--cave` names. The exit code is 1 for a clash or a refusal, and 2 for a bad
argument or file.

- **`due`** lists one day's work, going by what's recorded up to that day. For a future day, it supposes
  that you do nothing until then.
- **`plan`** goes by all the recorded work, leaves out the days before a wheel's latest, and supposes that
  each job is then done on its day. A plan that begins after today is cut from today's, so next week's
  sheet follows on from this week's.
- **`history WHEEL`** prints a wheel's work, **`undo TASK WHEEL...`** takes back a record, and
  **`remove WHEEL...`** forgets wheels and their work.
- **`redate DATE WHEEL...`** corrects a start date. A wheel keeps its recipe, its place in the lists and
  the dates of its work, and its ages and mandatory turns are counted from DATE. That can't be after any
  of its work, so if a record is a mistake too, `undo` it first.

### Closed days

A cave begins open every day. `close DAY...` and `open DAY...` change its calendar for all its wheels, and
`closed` lists the closed dates, with `--from` and `--days` as in `plan`. A DAY is a weekday such as
`sunday`, a date, or a range of up to 366 dates that includes both ends, such as `2026-12-24..2026-12-27`.
A weekday means every week, past ones too, and at least one has to stay open. What you last said of a date
outranks its weekday, whichever you said first.

No work is planned for a closed day, and none is pulled forward. Ages, intervals and gaps still count
calendar days, so work that's put off is late like any other. An optional job whose last day is closed
lasts through the next open day, unless a mandatory turn takes its place.

If a wheel has a mandatory turn that's due on a closed day, from today on, a warning names the first one
so that you can open that day. `close` and `open` warn of every wheel, and `add` and `redate` of those that
they name. The change is saved all the same.

### Clashes

`check` and `add` try a recipe with all work on time and no closed days, and report its first clash:

- Two stages of one task overlap, or are out of order.
- A stage's mandatory turns don't fit in it.
- A gap would put a task off by more than its leeway. More leeway, or a different `from`, mends most of
  these.
- A stage is empty, since its task is on the day's list at none of its ages. The message gives the age at
  which its first job would be due. Shorten its `every`, raise its `to` to that age, or remove the stage.

## Which job gives way

When a gap lets only one of two jobs go first, these rules decide, in this order:

1. A mandatory turn goes ahead of brushing and washing.
2. So does the last optional turn before a mandatory stage, if putting it off would leave fewer of that
   stage's mandatory turns inside it.
3. The latest job is made as little late as it can be. Lateness is counted in calendar days from the end
   of a job's leeway.
4. If that's a tie, the next latest decides, and then the third.

Each job counts on the open day that it could really get. For a brushing or wash, that's a day between or
after the mandatory turns that are already owed. If it's dropped by then, nothing waits for it.

A wheel that's on time keeps the plan that rules 1 and 3 give by themselves, counting only the next turn,
provided that nothing in that plan is late. There a job may use its leeway to wait when it needn't, but
none is lost. The rest applies once the wheel leaves that plan.

## Limits

- Opening a range opens its closed weekdays too, and only naming those dates closes them again.
- A closed day or a late optional turn can push a mandatory turn past its stage with no warning. Closing
  the cave on turns that are already overdue gives none either.
- Late work or a closed day can leave a short stage with nothing to do, by moving the next job past its
  end. There's no warning of this, but `plan` shows that the stage has no job.
- Without a gap from turn to turn, turns that are still owed after their stage are caught up on days
  running.
- Rule 2 protects only the last optional turn. A job can still put off an earlier one, which moves the
  later turns, perhaps too far.
- Beyond the owed turns, the planner weighs only each task's next job. So now and then a job waits for one
  that's never done, because another task's repeats or a new stage's mandatory turns then shut it out.
- A recipe with leeway may be refused though some other schedule would meet it, since the check tries only
  the planner's own. Try moving the `from` of a task in the message by a day or two, or changing its
  `every` or its leeway. Now and then less leeway helps where more doesn't.
- Planning is slow if a stage has thousands of mandatory turns, and brushing and washing keep getting in
  each other's way. The time then grows with the square of that number.
- Removing thousands of wheels from a cave of tens of thousands is slow.

## The library

The library is all of src/ but main.stet and reports.stet, and it uses no files and no clock. A module in
src/ can use it like this:

```stet
import time { Date }
import ./calendars { Calendar }
import ./recipes { Recipe }
import ./wheels { Wheel, Work }

// Prints what follows a first turn that was done on `turned`, with Sundays closed.
pub fn print_plan(recipe_json: [u8], start: Date, turned: Date, until: Date) {
  var wheel = Wheel(Recipe.parse(recipe_json), start)  // This fails with any clash.
  wheel.record(Work { task: :turn, date: turned })
  var calendar = Calendar()
  calendar.mark([:weekly(:sunday)], :closed)
  for slot in wheel.plan(calendar, turned, until) {
    Console.print("{wheel.date_at(slot.age)} {slot.job.task().name}")
  }
}
```

`Wheel.plan` supposes that nothing is done before its first day, so use `Wheel.plan_as_of` for a later
week. `Wheel.agenda` gives one day's to-do list and the jobs that wait, which is what `due` prints.
`caves.Cave` keeps wheels by name, with their calendar, and saves them as JSON.

Below those, each of these modules builds on the ones before it:

| Module | What it works out |
|-|-|
| jobs | Each task's next job, and when it's due |
| gaps | How soon a task may follow the work that's been done |
| turns_ahead | Where the coming turns would fall |
| giving_way | Which job goes first. The four rules are the fields of its `Cost` |
| planner | A plan for several days |
| agendas | One day's list, and why each job waits |
| clashes | Whether a recipe can be followed |

The terms that the planning modules' claims use are in src/specs and rehearsals.stet, and the lemmas are in
src/proofs. The command's tests are in src/command. [NOTES.md](NOTES.md) has the rules that must always
hold, and the finer points that this page leaves out.

## What's proved, and what's only tested

`stet prove` proves the following of what `Wheel` and `Cave` return, for any recipe, history and calendar.
`stet test --scripts` runs the tests.

- **Gaps.** No job in a plan or on a to-do list is inside a gap, from an earlier job in it or from the
  recorded work that it goes by.
- **Mandatory turns.** An agenda has a mandatory turn exactly when one is owed, and it's the oldest. That
  turn is to be done on the first open day that it's due and clear of recorded work. The gap after a
  brushing or wash never covers an open day on which a mandatory turn is due and could be done, even one
  whose stage is yet to begin.
- **Replanning.** Each job is one that the recipe asks for, and none is to be done before it's due. Its due
  date is counted from when its task was last done or planned, but a mandatory turn that this would put
  after its stage is due as soon as the stage is over. A plan for a later week is those days of the plan
  from today.
- **Waiting.** An agenda lists every job that's due. One waits, there or in a plan, only if the cave is
  closed, it's inside a gap, or it's optional and would put off another task's job. That other job could
  still be done if nothing else got in its way, and two jobs never just wait for each other.
- **Closed days.** No plan or to-do list has work on a closed day. A task that's waiting on one stays
  listed through the next open day, unless it's been done since. Closing or opening changes just the days
  that are named, and is refused exactly if all seven weekdays would be closed. A calendar with no closed
  days gives the same work as a new one. A turn that's warned of is mandatory, and is due on a closed day,
  today or later.
- **Clashes.** A recipe is refused exactly if its stages overlap or are out of order, or if following the
  planner on time would leave a job late or a stage empty. So with no closed days, a wheel that has each
  day's to-do list recorded in order on that day is never late, and has each stage's task on its list at
  least once during that stage. An empty stage is reported only if there's no other clash, and it's the
  first, with the right age for its first job.
- **Recorded work.** `record` and `undo` add or remove just the work that they're given, and no history
  has a task twice on one day. `record` refuses only work that's already there, before the start, in the
  future or for an unknown wheel, and `undo` only work that isn't there. `Cave.decode` gives back the
  wheels and the calendar that `Cave.encode` wrote.
- **Correcting a start.** `redate` changes just that wheel's start, and the wheel then gets the same work
  as one that had that start all along. It's refused exactly if the wheel is unknown, or has work from
  before the new start.
- **Refusals and panics.** A refused change leaves the cave as it was. `Wheel.plan` and `Wheel.agenda`
  always finish, and don't panic unless memory runs out. Elsewhere, arithmetic and ranges are checked at
  run time.

The rest is only tested:

- Tests check which optional job goes first, by rules 2 to 4, and that a wheel that's on time keeps its
  plan. They check that no job is shut out for ever, and that none waits for a job that the owed turns
  leave no day for, or for a turn that will be replaced while the cave is closed.
- For small recipes, the check for clashes is compared with a search of every schedule. Empty stages aside,
  the two agree if there's no leeway, and with leeway no clash is missed.
- Tests check which gap is named for a job that waits or for work that broke one, and which of the other
  clashes is reported. They check that a warning names the plan's first such turn, with the right date,
  and that none is missed.
- Tests cover reading recipes and DAYs, refusing a damaged cave, and keeping the wheels in order.
- The command is proved to write files in just one function. Tests cover its dates, all that it prints,
  that two plans from today or later agree, and that it saves all of a change or none, with parallel runs,
  crashes and a failing disk.

# rind

A library, with a small command, that schedules turning, brushing and washing for aging cheese
wheels, and replans when work runs late.

## The command

Build it with `stet build -o tmp/rind`, and put that on your PATH.

```console
$ rind check recipes/tomme.json
No clash.
$ rind add recipes/tomme.json t1 t2 --on 2026-03-01
$ rind done turn t1 t2 --on 2026-03-02
$ rind done turn t2 --on 2026-03-12
$ rind due --on 2026-03-13
To do on 2026-03-13:
t1  turn  mandatory 2 of 4, due 9 days ago
t1  wash  due 7 days ago
t2  wash  due 7 days ago

Waiting:
t2  turn  mandatory 3 of 4, due 1 day ago, inside the 2-day gap from turn to turn
$ rind plan t2 --from 2026-03-13 --days 4
2026-03-13  t2  wash  due 7 days ago
2026-03-14  t2  turn  mandatory 3 of 4, due 2 days ago
2026-03-16  t2  turn  mandatory 4 of 4, due 4 days ago
2026-03-16  t2  wash
```

`due` goes by the work that's recorded up to that day. `plan` starts from the same place, and
supposes that each job is then done on its day. Do a wheel's tasks in the order that they're listed.
There are also `history WHEEL`, `undo TASK WHEEL...` and `remove WHEEL...`.

Dates default to today. Wheels are kept in cave.json, or the file that `--cave` names. The exit code
is 1 for a clash or a refusal, and 2 for a bad argument or file.

## Recipes

A recipe is JSON with a `name`, `stages` and `gaps`, as in [recipes/tomme.json](recipes/tomme.json).
Ages are in days, and the start date is age 0. List each task's stages from youngest to oldest.

| A stage's field | Meaning |
|-|-|
| `task` | `turn`, `brush` or `wash` |
| `from`, `to` | The first and last ages at which it applies |
| `every` | Days from one to the next |
| `mandatory` | How many of the stage's first turns have to be done. The default is 0 |
| `leeway` | Days that an optional task may be put off to keep a gap. The default is 0 |

The gap `{ "first": "wash", "then": "brush", "days": 2 }` forbids brushing until two days after a
wash. It applies in that order only.

- **A task is due** `every` days after it was last really done, but not before its stage starts.
- **An overdue optional task** is listed once, however many repeats were missed. It's dropped when
  both its stage and its leeway have run out.
- **A mandatory turn** is never dropped, and goes ahead of optional work. Those still owed after
  their stage come as fast as the gaps allow.
- **A clash** is two stages of one task that overlap, mandatory turns that don't fit in their stage,
  or a gap that would put a task off by more than its leeway, even with all work on time. `check`
  and `add` report the first one. More leeway, or a different `from`, mends most.

## The library

It's all of src/ but main.stet and reports.stet, and it uses no files and no clock. From a module in
src/:

```stet
import time { Date }
import ./recipes { Recipe }
import ./wheels { Wheel, Work }

// Prints what follows a first turn that was done on `turned`.
pub fn print_plan(recipe_json: [u8], start: Date, turned: Date, until: Date) {
  var wheel = Wheel(Recipe.parse(recipe_json), start)  // This fails with any clash.
  wheel.record(Work { task: :turn, date: turned })
  for slot in wheel.plan(turned, until) {
    Console.print("{wheel.date_at(slot.age)} {slot.job.task().name}")
  }
}
```

`Wheel.agenda` gives one day's work, and `caves.Cave` keeps wheels by name and saves them as JSON.
Below those, jobs.stet says when each task is due, planner.stet fits jobs around the gaps, and
clashes.stet rehearses a recipe.

## What's proved, and what's tested

Proved of the library, for any recipe and history:
- No job in a plan or on a day's to-do list is inside a gap, either from an earlier job in it or from
  work that's recorded up to its first day.
- A wheel that's had fewer turns than its stages so far make mandatory always has a mandatory turn
  on its agenda, to do or waiting.
- The due date that's worked out for a task is counted from when it was last done. That the task is
  then listed on that date is only tested.
- `Wheel.record` and `Wheel.undo` add or remove just the work that they're given, and no history has
  the same task twice on a day. A change to one wheel of a cave leaves the others alone.

Only tested:
- That the agenda has all that's due and nothing else, that a mandatory turn waits no longer than it
  has to, and that an extra turn in one stage doesn't pay for a later stage's. These are compared
  with a model, on generated recipes and late work.
- Finding clashes, which is compared with a search of every schedule for small recipes. Without
  leeway the two agree. With leeway no clash is missed, but see NOTES.md for what else is refused.
- Reading recipes, saving, and the command, including parallel runs, crashes and a failing disk.

Checked at run time: arithmetic and ranges, and that a job that's held back has a gap to blame.

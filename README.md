# rind

A library, with a small command, that schedules turning, brushing and washing for aging cheese
wheels, plans around the days when the cave is closed, and replans when work runs late.

## The command

Build it with `stet build -o tmp/rind`, and put that on your PATH.

```console
$ rind check recipes/tomme.json
No clash.
$ rind add recipes/tomme.json t1 t2 --on 2026-03-01
$ rind done turn t1 t2 --on 2026-03-02
$ rind done turn t2 --on 2026-03-12
$ rind due --on 2026-03-13
To do on 2026-03-13:
t1  turn  mandatory 2 of 4, due 9 days ago
t1  wash  due 7 days ago
t2  wash  due 7 days ago

Waiting:
t2  turn  mandatory 3 of 4, due 1 day ago, inside the 2-day gap from turn to turn
$ rind plan t2 --from 2026-03-13 --days 4
2026-03-13  t2  wash  due 7 days ago
2026-03-14  t2  turn  mandatory 3 of 4, due 2 days ago
2026-03-16  t2  turn  mandatory 4 of 4, due 4 days ago
2026-03-16  t2  wash
```

`due` goes by the work that's recorded up to that day, so for a past day it shows what was due then.
For a future day, it shows what would be due if you did nothing until then.
`plan` goes by all the recorded work, leaves out the days before a wheel's latest, and supposes that
each job is then done on its day. With a `--from` after today, it prints just those days of the plan
from today, so next week's sheet follows on from this week's.
Do a wheel's tasks in the order that they're listed.
There are also `history WHEEL`, `undo TASK WHEEL...` and `remove WHEEL...`.

Dates default to today. Wheels are kept in cave.json, or the file that `--cave` names. The exit code
is 1 for a clash or a refusal, and 2 for a bad argument or file.

## Correcting a start date

`redate DATE WHEEL...` makes DATE each named wheel's start. Here it's a new cave, today is 2026-03-06,
and t1 was really made on March 1:

```console
$ rind add recipes/tomme.json t1 --on 2026-03-04
$ rind done turn t1 --on 2026-03-05
$ rind redate 2026-03-01 t1
$ rind history t1
2026-03-01  age 0  started as tomme
2026-03-05  age 4  turn
$ rind redate 2026-03-06 t1
rind: t1: it can't start after its turn on 2026-03-05
```

- **A wheel keeps** its name, its recipe, its place in `due` and `plan`, and the dates of its work. Its
  ages and stages are counted from the new start, and so is which of its turns were the mandatory ones.
- **DATE** may be earlier or later than the old start, or in the future, but not after any of the wheel's
  recorded work. If that record is a mistake too, `undo` it first. If one wheel is refused, none changes.
- **It prints nothing** but the named wheels' warnings about closed days.

## Closed days

`close DAY...` and `open DAY...` change the cave's calendar, which is saved with it and covers all its
wheels. A cave begins open every day. Here it's a new one, and today is Sunday, 2026-03-01:

```console
$ rind add recipes/tomme.json t1
$ rind close sunday 2026-12-24..2026-12-27
warning: t1: mandatory turn 4 of 4 is due on 2026-03-08, when the cave is closed, and is planned for 2026-03-09
$ rind plan --days 9
2026-03-02  t1  turn  mandatory 1 of 4
2026-03-04  t1  turn  mandatory 2 of 4
2026-03-06  t1  turn  mandatory 3 of 4
2026-03-06  t1  wash
2026-03-09  t1  turn  mandatory 4 of 4, due 1 day ago
2026-03-09  t1  wash
$ rind open 2026-03-08 2026-12-26
$ rind closed --from 2026-12-21
2026-12-24  thursday
2026-12-25  friday
2026-12-27  sunday
2027-01-03  sunday
```

- **A DAY** is a weekday from `monday` to `sunday`, a date, or a range of up to 366 dates that includes
  both ends. A weekday means every week, past ones too, and at least one has to stay open. What you
  last said of a date outranks its weekday, whichever you said first. `closed` lists the closed dates,
  with `--from` and `--days` as in `plan`.
- **No work is planned for a closed day,** and none is pulled forward. Ages, intervals, gaps and due
  dates still count calendar days, so work that's put off is late like any other. In choosing which job
  gives way, only the open days on which each could be done count.
- **An optional job whose last day is closed** lasts through the next open day, unless a mandatory turn
  takes its place.
- **On a closed day,** `due` begins `The cave is closed on DATE.`, and lists the jobs that are due and
  the turns that are owed under `Waiting:`. If you come in anyway, `done` and `undo` work as usual.
- **A warning** names the first mandatory turn in a wheel's plan that's due on a closed day, from today
  on, so that you can open that day. `close` and `open` look at every wheel, `add` at the new ones, and
  `redate` at the named ones. The change is saved all the same. Closed days are never a clash.
- **A short stage can be left with nothing to do,** since a job that a closed day puts off moves the
  next one, perhaps past that stage's end. There's no warning of this, but `plan` will show it: in a
  plan from today through that stage, the stage has no job.

## Recipes

A recipe is JSON with a `name`, `stages` and `gaps`, as in [recipes/tomme.json](recipes/tomme.json).
Ages are in days, and the start date is age 0. List each task's stages from youngest to oldest.

| A stage's field | Meaning |
|-|-|
| `task` | `turn`, `brush` or `wash` |
| `from`, `to` | The first and last ages at which it applies |
| `every` | Days from one to the next |
| `mandatory` | How many of the stage's first turns have to be done. The default is 0 |
| `leeway` | Days that an optional task may be put off to keep a gap. The default is 0 |

The gap `{ "first": "wash", "then": "brush", "days": 2 }` forbids brushing until two days after a
wash. It applies in that order only.

- **A task is due** `every` days after it was last really done, but not before its stage starts.
- **An overdue optional task** is listed once, however many repeats were missed. It's dropped when
  both its stage and its leeway have run out.
- **A mandatory turn** is never dropped, and goes ahead of brushing and washing. Those still owed
  after their stage come as fast as the gaps allow.
- **A clash** is two stages of one task that overlap, mandatory turns that don't fit in their stage,
  a gap that would put a task off by more than its leeway, or an empty stage, even with all work on
  time. `check` and `add` report the first one, and an empty stage only if there's no other. More
  leeway, or a different `from`, mends most clashes with a gap.
- **An empty stage** has its task on the day's list, to do or waiting, at none of its ages. A job that
  leeway carries over from an earlier stage counts as being on the list, and a stage that only late
  work leaves with nothing to do is no clash. The message gives the age at which the stage's first
  job would be due, which is `every` days after the task's last planned work. To mend it, shorten the
  stage's `every` until that age is inside it, raise its `to` to that age, or remove the stage. So
  after a brushing at age 84, one last brushing at age 90 needs an `every` of 6 or less.
- **A recipe with leeway may be refused though some other schedule would meet it.** The check tries
  only the planner's own schedule, which never puts work off just to dodge a clash further on. Try
  moving the `from` of one of the tasks in the message by a day or two, or changing its `every` or its
  leeway. Try less leeway as well as more, since now and then more gets a recipe refused.

## Which job gives way

When a gap lets only one of two jobs go first, these decide, in this order:

1. **A mandatory turn** goes ahead of brushing and washing.
2. **So does the last optional turn before a mandatory stage,** if putting it off would leave fewer of
   that stage's mandatory turns inside it. The planner looks no further ahead than that turn. So a job
   can still put off an earlier turn, which moves the later ones, perhaps too far.
3. **The latest job** is made as little late as it can be. Lateness is counted in calendar days from the
   end of a job's leeway.
4. **The next latest** decides if that's a tie, and then the third.

Each job counts on the open day that it could really get. For a brushing or wash, that's a day between
or after the mandatory turns that are already owed. If it's dropped by then, nothing waits for it. Beyond
those turns, the planner weighs only each task's next job. So now and then a job still waits for one
that's never done, as when that one is then shut out by another task's repeats, or by mandatory turns
whose stage hadn't begun.

**A wheel that's on time** keeps the plan that rules 1 and 3 give by themselves, counting only the next
turn, provided that nothing in that plan is late. There a job may use its leeway to wait when it needn't,
but none is lost. The rest applies once the wheel leaves that plan.

Planning can slow down if a stage has thousands of mandatory turns, and brushing and washing keep getting
in each other's way. The time then grows with the square of that number, and is about 2 s for 1,200 turns.

## The library

It's all of src/ but main.stet and reports.stet, and it uses no files and no clock. From a module in
src/:

```stet
import time { Date }
import ./calendars { Calendar }
import ./recipes { Recipe }
import ./wheels { Wheel, Work }

// Prints what follows a first turn that was done on `turned`, with Sundays closed.
pub fn print_plan(recipe_json: [u8], start: Date, turned: Date, until: Date) {
  var wheel = Wheel(Recipe.parse(recipe_json), start)  // This fails with any clash.
  wheel.record(Work { task: :turn, date: turned })
  var calendar = Calendar()
  calendar.mark([:weekly(:sunday)], :closed)
  for slot in wheel.plan(calendar, turned, until) {
    Console.print("{wheel.date_at(slot.age)} {slot.job.task().name}")
  }
}
```

`Wheel.plan` supposes that nothing is done before its first day, so for a later week, plan from today
and skip the days before it. `Wheel.agenda` gives one day's work, and
`Wheel.first_turn_due_when_closed` the turn to warn of.
`caves.Cave` keeps wheels by name, with their `calendar`, and saves them as JSON.
`Wheel.redate` and `Cave.redate` correct a start date.
Below those, jobs.stet says when each task is due, planner.stet fits jobs around the gaps, and
clashes.stet rehearses a recipe.

## What's proved, and what's tested

These are proved of what `Wheel` and `Cave` return, for any recipe, history and calendar. `stet prove
--list-claims` prints the claims, and their lemmas are in src/proofs. An agenda is what `due` prints for
a wheel: its to-do list, and the jobs that wait. It goes by the work that's recorded up to its day, and a
plan by all of it.

**Gaps**
- No job in a plan or on a to-do list is inside a gap, from an earlier job in it or from recorded work.

**Mandatory turns**
- An agenda has a mandatory turn, to do or waiting, exactly when one is owed. So one that was done
  isn't asked for again, and a turn from before a stage began doesn't pay for that stage's.
- The one that's listed is the oldest that's owed, with the right stage and number.
- It's to be done on the first open day that it's due and clear of recorded work, so it waits no longer
  than the recipe's longest interval or gap, and then for the cave to open.
- No brushing or wash should put off a mandatory turn, even one whose stage is yet to begin. It's proved
  that the gap after one never covers an open day on which that turn is due and could be done. It's only
  tested that none pushes mandatory turns out of their stage by putting off the optional turn before them.

**Replanning**
- Each job on an agenda or in a plan is one that the recipe asks for, and its due date is counted
  from when its task was last done, or last planned. But a mandatory turn that this would put after
  its stage is due as soon as the stage is over. None is to be done before it's due.
- An agenda lists every job that's due. One has to wait, there or in a plan, only if the cave is closed,
  it's inside a gap, or it's optional and gives way to another task's job that it would put off. Two
  jobs never just wait for each other.
- No job should wait for one that's never done. It's proved only that the other job could still be done
  if nothing else got in its way. It's only tested that nothing waits for a job that the owed turns
  leave no day for.
- It's only tested which optional job goes first, that none is shut out for ever, and that none waits
  for a turn that a mandatory one will replace while the cave is closed.

**Closed days**
- No plan or to-do list has work on a closed day.
- A task that's waiting on a closed day is still listed on every day through the next open one, unless
  it's been done since.
- A calendar with no closed days gives the same plans and agendas as a new one. It's only tested that
  those are what they were before there was a calendar.
- Closing or opening changes just the weekdays and dates that are named, and no wheel. What was last
  said of a date outranks its weekday. It's refused exactly if all seven weekdays would be closed, and
  then nothing changes.
- A turn that's warned of is mandatory, and is due on a closed day, today or later. It's only tested
  that it's the plan's first, with the plan's date, and that none is missed.

**Clashes**
- `Wheel.new` refuses a recipe exactly if its stages overlap or are out of order, or if following the
  planner on time would leave a job late or a stage empty.
- `clashes.find_clash` reports an empty stage only if there's no other clash. It names the one that's
  listed first, and counts its first job from the task's last planned work before it.
- In a cave with no closed days, a wheel that's accepted, and has each day's to-do list recorded in
  order on that day, never has a job go past its leeway, or a mandatory turn past its due date or its
  stage. Each stage's task is on its list, to do or waiting, at least once during that stage.
- The proof stops at this planner's schedule. Whether another would do is only tested, by a search of
  every schedule for small recipes. Empty stages aside, the two agree if there's no leeway. With
  leeway no clash is missed, but some recipes that have a schedule are refused.

**Recorded work**
- `record` and `undo`, of a wheel or a cave, add or remove just the work that they're given. The rest
  of the history keeps its order, and the start, the recipe and the other wheels stay as they were.
- `record` refuses only work that's already there or before the start, and in a cave, work that's in
  the future or for an unknown wheel. `undo` refuses only work that isn't there. A refusal changes
  nothing, and no history has the same task twice on a day.
- `Cave.decode` gives back the wheels and the calendar that `Cave.encode` wrote. The command writes files
  in just one function. What it saves there, and that saving keeps the wheels in order, is only tested.

**Correcting a start**
- `redate`, of a wheel or a cave, changes just that wheel's start. Its recipe and work, the order of the
  wheels, the other wheels and the calendar stay as they were.
- A corrected wheel gets the same agendas and plans as one that had that start all along, with the same
  recipe and work.
- It's refused exactly if the wheel has work from before the new start, or in a cave, is unknown. A
  refusal changes nothing, and giving the old start again always brings a wheel back as it was.
- It's only tested that the command corrects all of its wheels or none, and which of them it warns of.

`Wheel.plan` and `Wheel.agenda` always finish, and don't panic unless memory runs out. Elsewhere,
arithmetic and ranges are checked at run time, such as that `date_at` is within the calendar.

Also only tested:
- Which gap is named for a job that waits or for work that broke one, and which of the other clashes
  is reported.
- Reading recipes and DAYs, opening a cave from an earlier version, and refusing a damaged one.
- The command: its dates, all that it prints, and saving, with parallel runs, crashes and a failing
  disk. The history that it keeps is compared with a model, on generated commands.
- That two plans from today or later agree on the days that they share.
- That a wheel that's on time keeps the plan that rules 1 and 3 for giving way give it.

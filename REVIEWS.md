# Reviews

## 2027-01-07, of 55e4440

Three bugs, worst first. None loses recorded work or breaks a gap.

### 1. A job waits for one that's never done, and is lost itself

```json
{"name": "a", "stages": [
  {"task": "turn", "from": 1, "to": 10, "every": 2, "mandatory": 5},
  {"task": "wash", "from": 5, "to": 14, "every": 4},
  {"task": "brush", "from": 11, "to": 13, "every": 7}],
 "gaps": [{"first": "wash", "then": "turn", "days": 2}, {"first": "brush", "then": "wash", "days": 2}]}
```

```console
$ rind add a.json w --on 2026-03-01
$ rind due --on 2026-03-12
To do on 2026-03-12:
w  turn  mandatory 1 of 5, due 10 days ago

Waiting:
w  brush  would delay a wash by the 2-day gap from brush to wash
w  wash   due 6 days ago, would delay a turn by the 2-day gap from wash to turn
```

- **Right answer:** the brushing is to be done on 2026-03-12. The five owed turns take every day through
  03-16, and the wash ends on 03-15, so it can't be done in any case. NOTES.md says "No job waits for one
  that will be dropped before its own day comes", and README.md said that none waits for a job that will
  be dropped while giving way to a third.
- **What it did:** with each day's list recorded, the brushing "would delay a wash" on 03-12, 03-13 and
  03-14, and is then dropped. So is the wash. `plan --from 2026-03-12 --days 30` has the five turns and
  nothing else. If the brushing is recorded on 03-12 anyway, the turns keep their dates.
- Waits for a job that's never done also turned up, rarely, in a recipe with no mandatory turns, and in
  caves with closed days.

### 2. An overdue wash puts a mandatory turn off, past the end of its stage

```json
{"name": "b", "stages": [
  {"task": "turn", "from": 0, "to": 8, "every": 7, "leeway": 1},
  {"task": "turn", "from": 9, "to": 14, "every": 7, "mandatory": 1},
  {"task": "wash", "from": 3, "to": 30, "every": 7}],
 "gaps": [{"first": "wash", "then": "turn", "days": 2}]}
```

```console
$ rind add b.json w --on 2026-03-01
$ rind done turn w --on 2026-03-01
$ rind plan --from 2026-03-07 --days 14
2026-03-07  w  wash  due 3 days ago
2026-03-09  w  turn  due 1 day ago
2026-03-14  w  wash
2026-03-16  w  turn  mandatory 1 of 1
```

- **Right answer:** the wash waits a day, so turn and then wash on 03-08, and the mandatory turn is on
  03-15, the last day of its stage. That's the plan if the turn is recorded on 03-08 instead. README.md
  says that a mandatory turn "goes ahead of brushing and washing", and it said that no wash takes away an
  open day on which one could have been done, "even if that turn's stage is yet to begin".
- **What it did:** it asks for the wash on 03-07, in `due` as well. The optional turn, which wasn't yet
  due, moves to 03-09, and the mandatory one to age 15, outside its stage. Nothing says that it's late.
- NOTES.md's rule for ordering optional tasks gives this order, so the two rules disagree here.

### 3. Removing many wheels from a large cave takes minutes

After `rind add recipes/tomme.json $(seq -f 'w%g' 100000)`, `remove` of 25,000 of them took 54 s, and of
all of them 122 s. It should take about a second: `done turn` of all of them took 0.4 s, and `add` 0.3 s.
Only a warehouse would notice. Emptying a cave of 5,000 took 0.3 s, of 20,000 4.6 s, and of 50,000 30 s.

### For the owner to decide

These follow README.md or NOTES.md, but could hurt.

- **A closed day can push a mandatory turn out of its stage with no warning.** Add a wheel on recipe b
  with `--on 2027-03-01`. `close 2027-03-08` prints nothing, since only an optional turn is due then. But
  the mandatory turn moves from age 14 to 15, and `plan` shows it as if it were on time.
- **`plan --from` a future day supposes that nothing is done until then.** For a tomme added today, next
  week's plan begins `mandatory 1 of 4, due 6 days ago`, where a plan from today has `mandatory 4 of 4` on
  that day, and other dates after it. Someone who prints next week's sheet gets the wrong one.
- **A wheel can't be given a start after its first recorded work.** This is the open question in NOTES.md.
  If both dates are wrong, each such record has to be taken back and typed again.
- **Already decided, and still so:** a closed day can leave a short stage with nothing to do (brush at 0
  to 7 and at 14 to 14, both every 7, with age 7 closed), and more leeway can get a recipe refused (turn at
  3 to 8 every 1 with leeway 2, wash at 1 to 9 every 14 and at 10 to 18 every 14 with leeway 2, and 4 days
  from wash to turn: it passes until the first wash is given a leeway of 2).

### What else was tried

- 60,000 random recipes through `check`, and wheels on the accepted ones through `plan`, with random
  histories and calendars. In 400,000 plans no gap was broken and no work fell on a closed day. In a million
  more, the due dates and mandatory marks agreed with a separate model, and no job waited 25 open days.
- Cave files that are cut short, empty, missing, behind a link or a dangling one, or have a wheel twice. A
  recipe given as the cave, and recipes from a pipe, or with a byte-order mark, a null or a repeated field.
- Names with newlines, escapes, accents, a leading dash or bytes that aren't UTF-8, and names given twice.
  Dates at both ends of the calendar, and odd time zones.
- 57 runs of `done`, `redate` and `close` at once, and killing `done` part of the way through a 50 MB cave.

## 2027-01-07, again, of 24056e4

One new bug, numbered on from those above, since the code hasn't changed. It loses no recorded work and
breaks no gap.

### 4. Being late with one task makes another get lost, though no gap joins them

```json
{"name": "c", "stages": [
  {"task": "turn", "from": 1, "to": 10, "every": 2, "mandatory": 4},
  {"task": "wash", "from": 14, "to": 14, "every": 7},
  {"task": "brush", "from": 14, "to": 60, "every": 7, "leeway": 3}],
 "gaps": [{"first": "wash", "then": "brush", "days": 2}, {"first": "brush", "then": "wash", "days": 1}]}
```

```console
$ rind add c.json ok late --on 2026-03-01
$ for day in 02 04; do rind done turn ok late --on 2026-03-$day; done
$ for day in 06 08; do rind done turn ok --on 2026-03-$day; done
$ rind due --on 2026-03-15
To do on 2026-03-15:
ok    wash
late  turn   mandatory 3 of 4, due 9 days ago
late  brush

Waiting:
ok    brush  inside the 2-day gap from wash to brush
late  wash   inside the 1-day gap from brush to wash
```

- **Right answer:** `late` is washed on 03-15 and brushed on 03-17, as `ok` is. Both jobs are then within
  their leeway, and the owed turns keep their dates, since turning is in no gap. NOTES.md says "When
  optional tasks are in each other's way, the order that leaves the latest of them least late is chosen."
- **What it did:** it asks for the brushing, which could have waited three days, and that shuts out the
  wash on its only day. `late` is never washed, and `plan --from 2026-03-15` doesn't mention the wash.

It needs no mandatory turn, and nobody has to fall behind. One closed Sunday will do:

```json
{"name": "d", "stages": [
  {"task": "turn", "from": 7, "to": 60, "every": 7, "leeway": 2},
  {"task": "wash", "from": 7, "to": 7, "every": 7},
  {"task": "brush", "from": 6, "to": 20, "every": 7}],
 "gaps": [{"first": "wash", "then": "turn", "days": 2}, {"first": "turn", "then": "wash", "days": 1}]}
```

```console
$ rind add d.json w --on 2026-03-02
$ rind close sunday
$ rind plan --from 2026-03-02 --days 12
2026-03-09  w  turn
2026-03-09  w  brush  due 1 day ago
```

- **Right answer:** the wash on Monday 03-09 and the turn on 03-11, as before the `close`. Only the
  brushing was due on the Sunday, and it's in no gap.
- **What it did:** the wash is gone from the plan. If Monday's brushing is recorded first, `due` for that
  same day changes its mind, and asks for the wash in place of the turn.
- It can last. In one random case, a brushing that could have had 03-31 was kept waiting until 04-13, the
  last day of catching up on turns, which shared no gap with it.

### For the owner to decide

These follow README.md or NOTES.md, but could hurt.

- **Canceling a holiday opens its Sundays too.** After `close sunday`, `close 2027-03-10..2027-03-24` and
  `open` of that range, 03-14 and 03-21 are open, and nothing says so. `close sunday` again doesn't help.
  Each date has to be closed by name.
- **Closing the cave on overdue mandatory turns gives no warning.** On 2027-01-07, with a tomme from
  2026-12-26 that was never turned, `close 2027-01-07..2027-01-20` prints nothing. All four turns are put
  off by two weeks, but none is due on a closed day.
- **An overdue optional turn can push a mandatory one out of its stage.** Take just the turn stages of
  recipe b above, a start on 2026-03-01 and a turn that day. Someone who comes in on 03-09 gets the mandatory
  turn on 03-16, after its stage and not marked late. Someone who stays away until 03-10 gets it that day.
- **Without a gap from turn to turn, weekly mandatory turns can fall on four days running.** With turn at 1
  to 28, every 7 and mandatory 4, they're planned so once the stage is over. Turns at ages 1 to 4 also pay
  for all four, with no warning. `due` may then cite "the 1-day gap from turn to turn", which isn't in
  the recipe.
- **One clash doesn't name its cause.** With daily turns at 0 to 10, and then one mandatory turn at 11 to 13,
  every 7, `check` says that the stage "has room for only 0 of its 1 mandatory turn". It doesn't say that
  the turn is counted from the one at age 10.

### What else was tried

- 199,000 plans, each with and without a task that's in no gap. The other two tasks' dates differed in
  1,039, some of them just ties between equally good orders.
- On 3,000 random recipes, with calendars and lapses: `due` agreed with `plan` on 900,000 wheel-days, and
  2,857 warnings about closed days were just those that `plan` implies. In 12,470 clashes, each gap that was
  named was in the recipe. A tomme kept its gaps and mandatory turns under all 127 sets of closed weekdays.
- The program from before the calendar (b5d0ce5) printed the same `due` and `plan` as this one, for old-style
  caves of 4,666 recipes with random work. README.md's library example compiles and runs.
- The cave's permissions, a hard link, a device or a pipe as the cave, unknown fields in it, and a full
  disk for the output. Options given twice, other ways to write dates and numbers, and wheels named `007`.
- `close`, `due`, `plan` and `redate` on 100,000 wheels, and a recipe with 3,285 stages, each took under 4 s.
  Checking three tasks that last for the whole calendar took 8 s.

# Notes

## Open questions about the spec
- **Is "how often" exact?** It's taken to be, so a gap that would put a task off is a clash, unless
  the recipe gives that task leeway. Tasks are never pulled forward to make a recipe fit.
- **Should a recipe pass if only a contrived schedule meets it?** It's refused. The check rehearses
  the planner, which looks one job ahead for each task, and never puts work off just to dodge a clash
  further on. So a recipe with leeway can be refused though some schedule would fit it, and now and
  then more leeway gets a recipe refused that passed with less. The alternative is to search for a
  schedule, and to store it with the wheel.
- **Should an overdue optional turn be skipped just before a mandatory stage?** It's asked for, and
  the mandatory turns are counted from it like any late work. That can push them past their stage.
- **Is a stage with no work in it a clash?** Only if it has mandatory turns. After a wash at age 10,
  a stage from 11 to 14 that washes every 7 days passes, and never asks for one.
- **Should `due` for a past day mind the work that came after?** It shows what was due then, so it can
  list a job that's since been done, or is inside the gap before later work.
- **What is "catching up"?** Mandatory turns keep their usual pace while their stage lasts. Those
  still owed after it come as fast as the minimum gap allows.
- **Do gaps hold between different tasks?** They can: a gap names the task that comes first and the
  one that follows, which may be the same.
- **What if work was really done inside a gap?** It's recorded, with a warning, since a plan made
  from a false history wouldn't be safe. Such a turn counts toward the mandatory ones.

## Rules that must always hold
1. I'm never told to do two tasks closer together than the recipe's minimum gap, however far behind
   I am.
2. A mandatory turn stays on my schedule until I've done it, however old the wheel is.
3. When I do a task late, the next one is counted from the day that I really did it.
4. If my recipe can't be followed, I'm told what clashes before any wheel starts on it.
5. Work that I've recorded is never lost or counted twice.

## Other rules
- The unit is a day, so a task is done at most once a day for each wheel.
- Work can be recorded for any day from the wheel's start to today, in the local time zone. A wheel's
  start may be in the future.
- Tasks on one day count as done in the order that they were recorded.
- Any turn counts as the oldest mandatory one that's owed, if that one's stage has begun.
- When a stage with mandatory turns begins, its first takes the place of any optional turn that's
  still open.
- When optional tasks are in each other's way, the order that leaves the latest of them least late is
  chosen. No job waits for one that will be dropped before its own day comes.
- A wheel keeps its own copy of its recipe, so editing the file affects only wheels added later.
- A cave's file that was edited by hand is refused if a wheel's stages overlap or are out of order, or
  its work is repeated or from before its start. Its recipes aren't checked again for other clashes.
- A command that names several wheels changes all of them or none.
- Wheel names are matched exactly, and `remove` forgets the history too.
- Only `add` creates the cave's file. `due`, `plan` and `history` fail if it's missing.

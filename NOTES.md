# Notes

## Open questions about the spec
None.

## Rules that must always hold
1. I'm never told to do two tasks closer together than the recipe's minimum gap, however far behind
   I am.
2. A mandatory turn stays on my schedule until I've done it, however old the wheel is.
3. When I do a task late, the next one is counted from the day that I really did it.
4. If my recipe can't be followed, I'm told what clashes before any wheel starts on it. It's refused
   only if its stages overlap or are out of order, or if following its plan on time would leave a job
   late, or a stage without its task on any of my lists.
5. Work that I've recorded is never lost or counted twice.
6. A wheel that's in my cave opens and gets its work even if its recipe has an empty stage. A saved
   recipe isn't rehearsed again, even by `redate`.
7. I'm never given work on a closed day. A task that's waiting on one is still on my list on the next
   open day, unless I've done it since, and catching up keeps every gap and every mandatory turn.
8. A wheel whose start I've corrected gets the same lists and plans as one that had that start all
   along, with the same recipe and work. The wheels that I don't name, and the calendar, stay as they were.
9. Two plans that I print together, each beginning today or later, agree on every day that they share.
10. No brushing or wash pushes mandatory turns out of their stage by putting off the optional turn just
    before them.
11. If README.md's first and third rules for giving way make a plan with no late job by themselves, my
    recipe isn't refused for a late job, and I get that plan for as long as I follow it. This outranks
    the other rules for giving way.

## Other rules
### Recipes
- The unit is a day, so a task is done at most once a day for each wheel.
- A stage's `every` is exact but for leeway. Tasks are never pulled forward to make a recipe fit.
- A gap's two tasks may be different or the same.
- A job that leeway carries over from an earlier stage keeps a stage from being empty, even if it only
  waits there. An empty stage's first job is counted from the task's last planned work.
- A wheel keeps its own copy of its recipe, so editing the file affects only wheels added later.

### Recorded work
- Work can be recorded for any day from the wheel's start to today, in the local time zone. A wheel's
  start may be in the future.
- Work that was really done inside a gap is recorded, with a warning. Such a turn counts toward the
  mandatory ones.
- Tasks on one day count as done in the order that they were recorded.
- `redate` may move a start either way, or into the future, and everything then goes by the new start, for
  past days too. It prints nothing but warnings about closed days.

### Mandatory turns
- A turn is owed once its stage has begun, even if it isn't due yet, and is then under `Waiting:`. Any
  turn counts as the oldest one that's owed.
- Mandatory turns that are behind keep their usual pace while their stage lasts, and only catch up
  after it.
- An overdue optional turn is still asked for just before a mandatory stage. Once that stage begins, its
  first turn takes the optional one's place.

### Giving way
- The last optional turn before a mandatory stage doesn't wait for a job on a later day, if one day's
  wait would push a mandatory turn out.
- No job waits for an optional turn that's due on a closed day, if a mandatory one will have taken its
  place by the next open day.
- A wheel keeps its on-time plan in a cave with closed days too, if they make no job in that plan late.
  If that plan would have a late job, all four rules apply from the start, and the recipe is accepted if
  they mend it.

### Closed days
- On a closed day, `due` begins `The cave is closed on DATE.`, and lists the jobs that are due and the
  turns that are owed under `Waiting:`. `done` and `undo` work as usual.
- If a closure outlasts several stages of a task, the job that's listed after it is the oldest one.
- Weekdays are written in full, in lower case.
- Closing the seventh weekday is refused even if some dates have been opened.
- A wheel is warned of even if the command changed nothing for it. A turn that would be planned after
  9999-12-31 is in no plan, so it gets no warning.

### The command and its file
- A command that names several wheels changes all of them or none.
- Wheel names are matched exactly. Wheels are listed in the order that they were added, except that `plan`
  lists named ones as they're named.
- Only `add` creates the cave's file. Every other command that uses a cave fails if it's missing.
- A cave's file with no calendar in it is open every day.
- A cave's file that was edited by hand is refused if a wheel's stages overlap or are out of order, or
  its work is repeated or from before its start. So is one whose calendar has all seven weekdays
  closed, or a list of dates that are repeated or out of order.
- A command that needs today's date fails, and saves nothing, if the local time zone is unknown. `plan`
  and `done` always need it. `add`, `redate`, `close` and `open` need it if they leave any day closed.

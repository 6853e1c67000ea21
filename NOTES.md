# Notes

## Open questions about the spec
None.

## Rules that must always hold
1. I'm never told to do two tasks closer together than the recipe's minimum gap, however far behind
   I am.
2. A mandatory turn stays on my schedule until I've done it, however old the wheel is.
3. When I do a task late, the next one is counted from the day that I really did it.
4. If my recipe can't be followed, I'm told what clashes before any wheel starts on it.
5. Work that I've recorded is never lost or counted twice.
6. If my recipe is accepted and I work on time, each stage's task is on my list at least once during
   that stage.
7. A recipe with no empty stage is refused only if its stages overlap or are out of order, or if
   following its plan on time would leave a job late.
8. Wheels already in my cave still open and get the same work, even if their recipe has an empty stage,
   except where rule 14, rule 15 or the rules for giving way say otherwise.
9. I'm never given work on a closed day, and catching up afterwards keeps every gap and every
   mandatory turn.
10. A task that's waiting on a closed day is still on my list, to do or waiting, on the next open day,
    unless I've done it since.
11. A cave with no closed days gets just the answers that it got before there was a calendar, with
    the same exceptions as rule 8.
12. A wheel whose start I've corrected gets the same lists and plans as one that had that start all
    along, with the same recipe and work.
13. Correcting a start leaves the wheels that I don't name, and the calendar, as they were.
14. Two plans that I print together, each beginning today or later, agree on every day that they share.
15. No brushing or wash pushes mandatory turns out of their stage by putting off the optional turn just
    before them.
16. A recipe that was accepted is still accepted, and has the same plan if I work on time with no closed
    days. This outranks the rules for giving way.

## Rules for giving way
- A brushing or wash gives way to the last optional turn before a mandatory stage if going first would
  leave fewer mandatory turns inside that stage, even if waiting saves only some of them. Nor does that
  turn wait for a job on a later day, if one day's wait would do the same harm.
- When optional tasks are in each other's way, the order that leaves the latest of them least late is
  chosen, and if that's a tie, the next latest decides, and then the third. Each is counted on the open
  day that it would really get, and its lateness in calendar days from the end of its leeway.
- A brushing or wash gets that day once the mandatory turns that are already owed have had theirs. It may
  fit between two of them. A turn is owed once its stage has begun, even if it isn't due yet.
- No job waits for one that will be dropped before that day comes.
- No job waits for an optional turn that's due on a closed day, if a mandatory one will have taken its
  place by the next open day.
- Rule 16 is kept by leaving a wheel on its on-time plan, as README.md says. That goes for a cave with
  closed days too, if they make no job in that plan late. A recipe whose on-time plan would have a late
  job gets all of these rules from the start, and is accepted if they mend it.

## Other rules
- The unit is a day, so a task is done at most once a day for each wheel.
- "How often" is exact but for leeway. Tasks are never pulled forward to make a recipe fit.
- An empty stage is reported only if the recipe has no other clash. Of several, the one that's listed
  first in the recipe is named.
- Work can be recorded for any day from the wheel's start to today, in the local time zone. A wheel's
  start may be in the future.
- `plan` needs today's date even with `--from`, so it fails if the local time zone is unknown.
- A start can be corrected to any date up to the day of the wheel's first recorded work, and to any
  date at all if it has none, so no wheel has work at a negative age. The other rules then go by the new
  start, for past days too.
- Work that was really done inside a gap is recorded, with a warning. Such a turn counts toward the
  mandatory ones.
- A gap's two tasks may be different or the same.
- Tasks on one day count as done in the order that they were recorded.
- Any turn counts as the oldest mandatory one that's owed, if that one's stage has begun.
- Mandatory turns that are behind keep their usual pace while their stage lasts, and only catch up
  after it.
- An overdue optional turn is still asked for just before a mandatory stage. The mandatory turns are
  counted from it like any late work, which can push them past their stage.
- When a stage with mandatory turns begins, its first takes the place of any optional turn that's
  still open.
- If a closure outlasts several stages of a task, the job that's listed after it is the oldest one.
- A turn that's owed but not yet due is under `Waiting:` on a closed day, as on any other.
- Weekdays are written in full, in lower case. Once a date has been named in `close` or `open`, it
  never goes by its weekday again.
- Closing the seventh weekday is refused even if some dates have been opened.
- `close` and `open` warn of every wheel that's affected, even if it was before. A turn that would be
  planned after 9999-12-31 is in no plan, so it gets no warning.
- `redate` warns of a named wheel even if its start doesn't change.
- A wheel keeps its own copy of its recipe, so editing the file affects only wheels added later.
- A cave's file that was edited by hand is refused if a wheel's stages overlap or are out of order, or
  its work is repeated or from before its start. So is one whose calendar has all seven weekdays
  closed, or a list of dates that are repeated or out of order.
- A saved cave's recipes aren't rehearsed again, even by `redate`, so no other clash is reported for
  them.
- A command that names several wheels changes all of them or none.
- Wheel names are matched exactly, and `remove` forgets the history too.
- Only `add` creates the cave's file. Every other command that uses a cave fails if it's missing.

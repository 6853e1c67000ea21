# Notes

## Open questions about the spec
- **Is "how often" exact?** It's taken to be, so a gap that would put a task off is a clash, unless
  the recipe gives that task leeway. Tasks are never pulled forward to make a recipe fit.
- **What is "catching up"?** Mandatory turns keep their usual pace while their stage lasts. Those
  still owed after it come as fast as the minimum gap allows.
- **Do gaps hold between different tasks?** They can: a gap names the task that comes first and the
  one that follows, which may be the same.
- **What if work was really done inside a gap?** It's recorded, with a warning, since a plan made
  from a false history wouldn't be safe. Such a turn counts toward the mandatory ones.

## Rules that must always hold
1. I'm never told to do two tasks closer together than the recipe's minimum gap, however far behind
   I am.
2. A mandatory turn stays on my schedule until I've done it, however old the wheel is.
3. When I do a task late, the next one is counted from the day that I really did it.
4. If my recipe can't be followed, I'm told what clashes before any wheel starts on it.
5. Work that I've recorded is never lost or counted twice.

# Notes

## Open questions about the spec
- **Two promises collide when a run is late and a hold has begun since the deadline.** Punctual runs
  would already have reduced the field, but now it's held. The hold wins, because a reduction can't
  be undone. The late record catches up at the first run after the hold ends.
- **Does a hold suspend the clock, or only the reduction?** Both are common, so each field says which:
  `paused_by` stops its clocks, and `held_by` lets them run.
- **Is "a month" a calendar month?** Here a limit is a fixed length of time, such as 30 days.
  Calendar months would need a time zone, and have no clear meaning for a clock that's been paused.
- **Does "only the town for a year" count from the event, or from the end of the first month?** From
  the event. Every limit names its own.

## Rules that must always hold
1. A field never regains detail.
2. A held field is never reduced.
3. Nothing is reduced before its time, and nothing that's free of holds is kept past it.
4. Given the same events and holds, one late run produces the same record as many punctual ones, in
   every field that isn't held at that moment.
5. Nothing becomes due before the reported next time.
6. Under a policy that was accepted, a copy never keeps detail longer than its source.

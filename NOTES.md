# Notes

## Open questions about the spec
- **Should rule 6 reach across a change of policy?** A label from day 400 reveals a name from day 0,
  which is kept for good, and is replaced on day 500. If the name is then given a limit, the record
  is still valid, and the label can keep the old name for up to 400 days past that name's time. A
  record doesn't say what a copy was made from, so for now rule 6 is about one unchanging policy.

The owner has settled these:
- **A hold wins over a late run.** If one has begun since the deadline, the late record keeps what
  punctual runs would have reduced, and catches up at the first run that's free of holds and graces.
- **Both kinds of hold stay.** `paused_by` stops a field's clocks, and `held_by` lets them run.
- **Limits are fixed lengths,** such as 30 days, and not calendar months. Each counts from its own
  event, and not from the end of the stage before.
- **A value that can't be coarsened is kept,** in the last stage that it reached, until it's mended or
  due for removal, and each run reports a failure. The exception is a stuck copy, under rule 6. The
  other fields go on time, and a source never waits for its copy.
- **The next time doesn't allow for another try.** The caller has to run a failed record again sooner.
- **An unknown name stops a whole record,** since it may be a misspelled hold or restart. So a field
  that's retired stays declared, with a zero limit on its last stage that doesn't wait.
- **Fields that reveal each other, or themselves, are set by hand.** A copy needs its sources, so
  `store` can't fill the first of them, or give them a new date if they count toward each other's.
- **A copy may not have a longer grace than its source,** since it would keep detail that its source
  had lost. It's accepted if no hold protects the copy, or if the source's detail is kept for good.

## Rules that must always hold
A field is *held* while it's under a hold that it names, and during its grace after each one.

1. No run gives back detail or changes a value's date. Only a new value puts a field back in an
   earlier stage.
2. A held field is never reduced, and no plan names a field that's held in any given record with
   that id.
3. Nothing is reduced before its time, except a stuck copy under rule 6. Nothing that's free of holds
   and graces is kept past its time, unless `coarsen` fails on its own value. Even that doesn't put
   off its removal.
4. Given the same dates, events and holds, one late run produces the same record as many punctual
   ones, in every field that isn't held at that moment, even when runs fail.
5. Nothing becomes due before the reported next time.
6. A copy never keeps detail past the time of the value that it was made from, however late it was
   stored, and even if that value has been replaced. Once the time is up for a source's stage, by the
   copy's date or the source's, no run on a valid record leaves an unheld field in a stage that
   reveals it, whatever `coarsen` does. A copy that's stuck in that stage, or before it, is removed.
7. No limit counts time from before a value's date.
8. A copy is as old as the oldest value that it was made from, among the sources that count. One
   counts unless all that the copy reveals of it is kept for good. A record in which a copy is dated
   later than a source that counts is refused. An undated value is older than any dated one.
9. Whatever moment it's given, storing never loses a value that's held then or later, or that's newer
   than its replacement. It reduces nothing and touches no other field. A refusal changes nothing,
   and never shows a value.
10. A grace never stops a clock, and makes no difference to a field that doesn't have one.
11. The reductions that a run reports as made are exactly its changes to the record, even if it
    fails.

## Other rules that a user would notice
- A limit expires at exactly its deadline. A restart at that same moment is too late.
- A hold covers the moment that it begins, and not the moment of its release. So one that begins at
  a deadline protects the field, though it no longer pauses that limit.
- A grace covers the moment of release, and not the moment when it ends. It follows even a hold that's
  released as it begins, and one that was released before the policy had the grace.
- A limit that runs out under `held_by`, or in a grace, stays expired. A later restart doesn't save it.
- A source's grace doesn't keep its copies, or let a new one be made once the source's time is up.
- A limit expires only once for a value. An undated value that's put in an expired field is reduced
  at the next run.
- A restart does nothing to a clock that hasn't started. A clock that never starts never expires, and
  a date alone doesn't start one.
- Events, holds and values that are dated in the future count toward the next time, but not toward
  what's due. So not even an erasure removes a value before its date.
- A copy takes its date from the sources that count even if that's after the moment of storing.
- Storing is refused for an invalid record even if the new value would have mended it.
- If there are several reasons not to store, the first in README.md's list is given. A copy's sources
  are tried in the order that they're declared.
- A field that's ahead of its schedule stays where it is. Reducing a source by hand doesn't reduce
  its copies, so record an event that both have a limit on.
- A kind of hold that's in both of a field's lists pauses its clocks.
- A deadline beyond the last Moment never comes, and a grace that would end beyond it never ends.
- If a record both repeats an id and has another problem, `plan` reports the repeat.
- A policy is also refused for a repeated field or stage, a field with no stages, a negative limit
  or grace, an undeclared event or hold, a declared hold that no field names, or a limit that a later
  stage's always comes before. A limit that waits doesn't always come before one that doesn't.
- If two fields share a name, only the last is checked as a copy or a source.
- The check on copies assumes that events can come in any order, and matches limits one to one. So it
  may refuse a copy that's safe in practice. Giving the copy the limit that's named mends that.

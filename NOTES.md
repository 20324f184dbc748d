# Notes

## Rules that must always hold
A field is *held* while it's under a hold that it names, and during its grace after each one.

1. No run gives back detail or changes a value's date. Only a new value puts a field back in an
   earlier stage.
2. A held field is never reduced, even if it was overdue when the hold began, and no plan names a
   field that's held in any given record with that id.
3. Nothing is reduced before its time, except a stuck copy under rule 6. Nothing that's free of
   holds and graces is kept past its time, unless `coarsen` fails on its own value, and even that
   doesn't put off its removal. No limit counts time from before a value's date, and no grace stops
   a clock.
4. Given the same dates, events and holds, one late run produces the same record as many punctual
   ones, in every field that isn't held at that moment. That's so even when runs fail, as long as
   `coarsen` always fails on the same values.
5. Nothing becomes due before the reported next time.
6. Under one unchanging policy, a copy never keeps detail past the time of the value that it was
   made from, however late it was stored, and even if that value has been replaced. Once the time is
   up for a source's stage, by the copy's date or the source's, no run on a valid record leaves an
   unheld field in a stage that reveals it, whatever `coarsen` does. A copy that's stuck in that
   stage, or before it, is removed.
7. A copy is as old as the oldest value that it was made from, among the sources that count. One
   counts unless all that the copy reveals of it is kept for good. A record in which a copy is dated
   later than a source that counts is refused. An undated value is older than any dated one.
8. Whatever moment it's given, storing never loses a value that's held then or later, or that's
   newer than its replacement. It reduces nothing and touches no other field. A refusal changes
   nothing, and never shows a value.
9. The reductions that a run reports as made are exactly its changes to the record, even if it
   fails.

## Other rules that a user would notice
**Limits**
- A limit is a fixed length, such as 30 days, and not a calendar month. It counts from its own
  event, and not from the end of the stage before.
- A limit expires at exactly its deadline, and only once for a value. A restart at that moment or
  later is too late, even if a hold or a grace has kept the field. An undated value that's put in an
  expired field is reduced at the next run.
- Neither a restart nor a date starts a clock, and a clock that never starts never expires.
- A deadline beyond the last Moment never comes, and a grace that would end beyond it never ends.
- Events, holds and values that are dated in the future count toward the next time, but not toward
  what's due.
- A field that's ahead of its schedule stays where it is. Reducing a source by hand doesn't reduce
  its copies, so record an event that both have a limit on.

**Holds**
- A hold covers the moment that it begins, and not the moment of its release. So one that begins at
  a deadline protects the field, though it no longer pauses that limit.
- A grace covers the moment of release, and not the moment when it ends. It follows even a hold
  that's released as it begins, and one that was released before the policy had the grace. A
  source's grace doesn't keep its copies.
- A kind of hold that's in both of a field's lists pauses its clocks.

**Plans and reports**
- Both list their reductions in the order of the records and their fields. A report lists a stuck
  copy that's removed as a removal, and leaves what was in the caller's list already.

**Storing and refusals**
- A copy takes its date from the sources that count even if that's after the moment of storing.
- Storing is refused for an invalid record even if the new value would have mended it.
- If there are several reasons not to store, the first in README.md's list is given. A copy's
  sources are tried in the order that they're declared.
- `plan` reports the first record that has any problem. Ids are compared exactly, and a repeat
  counts against the later record, ahead of any other problem that it has.
- A policy is also refused for a repeated field or stage, a field with no stages, a negative limit
  or grace, an undeclared event or hold, a declared hold that no field names, or a limit that a
  later stage's always comes before. A limit that waits doesn't always come before one that doesn't.
- If two fields share a name, only the last is checked as a copy or a source.
- The check on copies assumes that events can come in any order, and matches limits one to one. So
  it may refuse a copy that's safe in practice. Giving the copy the limit that's named mends that.

# Reviews

## 2027-01-09, at eefc915
**No bug found.** I used the package from a separate program, added as README.md says, and tried:
- 100,000 random policies, with copies, dates, waiting, restarts, pauses, graces and many ties. Each
  of the 66,519 that were accepted got 12 runs, plans and stores, with `coarsen` failing at random,
  and half didn't know of later events and holds. Every answer agreed with a separate model.
- The first and last Moments, the longest grace, an odd id, a record saved as JSON and read back,
  `()` and floats as values, and README.md's two programs.
- Sizes. A million records plan in 1.5 s, or 4 s with 1,000 kinds of event. A record with 50 fields,
  a million events and 100,000 holds takes at most 2.2 s, whether they're tied, reversed or mixed.
  Refusing a policy takes time by the square of its bad copies, but only 3 s for 40,000.

### For the owner to decide
I saw each of these. They follow the written rules, but could hurt a user, and the worst come first.
Unless one says otherwise, values are dated day 0, and limits count from a delivery on day 0. An
address is exact until day 30, and a town until day 365 or an erasure. A lawsuit keeps it, with a
grace of 14 days. A location reveals the exact address until day 30, and is then a region.

1. **A backdated `store` destroys a held value.** A lawsuit begins on day 10 and has no end. Storing
   an address at day 12 is refused, but storing it at day 9, when the customer sent it, replaces the
   held one without a word. One argument is both the value's date and the moment at which holds are
   checked. Should a hold that the record shows after that moment refuse it too?
2. **Declaring a copy that was overlooked stops its records from aging.** Store a location on day 1,
   under a policy that lacks its `reveals`, and then mend the policy. Every call now refuses that
   record, as "location is dated later than its source address". Despite an erasure on day 5, both
   fields are still exact on day 4000. The caller has to set the copy's date by hand, and README.md
   doesn't warn of it. Should it, or should such a copy age from its source's date?
3. **One passing fault can lose a copy for good.** `coarsen` fails on the location on day 30 only.
   That run removes it, while a single late run on day 31 leaves the region. So rule 4 in NOTES.md
   ("even when runs fail") needs a `coarsen` that always fails on the same values. Is that enough?
4. **A wrong date defeats an erasure.** An address that's stored at day 36,500 by mistake survives
   an erasure on day 5. The run on day 400 succeeds, and keeps it exact. Should a run report a value
   that's dated in the future?
5. **A new copy can be removed as soon as it's stored.** A label reveals a name that's kept for good,
   and an address that lasts 30 days from a delivery that it waits for. The customer moves on day
   400. The new label takes the name's date of day 0, so that day's run removes it, though the
   address stays. Should a source that's kept for good count toward a copy's date?
6. **Deleting a hold skips the grace.** On day 400, a lawsuit with `until` day 400 keeps the address
   until day 414. With the hold deleted instead, the same run removes it. The package can't tell, so
   only README.md's warning guards against it.
7. **Exact detail can stay for good.** An address that `coarsen` fails on is still exact on day 4000
   if its town has no limit, though each run fails. So is one whose only limit waits for a delivery
   that never comes, and those runs succeed. Should a policy with no backstop be refused?
8. **A kind of hold can't simply be retired.** Take "lawsuit" off every field. If it's still declared,
   the policy is refused. If it isn't, so is every record that has a lawsuit, even one released long
   ago, and none of its fields age. README.md only says how to retire a field.

Two more are already in NOTES.md, and behave as it says: a hold that begins on day 31 keeps the exact
address if the run on day 30 was missed, and a copy with a longer grace than its source is refused.

## 2027-01-09, at c26eab8
**No bug found.** I looked where the review above didn't, again from a separate program, and tried:
- Three callers through 60 days of stores, events, backdated events, holds and stuck values, under
  each of 57,511 random policies with copies. One ran daily. One ran only at the next time, on a
  change, or the day after a failure. One made a plan's reductions itself, as README.md says. They
  had the same fields every day, and agreed on which stores to refuse.
- A `coarsen` that prints, reads a file, edits a variable, fails with two types or ages another
  record. Also 200 tasks that share a policy and sleep in `coarsen`, storing a record's own value,
  empty and lookalike names, the text of extreme limits, and changing a `Policy` from outside, which
  doesn't compile. `stet release` passes for the package and a caller, as does `stet prove deps`.
- Other sizes. A 500 MB value, or a field that's run through 10,000 stages, takes under a second.
  Three things grow faster, but only matter at unlikely sizes. Planning a million records that have
  no holds takes 0.5 s if their five fields name one kind of hold, 4 s for 100 kinds and 26 s for
  1,000. Filling 10,000 fields by `store` takes 3 s. Checking a valid policy in which each field has
  its own event and hold takes time by the square of the fields, which is 0.9 s for 20,000.

### For the owner to decide
I saw each of these, and none breaks a written rule. The worst come first. The address and the
location are as above, except that the limit from an erasure waits.

9. **A shorter limit removes an active customer's data.** An email is kept for 365 days since the
   last login. The customer logs in on day 0, and then daily from day 200 to day 2000. Cut the limit
   to 180 days, and the run on day 2000 removes the email, since the old gap now counts as an expiry.
   README.md's "since the last login" doesn't suggest that. Should it warn of this?
10. **A new policy doesn't wake old records.** A name that's kept for good has no next time. Retire
    it, and the next run removes it. But README.md only says to run a record at its next time, or
    when its fields, events or holds change, so that run may never come. Should it also say to run
    every record when the policy changes?
11. **Storing the same value again undoes an erasure.** There's an erasure on day 5. A second later,
    before any run, a sync stores the same address again. The run on day 6 keeps it exact, and the
    erasure never applies. With no erasure, a nightly sync keeps it exact on day 4000, though there's
    a run after each store. Should README.md say to store only a value that's really new? Should
    `store` refuse to replace one that's due for removal?
12. **A failed run never says what it removed.** The record also has a phone that lasts 30 days. On
    day 30, `coarsen` fails on the address. The phone is removed, but `age` returns no plan, and the
    next try lists only the address. A caller that logs removals or deletes files from `age`'s answer
    misses the phone for good. Should README.md say to compare the fields before and after?
13. **A slow copy outlives what it was made from.** A location is worked out from the first address,
    and stored on day 29, just after a second address. It takes the new date, so it's exact until day
    59 and not day 30. With an erasure between the two addresses, it survives that too. README.md
    warns of this, but `store` can't tell. Should it take the dates that the copy was made from?
14. **An older value replaces a newer one.** With no hold, store an address at day 12, and then a
    delayed one at day 9. The newer one is lost without a word. Should that be refused? See case 1.
15. **Trimming a record by hand has no guard.** There's no call to delete a value, and taking the
    address out of `fields` on day 2 ignores a lawsuit and leaves its location until day 30. Clear
    the old events instead, and the address is still exact on day 4000, with no failure and no next
    time. Only a comment on `Record` says to keep every event. Should README.md say so?
16. **README.md's way to retire a field can be refused.** A label that a lawsuit keeps reveals a name
    that's kept for good, and that no hold protects. Give both the zero limit, and the failure is "the
    hold lawsuit keeps label, but not its source name". Taking that hold off the label would let it
    go during a lawsuit. Should README.md say to add the copy's holds and grace to its source?

The owner has since settled cases 1, 5, 10, 12 and 14, and README.md says what happens in each now.

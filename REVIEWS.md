# Reviews

## 2027-01-09, at eefc915
**No bug found.** I used the package from a separate program, added as README.md says, and tried:
- 100,000 random policies, with copies, dates, waiting, restarts, pauses, graces and many ties. Each
  of the 66,519 that were accepted got 12 runs, plans and stores, with `coarsen` failing at random,
  and half didn't know of later events and holds. Every answer agreed with a separate model.
- The first and last Moments, the longest grace, an odd id, a record saved as JSON and read back,
  `()` and floats as values, and README.md's two programs.
- Sizes. A million records plan in 1.5 s, or 4 s with 1,000 kinds of event. A record with 50 fields,
  a million events and 100,000 holds takes at most 2.2 s, whether they're tied, reversed or mixed.
  Refusing a policy takes time by the square of its bad copies, but only 3 s for 40,000.

### For the owner to decide
I saw each of these. They follow the written rules, but could hurt a user, and the worst come first.
Unless one says otherwise, values are dated day 0, and limits count from a delivery on day 0. An
address is exact until day 30, and a town until day 365 or an erasure. A lawsuit keeps it, with a
grace of 14 days. A location reveals the exact address until day 30, and is then a region.

1. **A backdated `store` destroys a held value.** A lawsuit begins on day 10 and has no end. Storing
   an address at day 12 is refused, but storing it at day 9, when the customer sent it, replaces the
   held one without a word. One argument is both the value's date and the moment at which holds are
   checked. Should a hold that the record shows after that moment refuse it too?
2. **Declaring a copy that was overlooked stops its records from aging.** Store a location on day 1,
   under a policy that lacks its `reveals`, and then mend the policy. Every call now refuses that
   record, as "location is dated later than its source address". Despite an erasure on day 5, both
   fields are still exact on day 4000. The caller has to set the copy's date by hand, and README.md
   doesn't warn of it. Should it, or should such a copy age from its source's date?
3. **One passing fault can lose a copy for good.** `coarsen` fails on the location on day 30 only.
   That run removes it, while a single late run on day 31 leaves the region. So rule 4 in NOTES.md
   ("even when runs fail") needs a `coarsen` that always fails on the same values. Is that enough?
4. **A wrong date defeats an erasure.** An address that's stored at day 36,500 by mistake survives
   an erasure on day 5. The run on day 400 succeeds, and keeps it exact. Should a run report a value
   that's dated in the future?
5. **A new copy can be removed as soon as it's stored.** A label reveals a name that's kept for good,
   and an address that lasts 30 days from a delivery that it waits for. The customer moves on day
   400. The new label takes the name's date of day 0, so that day's run removes it, though the
   address stays. Should a source that's kept for good count toward a copy's date?
6. **Deleting a hold skips the grace.** On day 400, a lawsuit with `until` day 400 keeps the address
   until day 414. With the hold deleted instead, the same run removes it. The package can't tell, so
   only README.md's warning guards against it.
7. **Exact detail can stay for good.** An address that `coarsen` fails on is still exact on day 4000
   if its town has no limit, though each run fails. So is one whose only limit waits for a delivery
   that never comes, and those runs succeed. Should a policy with no backstop be refused?
8. **A kind of hold can't simply be retired.** Take "lawsuit" off every field. If it's still declared,
   the policy is refused. If it isn't, so is every record that has a lawsuit, even one released long
   ago, and none of its fields age. README.md only says how to retire a field.

Two more are already in NOTES.md, and behave as it says: a hold that begins on day 31 keeps the exact
address if the run on day 30 was missed, and a copy with a longer grace than its source is refused.

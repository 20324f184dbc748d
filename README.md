# ageout
A company may want a customer's exact address for a month, only the town for a year, and nothing
afterward. This Stet package coarsens and removes a record's fields on schedules like that.

You write a *policy*, which gives each field's stages, the events that start their clocks, and the
holds, such as a lawsuit, that protect them. Given a record and the time, the package makes the
reductions that are due, and says when to look again. It also refuses a policy in which a *copy*,
which is a field that's derived from another, could keep detail longer than its *source*. It reads
no clock and saves nothing, so read the [warnings](#warnings) on what it leaves to you.

## Aging a record
Add the package to your project with `stet add PATH/TO/THIS/FOLDER local/ageout`. Then put this in
src/main.stet, and run it with `stet run src/main.stet`.

```stet
import local/ageout { Event, Field, Kept, Limit, Policy, Record, Stage, days }

data NoTown {}

// Returns a field's value for a stage, given its value for the stage before.
fn coarsen(_field: Str, _stage: Str, address: Text) -> Text {
  (_, town) = address.cut_last(',')
  (town else fail NoTown {}).trim()
}

fn main() {
  // The exact address for a month, only the town for a year, and nothing afterward.
  address = Field {
    name: "address",
    stages: [
      Stage { name: "exact", limits: [Limit { keep: days(30), after: "delivered" }] },
      Stage { name: "town", limits: [Limit { keep: days(365), after: "delivered" }] },
    ],
    held_by: ["lawsuit"],
  }
  policy = Policy(events: ["delivered"], holds: ["lawsuit"], fields: [address])

  now = Clock.now()
  var order = Record<Text> {
    id: "order 1042",
    fields: Map.of_pairs([("address", Kept<Text> { stage: "exact", value: "4 Mill Lane, Ely" })]),
    events: [Event { name: "delivered", at: now - days(40) }],
  }

  next = policy.age(edit order, now, coarsen).next catch NoTown(_) {
    // The other fields are up to date, so carry on and save the record. But a plan's next time
    // doesn't allow for another try, and may be a year away or none, so try again sooner.
    Log.line("can't coarsen a field of {order.id}")
    retry = now + 1h
    min(policy.plan_record(order, now).next else retry, retry)
  }

  Console.print(order.fields["address"].value)
  if next is some(moment) { Console.print("look again in {(moment - now) / 1h} hours") }
}
```

It prints `Ely`, and then `look again in 7800 hours`. demo/main.stet is a longer example, with a
restarted clock, a hold and a copy.

| Call | What it does |
|-|-|
| `Policy(events, holds, fields)` | It checks a policy, or fails with `InvalidPolicy`, which lists every problem. |
| `policy.age(edit record, now, coarsen)` | It makes the reductions that are due, and returns them with the next time. This is called a *run*. |
| `policy.age_and_report(edit record, now, coarsen, edit made)` | It's the same run, but it also adds the reductions that it really made to the list `made`, even if it then fails. |
| `policy.plan(records, now)` | It returns what's due and the next time, and changes nothing. It never reads a value, so a `Record<()>` will do. |
| `policy.plan_record(record, now)` | It plans one record, so that a bad one needn't stop the rest. |
| `policy.store(edit record, field, value, now)` | It puts a new value in a field, with a date from which it ages. |

The last five fail with `InvalidRecord` if a record has a field, stage, event or hold that the
policy doesn't know, a hold that ends before it begins, or a copy that's dated later than a source
that counts toward its date. `plan` also refuses a repeated id.

## Writing a policy
- **Stages** go from the most detail to the least, and the field is removed when the last ends. A
  stage's *time is up* when any of its limits expires, or any limit of a later stage. So to erase a
  field on request, add `Limit { keep: 0s, after: "erasure" }` to its *last* stage. A stage with no
  limit on it or on a later one is *kept for good*.
- **A limit's clock** starts at the first event named `after`, or at the value's date if that's
  later. With `waits: true`, it starts at the first such event at or after the date. Each event in
  `restarted_by` sets it back to zero, unless it has already expired. For "since the last login",
  name the login in both.
- **Holds** are on a record, and protect the fields that name their kind, even from an erasure.
  Under `held_by` the clocks keep running, and under `paused_by` they stop.
- **A grace,** such as `grace: days(14)`, protects a field for that long after each of its holds,
  which leaves time for an appeal. Its clocks run meanwhile. A field is *held* both under a hold and
  in its grace, and it catches up at the first run after that. By default it has no grace.
- **A copy** says in each stage what it gives away, as in
  `reveals: [Source { field: "address", stage: "exact" }]`. For each limit that can end the source,
  it needs one from the same event that's no longer, has no other restarts, and waits only if the
  source's does. It can't be held or paused by anything that doesn't do the same to the source, and
  if any hold protects it, its grace can't be longer than the source's. The source has to be in the
  policy, but detail that's kept for good asks nothing more of a copy.

## Storing a value
A value's `date` says when it was collected, and coarsening keeps it. So an address that's stored on
day 400 gets its own 30 days, though the record's first delivery was long ago. An undated value is
older than any dated one, so its clocks start at their first events, whether or not they wait.

`store` puts a value in the field's first stage, and dates it at the moment that you give. But a
copy takes the earliest date among the sources that *count*, if any do. Each source that any of its
stages reveals counts, unless all that the copy reveals of it is kept for good. `store` reduces
nothing and touches no other field, so run the record afterward.

It refuses in these cases, with a `CannotStore` unless the record is invalid.
- The policy has no such field.
- The record is invalid.
- The field has a value that's held at that moment or at any later one. An empty field may be
  filled, and the hold then protects the new value.
- The field is a copy, and a source is absent, or is past a stage that the copy reveals, or that
  stage's time is up by the source's own date. That's so even if the source is held, or doesn't
  count.
- The field counts toward the date of a copy that would then be dated later than it.
- The field has a value with a later date than the new one would get.

## When `coarsen` fails
The field stays in the last stage that it reached, and `age` passes on the first failure once the
other fields are done. But a *stuck copy* is removed if that stage, or a later one, reveals a source
whose time is up. That's judged by the source's limits, restarts and pauses, but from the copy's
date, and even if the source is held, replaced or absent. A held copy isn't touched, and a copy of
the removed field keeps to its own schedule. The run still fails, so that the loss is noticed.

## Warnings
### Running records
- **Save each record after a run, even one that fails,** with each field's stage and date. Run it
  again at the next time, and whenever its fields, events or holds change.
- **Try a failed record again sooner.** The next time assumes that every reduction was made, so
  after a passing fault on day 30, waiting for it would keep the exact address until day 365.
- **One failure can remove a stuck copy.** Give it a shorter limit than its source if you want time
  to try again.
- **Use `age_and_report` to log removals, or to act on them.** An `age` that fails returns no plan,
  and the next try won't list what it removed.
- **A record that's refused doesn't age at all,** since an unknown name may be a misspelled hold.
- **If you make a plan's reductions yourself,** do it in the transaction that read the records, or a
  hold or a new value could arrive in between. Give each record its own id, since ids are only
  compared within one call. Coarsen through each stage in `via` and then to `to`, or remove the
  field if `to` is none, and keep the value's date. A plan never lists the removal of a stuck copy,
  so then call `age` with the same `now` and a `coarsen` that always fails, and save what's left.

### Keeping records
- **Keep every event.** Without the one that starts its clock, a value stays for good, and no run
  fails.
- **Release a hold by setting its `until`, and leave it in the record.** A hold that's deleted has
  no grace, and a backdated release has less.
- **Setting or deleting a value by hand heeds no hold,** and deleting one leaves its copies.
- **Store only a value that's really new.** Storing the same one again gives it a fresh clock, and
  undoes an erasure that waits.
- **Make a copy from the values that the record has now,** since those are the dates that it gets.
- **An old source with any limit counts, and can make a new copy due at once.** A label that reveals
  a name from day 0 is dated day 0, even if the name's only limit is from an erasure.
- **A future hold blocks replacing a value,** from the time that it's entered.
- **Correct a mistaken future date by hand,** in the value and in each copy that took it. No run
  touches a value before its date, even for an erasure, and `store` won't put an older one there.
- **Set the values by hand for fields that reveal each other, or themselves.** `store` can't fill
  the first of them. Unless what they reveal is kept for good, it can't give them a new date either,
  and they need the same date. To store them, have only the derived one declare what it reveals.

### Writing and changing a policy
- **A limit that waits may never start,** as when a delivery is canceled. Add a *backstop*, which is
  a limit that doesn't wait, from an event that every record has. Put it on the field's last stage.
- **Let a limit from an erasure wait if a customer may come back.** Otherwise the old erasure
  removes each new value at the next run.
- **Run every record whenever the policy changes,** even those that have no next time.
- **A shorter limit counts old gaps between restarts,** so it can remove an active customer's data.
- **A kind of hold can't be dropped from the policy while any record has one,** even a released one.
- **A new `reveals`, or a limit on a source that was kept for good, can make records invalid.**
  First give each copy that's dated later than such a source that source's date, and do the same for
  the copy's own copies. If the source has been replaced, nothing shows how old the copy's detail
  really is, and the copy can outlast the old value's time.
- **To retire a field, keep it declared,** with the same stages, or every record that still has it
  is refused. Give its last stage a zero limit that doesn't wait, from an event that all those
  records have, and take the longer limits from that event off its earlier stages. Give its copies
  the zero limit too. If it was kept for good, also give it its copies' holds and grace, and correct
  their dates as above. Then run every record.
- **Some large policies are slow.** Checking one takes time by the square of its fields, if each has
  its own event and hold. Planning slows with the kinds of hold that fields name.

## What's proved
**Holds**
- No run changes a held field, and no plan names a field that's held in any given record with that
  id.
- A field with no grace is held only while it's under a hold.

**Runs**
- No run takes a field back to an earlier stage, brings back a removed one, changes a date, or
  touches a value before its date.
- A run takes each field that isn't held past the stages whose time is up, and no further. That
  counts dates, waiting, restarts and pauses to the microsecond. The exception is a field on whose
  own value `coarsen` fails. It stays in the last stage that it reached, holds up no other field,
  and is still removed on time, or early only as a stuck copy.
- The value that a run leaves is what `coarsen` makes of the old one, for each stage in turn.
- One late run leaves each field as any number of earlier runs followed by that one would, unless
  the field is held at that moment. That's so even if there are values that `coarsen` always fails
  on.
- `age_and_report` leaves the same record as `age`, fails just when it does, and otherwise returns
  the same plan. It adds one reduction to your list for each field that changed, from the stage that
  it had to the one that it reached, and nothing else, even if it fails.

**Plans**
- A plan lists exactly the reductions that are due, and no field of a record twice.
- Once those have all been made, nothing becomes due before the next time, and something does then,
  as long as you don't change the record. That doesn't cover a run that failed.

**Copies**
- Once the time is up for a source's stage, by the copy's date or the source's, no run on a valid
  record leaves an unheld field in a stage that's declared to reveal it, whatever `coarsen` does.
  Nor is that field then held, unless a hold or a grace would keep the source too.
- For a copy that `store` put there, the same goes for the date that each source had at that point,
  whatever runs, events, holds and stores in other fields have come since.
- A run that takes a source past a stage leaves no field at all in a stage that reveals it, unless
  that source is itself a stuck copy that was removed early.

**Storing and refusals**
- `store` never replaces a value that's held then or later, or that's newer than its replacement.
- `store` refuses just the cases listed above, and then changes nothing. Otherwise it leaves the
  value in the first stage with the date described, the record is still valid, and nothing else in
  it changes.
- A policy is accepted exactly when its copies follow the rule above, and it has none of the
  mistakes that NOTES.md lists. It then has just the fields, events and holds that you gave.
- A plan or a run refuses just the records described above, and changes nothing in them. On any
  other, a run fails exactly when `coarsen` has stopped a field short.
- The six calls always end and never panic, as long as `coarsen` does the same and memory lasts.

**Where the proofs stop**
- They're for one policy that doesn't change.
- They cover a `coarsen` that only computes its answer from its arguments, and not one that reads a
  clock, calls a service or edits a variable. One that fails only now and then can make punctual
  runs remove a stuck copy that a late run would have coarsened and kept.
- The rule on late runs assumes that every run sees the same events and holds, even those still to
  come. One that's entered late can't bring back what has gone.
- They don't cover code of yours that makes a plan's reductions, or sets values and dates.
- They're checked for Text values, and the claims on each call by itself for Int too. To rely on one
  in a proof of your own, put a claim on your function that makes the call.

src/laws.stet lists the laws for each rule in NOTES.md.

## What's only tested
- The reductions in a plan or a report are in order, and runs and `store` keep a record's fields in
  order.
- `coarsen` is called no more often than needed, and never for a field that's due for removal. If it
  fails for several fields, the first failure is the one passed on.
- A report is exact even when `coarsen` fails only now and then.
- Runs that don't yet know of later events and holds agree with a day-by-day model.
- A refusal names the right record and problems in the right words, lists all of a policy's, and
  never shows a value.
- The ways given above work, to retire a field, to set fields that reveal each other, and to remove
  stuck copies after your own reductions.
- `days` gives 24 hours for each day.
- Apart from the large policies above, a call's work on a valid policy doesn't grow with the square
  of the events, holds, fields or records. Planning a million records, each with five values, ten
  events and a hold, takes about two seconds in test/million.stet.

Nothing checks that your `coarsen` really drops detail, that `reveals` lists every copy, or that a
field with a limit that waits has a backstop.

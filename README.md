# ageout
A Stet package that coarsens and removes a record's fields on separate schedules. You declare each
field's stages, the events that start their clocks and the holds that suspend them. Given records
and the time, it returns the reductions that are due and the next time to look. It reads no clock
and stores nothing.

Add it with `stet add PATH/TO/THIS/FOLDER local/ageout`.

```stet
import local/ageout { Event, Field, Kept, Limit, Policy, Record, Stage, days }

data NoTown {}

// Returns a field's value for a stage, given its value for the stage before.
fn coarsen(_field: Str, _stage: Str, address: Text) -> Text {
  (_, town) = address.cut_last(',')
  (town else fail NoTown {}).trim()
}

fn main() {
  // The exact address for a month, only the town for a year, and nothing afterward.
  address = Field {
    name: "address",
    stages: [
      Stage { name: "exact", limits: [Limit { keep: days(30), after: "delivered" }] },
      Stage { name: "town", limits: [Limit { keep: days(365), after: "delivered" }] },
    ],
    held_by: ["lawsuit"],
  }
  policy = Policy(events: ["delivered"], holds: ["lawsuit"], fields: [address])

  now = Clock.now()
  var order = Record<Text> {
    id: "order 1042",
    fields: Map.of_pairs([("address", Kept<Text> { stage: "exact", value: "4 Mill Lane, Ely" })]),
    events: [Event { name: "delivered", at: now - days(40) }],
  }

  next = policy.age(edit order, now, coarsen).next catch NoTown(_) {
    // The other fields are up to date, so carry on and save the record. But a plan's next time
    // doesn't allow for another try, and may be a year away or none, so try again sooner.
    Log.line("can't coarsen a field of {order.id}")
    retry = now + 1h
    min(policy.plan_record(order, now).next else retry, retry)
  }

  Console.print(order.fields["address"].value)  // Ely
  if next is some(moment) { Console.print("look again in {(moment - now) / 1h} hours") }  // 7800
}
```

Save the record, with each field's stage and date, and run it again at the next time **and whenever
its fields, events or holds change**. **Run every record whenever the policy changes,** even those
that have no next time, since each was worked out under the old one. **If a run fails, try that
record again sooner.** The next time assumes that every reduction was made, so after a passing fault
on day 30, waiting for it would keep the exact address until day 365. demo/main.stet adds a
restarted clock, a hold and a derived field. If a field can get a new value, see "A customer who
moves".

| Call | What it does |
|-|-|
| `Policy(events, holds, fields)` | Checks a policy, and fails with `InvalidPolicy`, which lists every problem. |
| `policy.age(edit record, now, coarsen)` | Makes the reductions that are due, and returns them with the next time. If `coarsen` fails, that field stays in the last stage that it reached, unless it's a stuck copy (see below), and `age` passes the failure on once the other fields are done. |
| `policy.age_and_report(edit record, now, coarsen, edit made)` | Does just the same, and adds the reductions that it really made to the list `made`, even if it then fails. See "Logging what a run did". |
| `policy.plan(records, now)` | Returns what's due and the next time, and changes nothing. It never reads a value, so a `Record<()>` will do. |
| `policy.plan_record(record, now)` | The same for one record, so that one bad record needn't stop the rest. |
| `policy.store(edit record, field, value, now)` | Puts a new value in a field, with a date from which it ages. |

The last five fail with `InvalidRecord` if a record has a field, stage, event or hold that the policy
doesn't know, a hold that ends before it begins, or a copy that's dated later than a source that
counts toward its date (see "Dates and storing"). Such a record isn't changed. `plan` also fails with
it if an id repeats, whether or not anything is due. Ids are compared exactly, a repeat counts
against the later record, and the first record with any problem is the one reported.

If you make a plan's reductions yourself, do it in the transaction that read the records, or a hold
or a new value could arrive in between. Coarsen through each stage in a reduction's `via`, and then
to `to`, and **keep the value's date**. If `to` is none, remove the field. A reduction names its
record only by id, and ids are only compared within one call of `plan`, so give each record its own.

## A customer who moves
`store` gives each value a clock of its own. Here an address that's entered on day 400 is kept for
30 days after its own delivery, though the record's first delivery was long ago.

```stet
import local/ageout { Event, Field, Limit, Policy, Record, Stage, days }

fn day(number: Int) -> Moment { Moment.epoch() + days(number) }

fn main() {
  limits: List<Limit> = [
    Limit { keep: days(30), after: "delivered", waits: true },
    Limit { keep: 0s, after: "erasure", waits: true },
    Limit { keep: days(90), after: "created" },  // The backstop, in case there's no delivery.
  ]

  address = Field { name: "address", stages: [Stage { name: "exact", limits }], held_by: [] }
  policy = Policy(events: ["created", "delivered", "erasure"], holds: [], fields: [address])

  var customer = Record<Text> { id: "customer 7", fields: Map() }
  customer.events.push(Event { name: "created", at: day(0) })
  policy.store(edit customer, "address", "4 Mill Lane, Ely", day(0))
  customer.events.push(Event { name: "delivered", at: day(2) })
  run(policy, edit customer, day(2))  // look again on day 32
  run(policy, edit customer, day(32))  // The old address is removed.

  policy.store(edit customer, "address", "9 Quay Street, Hull", day(400))
  run(policy, edit customer, day(400))  // look again on day 490
  customer.events.push(Event { name: "delivered", at: day(402) })
  run(policy, edit customer, day(402))  // look again on day 432
}

fn run(policy: Policy, edit customer: Record<Text>, now: Moment) {
  // With only one stage, nothing is ever coarsened.
  next = policy.age(edit customer, now, (_, _, value) => value).next
  if next is some(moment) { Console.print("look again on day {(moment - day(0)) / days(1)}") }
}
```

**A limit that waits may never start.** If the second delivery were canceled, only the backstop
would remove the address. A backstop is a limit that doesn't wait, from an event that every record
has. Put one on a field's *last* stage, since one on an earlier stage only ends that stage.

Let a limit from an erasure wait, as here, if a customer may come back. Otherwise the old erasure
removes each new value at the next run.

## A grace after a hold
Without a grace, the first run after a release reduces all that's overdue. That leaves no time for
an appeal, or to undo a release that was entered by mistake. A field's `grace` keeps it for a fixed
time after each hold:

```stet
address = Field { name: "address", stages, held_by: ["lawsuit"], grace: days(14) }
```

If a lawsuit is released on day 400, this address is now kept until day 414. **A field counts as
held during its grace,** here and wherever this page speaks of a held field or value.
- A field has no grace unless you give it one. A negative one makes the policy invalid.
- It follows every hold in the field's `held_by` or `paused_by`, even one that's released as it
  begins. It covers the moment of release, and not the moment when it ends.
- The field isn't reduced, even by an erasure, whether it fell due before the release or since. It
  catches up at the first run that's free of holds and graces, and the next time allows for that.
- Storing over its value is refused with `:held`, as under a hold. An empty field may be filled, and
  the new value has the rest of the grace.
- The field's clocks run, even after a hold that paused them.
- Each hold has its own grace, so a new one that begins by day 414 carries the protection on.
- A copy has its own grace, which can't be longer than its source's. See "Writing a policy".

**Release a hold by setting its `until`, and leave it in the record.** The grace counts from that
moment, so a hold that's deleted has none, and a backdated release has less.

## Dates and storing
A value's `date` says when it was collected, and coarsening keeps it. An undated value counts as
older than any dated one, so its clocks start at their first events, whether or not they wait. A
hold protects a value even if it began before the date.

`store` puts the value in the field's first stage, in place of whatever was there, and dates it at
the moment that you give. It reduces nothing, even if the value is due at once, so run the record
afterward. It touches no other field, and the copies of a replaced value keep their dates.

**A copy is as old as the oldest of its sources that count.** Its sources are all those that any of
its stages reveals. One doesn't count if all that the copy reveals of it is kept for good, with no
limit on that stage or a later one. `store` gives the copy the earliest date of those that count,
which may be none, or the moment of storing if no source counts. Make it from the values that the
record has now, since those are the dates that it gets.

So a label that reveals a name from day 0, which is kept for good, and an address from day 400 is
dated day 400. But **an old source with any limit still counts, and can make a new copy due at
once.** Give that name a limit of 800 days, or only one from an erasure, and the label is dated day
0. If it lasts 30 days from a delivery, and there was one on day 0, the next run removes it.

Storing is refused in these cases. The failure is a `CannotStore`, except for an invalid record. It
says why, never shows a value, and leaves the record as it was.
- The policy has no such field.
- The record is invalid.
- The field has a value, and the record shows it under a hold of either kind, or in its grace, at
  that moment or at any later one. So **a future hold blocks replacing too,** from when it's entered.
  An empty field may be filled.
- It's a copy, and a source is absent, or is past a stage that the copy reveals, or that stage's
  time is up by the source's own date. That's so even if a hold or a late run has left it there, or
  the source doesn't count toward the date.
- The record would be invalid afterward, since the field counts toward the date of a copy, which
  would be the later.
- The field has a value with a later date than the new one would get. An equal date is allowed. This
  reason, `:newer_value`, is given only if no other applies.

**A mistaken future date has to be corrected by hand,** since it blocks even an erasure. No run
touches a value before its date, and `store` won't replace it with one that's dated earlier. Set its
`date` in the record, and that of each copy which took it.

You may still set values and dates yourself, as in `Kept { stage, value, date }`. Nothing then stops
you from replacing a held value.

**Set the values by hand for fields that reveal each other, or themselves.** Each counts as a copy,
so `store` can't fill the first of them. Unless what they reveal is kept for good, it can't give them
a new date either, and those that reveal each other need the same date, or the record is invalid. To
store them instead, have only the one that's made from the other declare what it reveals, and don't
have a field reveal itself.

## When `coarsen` fails
The field stays in the last stage that it reached. But **a stuck copy is removed** if that stage, or
any later one, reveals a source's stage whose time is up. A stage's time is up from the moment that
a limit which ends it expires, counting the source's restarts and pauses, but from the copy's date.
That's so even if a hold keeps the source, or it has been replaced, or the record doesn't have it.

A held copy isn't touched, and a copy of the removed field keeps to its own schedule. The run that
removes a copy still fails, so that the loss is noticed. One failure is enough, so give a copy a
shorter limit than its source if you want time to try again.

A plan never lists these removals, since it doesn't call `coarsen`. **If you make the reductions
yourself, follow this rule too.** You can have `age` apply it: make all the reductions that you can,
call `age` on the result with the same `now` and a `coarsen` that always fails, and save what's left.

## Logging what a run did
When `age` fails, it returns no plan, though it may have reduced or removed other fields, and the
next try won't list those. **To log removals, or act on them, use `age_and_report`.** Here it takes
the place of `age` in the first example, which then has to import `Reduction` too:

```stet
var made = List<Reduction>()
next = policy.age_and_report(edit order, now, coarsen, edit made).next catch NoTown(_) {
  Log.line("can't coarsen a field of {order.id}")
  retry = now + 1h
  min(policy.plan_record(order, now).next else retry, retry)
}

for each in made { Log.line("{each.field}: {each.from} to {each.to else "nothing"}") }
```

It lists each field that changed, once, in the record's order, from the stage that it had to the one
that it reached. A stuck copy that's removed is listed as a removal. For a run that succeeds, these
are the reductions of the plan that it returns. What was in `made` already stays there, so one list
can gather many runs.

## Writing a policy
- **Stages** go from the most detail to the least, and the field is removed when the last ends. A
  stage ends when any of its limits expires, or any limit of a later stage. So to erase a field on
  request, add `Limit { keep: 0s, after: "erasure" }` to its *last* stage. To keep a field for good,
  give its last stage no limits.
- **A limit's clock** starts at the first event named `after`, or at the value's date if that's
  later. With `waits: true`, it starts at the first such event at or after the date, and never if
  there's none. Each event in `restarted_by` sets it back to zero, unless it has already expired.
  For "since the last login", name the login in both.
- **Holds** are on a record, and protect the fields that name their kind. Under `held_by` the clocks
  keep running, and what fell due is reduced on release, or after any grace. Under `paused_by` the
  clocks stop too.
- **A derived field** says in each stage what it gives away, as in
  `reveals: [Source { field: "address", stage: "exact" }]`. For each limit that can end the source,
  it needs one from the same event that's no longer, has no other restarts, and waits only if the
  source's does. It can't be held or paused by anything that doesn't do the same to the source, and
  if any hold protects it, its grace can't be longer than the source's. Otherwise the policy is
  refused, as it is if the source isn't in it. Detail that's kept for good puts no limits on a copy,
  or on its holds and grace.
- **To retire a field,** keep it declared, with a zero limit that doesn't wait on its last stage. If
  you drop it, every record that still has it is refused, and none of their fields age. Keep its
  stages' names, and count the limit from an event that all those records have. Take the longer
  limits from that event off its earlier stages, and give its copies the zero limit too, or the
  policy is refused. Then, for the records:
  1. **First correct the date of each copy that's later than a source which now counts,** or its
     record is refused. A field that was kept for good counts once it has the limit. Give the copy
     that source's date, and do the same for the copy's own copies.
  2. **Run every record.** One that had no next time would otherwise keep the field for good.

## What's proved
A *run* is a call of `age` or `age_and_report`. A field is *held* under a hold that it names, and in
its grace after one.

**Holds**
- No run changes a held field, and no plan names a field that's held in any given record with that id.
- `store` never replaces a value that the record shows as held, at the moment that you give or later.
- A field with no grace is held only while it's under a hold.

**Runs**
- No run takes a field back to an earlier stage, brings back a removed one, or changes a date.
- No run touches a value before its date.
- A run takes each field that isn't held past the stages whose time is up, and no further. That
  counts dates, waiting, restarts and pauses to the microsecond. A grace pauses nothing.
  - Nothing goes early. No stage ends until a limit has had its full length since both the value's
    date and an event that starts it.
  - Nothing lingers. A limit that has started is over once its full length has passed since the
    value's date, the record's last event and the end of all its holds. Any run after that ends its
    stage, unless the field is in its grace.
  - The exception is a field on whose own value `coarsen` fails. It stays in the last stage that it
    reached, holds up no other field, and is still removed on time. It's removed early only as a
    stuck copy, exactly as described above.
- The value that a run leaves is what `coarsen` makes of the old one, given the field's name and each
  stage that it enters, in order.
- One late run leaves each field as any number of earlier runs followed by that one would, unless the
  field is held at that moment. That's so even if there are values that `coarsen` always fails on.
  The last run succeeds in both cases or in neither, except that only the late one may fail if there
  was a stuck copy to remove.

**Reports**
- `age_and_report` leaves the same record as `age`, fails just when it does, and otherwise returns
  the same plan.
- It adds to your list one reduction for each field that changed in any way, from the stage that it
  had to the one that it reached, and nothing else, even if it fails. If it succeeds, they're its
  plan's. What was in the list stays.

**Plans and the next time**
- A plan lists exactly the reductions that are due, and no field of a record twice.
- Once those have all been made, nothing becomes due before the next time, and something does then,
  as long as you don't change the record. That doesn't cover a run that failed.

**Copies**
- Once the time is up for a source's stage, by the copy's date or the source's, no run leaves an
  unheld field in a stage that's declared to reveal it, whatever `coarsen` returns or fails on. Nor
  is that field then held, unless a hold or a grace would keep the source too.
- For a copy that `store` put there, the same goes for the date that each source had at that point,
  whatever runs, events, holds and stores in other fields have come since.
- `store` dates a value at the moment that you give, unless it takes the date of a source that counts.
- A run that takes a source past a stage leaves no field at all in a stage that reveals it, unless
  that source is itself a stuck copy that was removed early.

**Refusals and failures**
- A policy is accepted exactly when it follows the rule for derived fields above, and has none of
  the mistakes that NOTES.md lists. It then has just the fields, events and holds that you gave.
- `plan`, `plan_record` and a run refuse just the records described above, and change nothing in
  them. On any other, a run fails exactly when `coarsen` has stopped a field short.
- `store` never replaces a value with an older one. An undated value is older than any dated one.
- `store` refuses just the cases listed above, and then changes nothing. Otherwise it leaves the
  given value in the first stage, with the date described. The record is still valid, and nothing
  else in it changes.
- The six calls always end and never panic, as long as `coarsen` does the same and memory lasts.

**Where the proofs stop**
- **A record that's refused doesn't age at all,** so none of its fields or copies goes on time.
- **The proofs are for one policy that doesn't change.** A new one may refuse records that were
  valid. For example, adding `reveals` to a field, or a limit to a source that was kept for good,
  refuses each record where the copy is dated later than that source, until you correct that date.
  If that source has been replaced since, nothing shows how old the copy's detail really is.
- **They cover a `coarsen` that only computes its answer from its arguments,** and not one that reads
  a clock, calls a service or edits a variable. One that fails only now and then can make punctual
  runs remove a stuck copy that a late run would have coarsened and kept.
- **The rule on late runs assumes that every run sees the same events and holds,** even those still
  to come. That runs agree when they learn of each one as it happens is only tested. One that's
  entered late can't bring back what has gone.
- They don't cover code of yours that makes a plan's reductions, or sets values and dates.
- They're checked for Text values, and the claims on each call by itself for Int too. (Where
  `stet prove` says "only for the closures and arguments that this program passes", that's its second
  proof of `age`, for the demo.)

## What's only tested
- The order of the reductions in a plan or a report, and that runs and `store` keep a record's fields
  in order.
- That `coarsen` is called no more often than needed, and never for a field that's due for removal.
- That a run passes on the first failure, if `coarsen` fails for several fields.
- That a report is exact when `coarsen` fails only now and then.
- That runs which don't yet know of later events and holds agree with a day-by-day model.
- That fields which reveal each other, or themselves, can be set by hand.
- Which record and problems a refusal names, that a policy's lists them all, and their wording.
  That includes the reason why storing is refused, and that it shows no value.
- The ways given above to retire a field, and to remove stuck copies after your own reductions.
- That a call's work on a valid policy doesn't grow with the square of a history's length, or of the
  fields or records.
- That `days` gives 24 hours for each day.

Nothing checks that your `coarsen` really drops detail, that `reveals` lists every copy, or that a
field with a limit that waits has a backstop.

Planning a million records, each with five dated values, ten events and a hold with a grace, takes
about two seconds. test/million.stet does that.

// Makes the reductions that are due, for a record that's in memory.
part of policy

// Brings a record up to date, and returns what was done and when to look again.
//
// `coarsen(field, stage, value)` returns the value for `stage`, given the value for the stage just
// before it. A late run calls it for each stage in turn, as punctual runs would have, so rounding
// twice gives the same answer either way. It isn't called for a field that's due for removal.
//
// If `coarsen` fails, that field stays in the last stage that it reached, and the others are still
// brought up to date. But a copy that's stuck is removed once the time is up for a source that it
// reveals. The first failure is then passed on, so save the record either way. Try a failed record
// again soon, since a plan's next time doesn't allow for that. To learn what a failed run changed,
// call `age_and_report` instead.
pub fn Policy.age<Value: Owned + Copy, E>(
  self,
  edit record: Record<Value>,
  now: Moment,
  coarsen: fn(Str, Str, Value) -> Value fails E,
) -> Plan fails InvalidRecord | E {
  spec before = old record
  spec history = before.history()

  claim never panics
  claim terminates
  claim if @fits(before) { @fits(record) } else { identical(record, before) }
  claim identical(record, Record { ..before, fields: record.fields })
  claim if succeeds { identical(result, @plan_record(before, now)) }

  claim if @fits(before) {
    every name, field in @fields {
      if @is_stuck_copy(field, before, now, coarsen) and not field.is_held(history, now) {
        not record.fields.has(name)
      } else {
        is_caught_up(field, before, record, now, coarsen)
      }
    }
  }

  claim every name, field in @fields {
    field.is_due(before.stage_of(field), history, before.date_of(field), now)
      or identical(record.fields.get(name), before.fields.get(name))
  }

  // A field that's kept has been through `coarsen` once for each stage that it entered, in order.
  claim every name, field in @fields {
    if record.fields.get(name) is some(kept) {
      identical(value_at(field, before, record.stage_of(field), coarsen), some(kept.value))
    }
  }

  claim keeps_its_dates(before, record)

  // It fails only for a record that doesn't fit, or because a field fell short.
  claim (fails InvalidRecord) == not @fits(before)
  claim succeeds
    == (@fits(before) and every _, field in @fields {
      record.stage_of(field)
        == field.stage_due(before.stage_of(field), history, before.date_of(field), now)
    })

  plan = @plan_record(record, now)

  // Removing the fields one by one would go through all the others each time.
  var removed = Set<Text>()
  for index, reduction in plan.reductions {
    invariant every name: Text {
      removed.has(name) == any i in 0..index {
        plan.reductions[i].field == name and plan.reductions[i].to is none
      }
    }

    if reduction.to is none { removed.add(reduction.field) }
  }

  if not removed.is_empty() { record.fields.retain((name, _) => not removed.has(name)) }

  var failure: E? = none
  for index, reduction in plan.reductions {
    invariant identical(record, Record { ..before, fields: record.fields })
    invariant every name, kept in record.fields { @has_stage(name, kept.stage) }
    invariant keeps_its_dates(before, record)

    invariant every name in removed { not record.fields.has(name) }
    invariant every name, field in @fields {
      if removed.has(name) or any i in 0..index { plan.reductions[i].field == name } {
        is_caught_up(field, before, record, now, coarsen)
      } else {
        identical(record.fields.get(name), before.fields.get(name))
      }
    }

    invariant every name, field in @fields {
      if record.fields.get(name) is some(kept) {
        identical(value_at(field, before, field.position(kept.stage), coarsen), some(kept.value))
      }
    }

    invariant (failure is none) == every i in 0..index {
      record.fields.get(plan.reductions[i].field)?.stage == plan.reductions[i].to
    }

    to = reduction.to else continue
    spec field = @fields[reduction.field]
    spec from = before.stage_of(field)
    prove identical(record.fields.get(reduction.field), before.fields.get(reduction.field))
    var kept = record.fields[reduction.field]
    stages = reduction.via + [to]
    prove from + stages.size == field.position(to) and field.position(to) < field.stages.size
    prove every i in 0..stages.size { stages[i] == field.stages[from + 1 + i].name }
    spec had_failed = failure is not none
    for done, stage in stages {
      invariant kept.stage == field.stages[from + done].name and kept.date == before.date_of(field)
      invariant identical(value_at(field, before, from + done, coarsen), some(kept.value))
      invariant (failure is not none) == had_failed

      value = coarsen(reduction.field, stage, kept.value) catch e {
        if failure is none { failure = e }
        break
      }

      kept = Kept { stage, value, date: kept.date }
    }

    record.fields[reduction.field] = kept
  }

  prove every _, field in @fields {
    if record.fields.has(field.name) {
      @must_go(field, record.stage_of(field), history, before.date_of(field), now)
        == (@is_stuck_copy(field, before, now, coarsen) and not field.is_held(history, now))
    }
  } by {
    stuck_copies_must_go(self, field, before, record, now, coarsen)
  }

  proof still_fits(self, before, record)
  if take failure is some(e) {
    @remove_stuck_copies(edit record, now)
    fail e
  }

  plan
}

// The claims are written in these terms.

// Whether every value in `after` was in `before`, with the same date.
internal spec fn keeps_its_dates<Value: Owned>(
  before: Record<Value>,
  after: Record<Value>,
) -> Bool {
  every name, kept in after.fields {
    before.fields.get(name) is some(was) and kept.date == was.date
  }
}

// Coarsening and removing values can't leave a copy dated later than its source.
proof fn still_fits<Value: Owned>(policy: Policy, before: Record<Value>, after: Record<Value>) {
  require policy.fits(before), keeps_its_dates(before, after)
  require identical(after, Record { ..before, fields: after.fields })
  require every name, kept in after.fields { policy.has_stage(name, kept.stage) }
  claim policy.fits(after)
}

// The value that a record's field would have once it was coarsened to the stage at `to`. It's none
// if the field would be gone by then, or if `coarsen` fails on the way.
internal spec fn value_at<Value: Owned + Copy, E>(
  field: Field,
  record: Record<Value>,
  to: Int,
  coarsen: fn(Str, Str, Value) -> Value fails E,
) -> Value? {
  decreases to

  if to <= record.stage_of(field) { return record.fields.get(field.name)?.value }
  stage = try field.stages.get(to)
  previous = try value_at(field, record, to - 1, coarsen)
  coarsen(field.name, stage.name, previous) catch _ { return none }
}

// Whether a field has gone from its stage in `before` to the one that's due, or else as near to it
// as `coarsen` allows. Removal needs no calls, so nothing stops it.
internal spec fn is_caught_up<Value: Owned + Copy, E>(
  field: Field,
  before: Record<Value>,
  after: Record<Value>,
  now: Moment,
  coarsen: fn(Str, Str, Value) -> Value fails E,
) -> Bool {
  to = field.stage_due(before.stage_of(field), before.history(), before.date_of(field), now)
  reached = after.stage_of(field)
  reached == to
    or (before.stage_of(field) <= reached < to
      and to < field.stages.size
      and is_stuck(field, after, coarsen))
}

// Whether `coarsen` fails on the value that a field has now, for the stage that comes next.
internal spec fn is_stuck<Value: Owned + Copy, E>(
  field: Field,
  record: Record<Value>,
  coarsen: fn(Str, Str, Value) -> Value fails E,
) -> Bool {
  kept = record.fields.get(field.name) else return false
  stage = field.stages.get(record.stage_of(field) + 1) else return false
  _ = coarsen(field.name, stage.name, kept.value) catch _ { return true }
  false
}

// A stage can only be made if all those on the way to it can.
internal proof fn made_in_turn<Value: Owned + Copy, E>(
  field: Field,
  record: Record<Value>,
  to: Int,
  coarsen: fn(Str, Str, Value) -> Value fails E,
) {
  decreases to
  claim if value_at(field, record, to, coarsen) is not none {
    every stage in record.stage_of(field)..=to {
      value_at(field, record, stage, coarsen) is not none
    }
  }

  if to > record.stage_of(field) { made_in_turn(field, record, to - 1, coarsen) }
}

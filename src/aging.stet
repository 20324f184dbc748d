// Makes the reductions that are due, for a record that's in memory.
part of policy

import ./records { Kept }

// Brings a record up to date, and returns what was done and when to look again.
//
// `coarsen(field, stage, value)` returns the value for `stage`, given the value for the stage just
// before it. A late run calls it for each stage in turn, as punctual runs would have, so rounding
// twice gives the same answer either way. It isn't called for a field that's being removed. If it
// fails, the record is left as it was.
pub fn Policy.age<Value: Owned + Copy, E>(
  self,
  edit record: Record<Value>,
  now: Moment,
  coarsen: fn(Str, Str, Value) -> Value fails E,
) -> Plan fails InvalidRecord | E {
  spec before = old record
  spec history = before.history()

  claim never panics
  claim terminates
  claim if fails { identical(record, before) }
  claim identical(record, Record { ..before, fields: record.fields })
  claim if succeeds {
    @fits(record) and identical(result, @plan_record(before, now))
  }

  claim if succeeds {
    every _, field in @fields {
      record.stage_of(field) == field.stage_due(before.stage_of(field), history, now)
    }
  }

  claim every name, field in @fields {
    field.is_due(before.stage_of(field), history, now)
      or identical(record.fields.get(name), before.fields.get(name))
  }

  // A field that's kept has been through `coarsen` once for each stage that it entered, in order.
  claim if succeeds {
    every name, field in @fields {
      if record.fields.get(name) is some(kept) {
        identical(value_at(field, before, record.stage_of(field), coarsen), some(kept.value))
      }
    }
  }

  // It fails only for a record that doesn't fit, or because one of those calls does.
  claim (fails InvalidRecord) == not @fits(before)
  claim succeeds
    == (@fits(before) and every _, field in @fields {
      can_reach(field, before, field.stage_due(before.stage_of(field), history, now), coarsen)
    })

  plan = @plan_record(record, now)
  if plan.reductions.is_empty() { return plan }

  var fields = record.fields
  for index, reduction in plan.reductions {
    invariant every name: Text {
      if any i in 0..index { plan.reductions[i].field == name } {
        any i in 0..index {
          plan.reductions[i].field == name and fields.get(name)?.stage == plan.reductions[i].to
        }
      } else {
        identical(fields.get(name), record.fields.get(name))
      }
    }

    invariant every name, field in @fields {
      if fields.get(name) is some(kept) {
        identical(value_at(field, record, field.position(kept.stage), coarsen), some(kept.value))
      }
    }

    if reduction.to is some(to) {
      spec field = @fields[reduction.field]
      spec from = record.stage_of(field)
      prove identical(fields.get(reduction.field), record.fields.get(reduction.field))
      var value = fields[reduction.field].value
      stages = reduction.via + [to]
      prove from + stages.size == field.position(to) and field.position(to) < field.stages.size
      prove every i in 0..stages.size { stages[i] == field.stages[from + 1 + i].name }
      for done, stage in stages {
        invariant identical(value_at(field, record, from + done, coarsen), some(value))

        proof failure_is_final(field, record, from + done + 1, field.position(to), coarsen)
        value = coarsen(reduction.field, stage, value)
      }

      fields[reduction.field] = Kept { stage: to, value }
    } else {
      fields.retain((name, _) => name != reduction.field)
    }
  }

  record.fields = fields
  plan
}

// The claims are written in these terms.

// The value that a record's field would have once it was coarsened to the stage at `to`. It's none
// if the field would be gone by then, or if `coarsen` fails on the way.
internal spec fn value_at<Value: Owned + Copy, E>(
  field: Field,
  record: Record<Value>,
  to: Int,
  coarsen: fn(Str, Str, Value) -> Value fails E,
) -> Value? {
  decreases to

  if to <= record.stage_of(field) { return record.fields.get(field.name)?.value }
  stage = try field.stages.get(to)
  previous = try value_at(field, record, to - 1, coarsen)
  coarsen(field.name, stage.name, previous) catch _ { return none }
}

// Whether `coarsen` succeeds on each call that takes a field to a stage. Removal needs no calls.
internal spec fn can_reach<Value: Owned + Copy, E>(
  field: Field,
  record: Record<Value>,
  to: Int,
  coarsen: fn(Str, Str, Value) -> Value fails E,
) -> Bool {
  to == field.stages.size or value_at(field, record, to, coarsen) is not none
}

// Whether `coarsen` fails on the value that a field has now, for the stage that comes next.
internal spec fn is_stuck<Value: Owned + Copy, E>(
  field: Field,
  record: Record<Value>,
  coarsen: fn(Str, Str, Value) -> Value fails E,
) -> Bool {
  kept = record.fields.get(field.name) else return false
  stage = field.stages.get(record.stage_of(field) + 1) else return false
  _ = coarsen(field.name, stage.name, kept.value) catch _ { return true }
  false
}

proof fn failure_is_final<Value: Owned + Copy, E>(
  field: Field,
  record: Record<Value>,
  stage: Int,
  later: Int,
  coarsen: fn(Str, Str, Value) -> Value fails E,
) {
  require stage <= later
  decreases later - stage
  claim if value_at(field, record, stage, coarsen) is none {
    value_at(field, record, later, coarsen) is none
  }

  if stage < later { failure_is_final(field, record, stage, later - 1, coarsen) }
}

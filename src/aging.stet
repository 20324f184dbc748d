// Makes the reductions that are due, for a record that's in memory.
part of policy

import ./records { Kept }

// Brings a record up to date, and returns what was done and when to look again.
//
// `coarsen(field, stage, value)` returns the value for `stage`, given the value for the stage just
// before it. A late run calls it for each stage in turn, as punctual runs would have, so rounding
// twice gives the same answer either way. It isn't called for a field that's being removed. If it
// fails, the record is left as it was.
pub fn Policy.age<Value: Owned + Copy, E>(
  self,
  edit record: Record<Value>,
  now: Moment,
  coarsen: fn(Str, Str, Value) -> Value fails E,
) -> Plan fails InvalidRecord | E {
  spec before = old record
  spec history = before.history()

  claim if fails { identical(record, before) }
  claim identical(record, Record { ..before, fields: record.fields })
  claim if succeeds {
    @fits(record) and identical(result, @plan_record(before, now))
  }

  claim if succeeds {
    every _, field in @fields {
      record.stage_of(field) == field.stage_due(before.stage_of(field), history, now)
    }
  }

  claim every name, field in @fields {
    field.is_due(before.stage_of(field), history, now)
      or identical(record.fields.get(name), before.fields.get(name))
  }

  plan = @plan_record(record, now)
  if plan.reductions.is_empty() { return plan }

  var fields = record.fields
  for index, reduction in plan.reductions {
    invariant every name: Text {
      if any i in 0..index { plan.reductions[i].field == name } {
        any i in 0..index {
          plan.reductions[i].field == name and fields.get(name)?.stage == plan.reductions[i].to
        }
      } else {
        identical(fields.get(name), record.fields.get(name))
      }
    }

    if reduction.to is some(to) {
      var value = fields[reduction.field].value
      for stage in reduction.via + [to] { value = coarsen(reduction.field, stage, value) }
      fields[reduction.field] = Kept { stage: to, value }
    } else {
      fields.retain((name, _) => name != reduction.field)
    }
  }

  record.fields = fields
  plan
}

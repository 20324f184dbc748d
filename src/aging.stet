// Makes the reductions that are due, for a record that's in memory.
part of policy

import ./records { Kept }

// Brings a record up to date, and returns what was done and when to look again.
//
// `coarsen(field, stage, value)` returns the value for `stage`, given the value for the stage just
// before it. A late run calls it for each stage in turn, as punctual runs would have, so rounding
// twice gives the same answer either way. It isn't called for a field that's being removed. If it
// fails, the record is left as it was.
pub fn Policy.age<Value: Owned + Copy, E>(
  self,
  edit record: Record<Value>,
  now: Moment,
  coarsen: fn(Str, Str, Value) -> Value fails E,
) -> Plan fails InvalidRecord | E {
  plan = @plan_record(record, now)
  if plan.reductions.is_empty() { return plan }

  var fields = record.fields
  for reduction in plan.reductions {
    if reduction.to is some(to) {
      var value = fields[reduction.field].value
      for stage in reduction.via + [to] { value = coarsen(reduction.field, stage, value) }
      fields[reduction.field] = Kept { stage: to, value }
    } else {
      fields.retain((name, _) => name != reduction.field)
    }
  }

  record.fields = fields
  plan
}

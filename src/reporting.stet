// Tells the caller what a run changed, even if it fails.
part of policy

// Runs a record just as `age` does, and adds to `made` the reductions that it really made, whether
// or not it then fails. If it succeeds, they're those of the plan that it returns.
//
// They list each field that changed once, in the record's order, from the stage that it had to the
// one that it reached. A stuck copy that's removed is listed as a removal.
pub fn Policy.age_and_report<Value: Owned + Copy, E>(
  self,
  edit record: Record<Value>,
  now: Moment,
  coarsen: fn(Str, Str, Value) -> Value fails E,
  edit made: List<Reduction>,
) -> Plan fails InvalidRecord | E {
  stages = record.stages()
  plan = @age(edit record, now, coarsen) catch e {
    made.append(@changes_since(stages, record))
    fail e
  }

  made.extend(plan.reductions)
  plan
}

// Returns the reductions that have taken a record's fields from these stages to their present ones.
fn Policy.changes_since<Value: Owned>(
  self,
  stages: Map<Text, Text>,
  record: Record<Value>,
) -> List<Reduction> {
  var changes = List<Reduction>()
  for name, stage in stages {
    reached = record.fields.get(name)?.stage
    if reached == stage { continue }

    // A record that the policy doesn't know is refused unchanged, so it never gets this far.
    field = @fields[name]
    from = field.find_stage(stage) else panic("the record was checked")
    to = if reached is some(later) {
      field.find_stage(later) else panic("the record was checked")
    } else {
      field.stages.size
    }

    changes.push(reduction(record.id, field, from, to))
  }

  changes
}

// Tells the caller what a run changed, even if it fails.
part of policy

// Runs a record just as `age` does, and adds to `made` the reductions that it really made, whether
// or not it then fails. If it succeeds, they're those of the plan that it returns.
//
// Each field that changed is listed once, in the record's order, from the stage that it had to the
// one that it reached. A stuck copy that's removed is listed as a removal.
pub fn Policy.age_and_report<Value: Owned + Copy, E>(
  self,
  edit record: Record<Value>,
  now: Moment,
  coarsen: fn(Str, Str, Value) -> Value fails E,
  edit made: List<Reduction>,
) -> Plan fails InvalidRecord | E {
  spec before = old record
  spec earlier = old made

  claim never panics
  claim terminates
  claim (fails InvalidRecord) == not @fits(before)
  claim made.size >= earlier.size and made[..earlier.size] == earlier
  claim @are_the_changes(made[earlier.size..], before.stages(), record)
  claim if succeeds { made[earlier.size..] == result.reductions }
  claim if succeeds { identical(result, @plan_record(before, now)) }

  stages = record.stages()
  plan = @age(edit record, now, coarsen) catch e {
    proof only_advanced(self, before, record)
    made.append(@changes_since(stages, record))
    prove made[earlier.size..] == @changes_since(stages, record)
    fail e
  }

  proof plan_was_followed(self, before, record, now)
  made.extend(plan.reductions)
  prove made[earlier.size..] == plan.reductions
  plan
}

// Returns the reductions that have taken a record's fields from these stages to their present ones.
fn Policy.changes_since<Value: Owned>(
  self,
  stages: Map<Text, Text>,
  record: Record<Value>,
) -> List<Reduction> {
  proved require every name, stage in stages { @has_only_advanced(name, stage, record) }
  claim @are_the_changes(result, stages, record)

  var changes = List<Reduction>()
  for name, stage in stages {
    invariant every done, was in stages {
      _rest.has(done)
        or record.fields.get(done)?.stage == was
        or any each in changes { each.field == done }
    }

    invariant every each: Reduction {
      changes.count_of(each)
        == if not _rest.has(each.field) and @is_change(each, stages, record) { 1 } else { 0 }
    }

    reached = record.fields.get(name)?.stage
    if reached == stage { continue }

    // A field only changes in a valid record, so the policy knows it and its stages.
    field = @fields[name]
    to = if reached is some(later) { field.position_of(later) } else { field.stages.size }
    changes.push(reduction(record.id, field, field.position_of(stage), to))
  }

  changes
}

// The claims are written in these terms.

// Whether a field that was in `stage` is still there, or else is in a later one or gone.
spec fn Policy.has_only_advanced<Value: Owned>(
  self,
  name: Text,
  stage: Text,
  record: Record<Value>,
) -> Bool {
  reached = record.fields.get(name)?.stage
  reached == stage
    or (@fields.get(name) is some(field)
      and field.position(stage) < field.position(reached)
      and (reached is none or field.position(reached) < field.stages.size))
}

// Whether a list has one reduction for each field that has left its stage, and nothing else.
spec fn Policy.are_the_changes<Value: Owned>(
  self,
  reductions: [Reduction],
  stages: Map<Text, Text>,
  record: Record<Value>,
) -> Bool {
  (every each: Reduction {
    reductions.count_of(each) == if @is_change(each, stages, record) { 1 } else { 0 }
  })
    and every name, stage in stages {
      record.fields.get(name)?.stage == stage or any each in reductions { each.field == name }
    }
}

// Whether a reduction takes a field from the stage that it had to the different one that it has
// now.
spec fn Policy.is_change<Value: Owned>(
  self,
  reduction: Reduction,
  stages: Map<Text, Text>,
  record: Record<Value>,
) -> Bool {
  field = @fields.get(reduction.field) else return false
  (from, to) = (field.position(reduction.from), field.position(reduction.to))
  reduction.record == record.id
    and stages.get(reduction.field) == reduction.from
    and record.fields.get(reduction.field)?.stage == reduction.to
    and from < to
    and if reduction.to is none {
      reduction.via.is_empty()
    } else {
      reduction.via == field.stages[from + 1..to].map(stage => stage.name)
    }
}

// A run either refuses a record, or takes none of its fields back.
proof fn only_advanced<Value: Owned>(policy: Policy, before: Record<Value>, after: Record<Value>) {
  require identical(before, after)
    or (policy.fits(before)
      and policy.fits(after)
      and every _, field in policy.fields { before.stage_of(field) <= after.stage_of(field) })
  claim every name, kept in before.fields { policy.has_only_advanced(name, kept.stage, after) }
}

// If every field has reached the stage that was due, the plan lists the changes.
proof fn plan_was_followed<Value: Owned>(
  policy: Policy,
  before: Record<Value>,
  after: Record<Value>,
  now: Moment,
) {
  require policy.fits(before), policy.fits(after), after.id == before.id
  require every _, field in policy.fields {
    after.stage_of(field)
      == field.stage_due(before.stage_of(field), before.history(), before.date_of(field), now)
  }

  claim policy.are_the_changes(policy.plan_record(before, now).reductions, before.stages(), after)

  prove every each: Reduction {
    policy.is_called_for(each, before, before.history(), now)
      == policy.is_change(each, before.stages(), after)
  }
}

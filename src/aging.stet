// Makes the reductions that are due, for a record that's in memory.
part of policy

// Brings a record up to date, and returns what was done and when to look again.
//
// `coarsen(field, stage, value)` returns the value for `stage`, given the value for the stage just
// before it. A late run calls it for each stage in turn, as punctual runs would have, so rounding
// twice gives the same answer either way. It isn't called for a field that's due for removal.
//
// If `coarsen` fails, that field stays in the last stage that it reached, and the others are still
// brought up to date. But a copy that's stuck is removed once the time is up for a source that it
// reveals. The first failure is then passed on, so save the record either way. Try a failed record
// again soon, since a plan's next time doesn't allow for that. To learn what a failed run changed,
// call `age_and_report` instead.
pub fn Policy.age<Value: Owned + Copy, E>(
  self,
  edit record: Record<Value>,
  now: Moment,
  coarsen: fn(Str, Str, Value) -> Value fails E,
) -> Plan fails InvalidRecord | E {
  spec before = old record
  spec history = before.history()

  claim never panics
  claim terminates
  claim if @fits(before) { @fits(record) } else { identical(record, before) }
  claim identical(record, Record { ..before, fields: record.fields })
  claim if succeeds { identical(result, @plan_record(before, now)) }

  claim if @fits(before) {
    every name, field in @fields {
      if @is_stuck_copy(field, before, now, coarsen) and not field.is_held(history, now) {
        not record.fields.has(name)
      } else {
        is_caught_up(field, before, record, now, coarsen)
      }
    }
  }

  // Whatever `coarsen` does, no copy that has to go is left.
  claim if @fits(before) {
    every _, field in @fields {
      not @must_go(field, record.stage_of(field), history, before.date_of(field), now)
    }
  }

  claim every name, field in @fields {
    field.is_due(before.stage_of(field), history, before.date_of(field), now)
      or identical(record.fields.get(name), before.fields.get(name))
  }

  // A field that's kept has been through `coarsen` once for each stage that it entered, in order.
  claim every name, field in @fields {
    if record.fields.get(name) is some(kept) {
      identical(value_at(field, before, record.stage_of(field), coarsen), some(kept.value))
    }
  }

  claim keeps_its_dates(before, record)

  // It fails only for a record that doesn't fit, or because a field fell short.
  claim (fails InvalidRecord) == not @fits(before)
  claim succeeds
    == (@fits(before) and every _, field in @fields {
      record.stage_of(field)
        == field.stage_due(before.stage_of(field), history, before.date_of(field), now)
    })

  plan = @plan_record(record, now)
  remove_fields(edit record, plan.reductions)
  @coarsen_fields(edit record, plan.reductions, coarsen) catch e {
    proof caught_up(self, before, record, now, coarsen)
    @remove_stuck_copies(edit record, now)
    fail e
  }

  proof caught_up(self, before, record, now, coarsen)
  plan
}

// Makes those of the reductions that remove a field.
fn remove_fields<Value: Owned>(edit record: Record<Value>, reductions: [Reduction]) {
  claim identical(record, Record { ..old record, fields: record.fields })
  claim every name: Text {
    if any each in reductions { each.field == name and each.to is none } {
      not record.fields.has(name)
    } else {
      identical(record.fields.get(name), (old record).fields.get(name))
    }
  }

  // Removing the fields one by one would go through all the others each time.
  var removed = Set<Str>()
  for index, reduction in reductions {
    invariant every name: Str {
      removed.has(name)
        == any i in 0..index { reductions[i].field == name and reductions[i].to is none }
    }

    if reduction.to is none { removed.add(reduction.field) }
  }

  if not removed.is_empty() { record.fields.retain((name, _) => not removed.has(name)) }
}

// Makes the other reductions, each as far as `coarsen` allows, and then passes on the first
// failure.
fn Policy.coarsen_fields<Value: Owned + Copy, E>(
  self,
  edit record: Record<Value>,
  reductions: [Reduction],
  coarsen: fn(Str, Str, Value) -> Value fails E,
) fails E {
  spec before = old record

  proved require every j in 0..reductions.size {
    every i in 0..j { reductions[i].field != reductions[j].field }
  }

  proved require every each in reductions {
    each.to is none or (record.fields.get(each.field) is some(kept) and @can_follow(each, kept))
  }

  claim identical(record, Record { ..before, fields: record.fields })
  claim every each in reductions {
    each.to is none or @was_followed(each, before, record, coarsen)
  }

  claim every name: Text {
    (any each in reductions { each.field == name and each.to is not none })
      or identical(record.fields.get(name), before.fields.get(name))
  }

  claim succeeds == every each in reductions {
    each.to is none or record.fields.get(each.field)?.stage == each.to
  }

  var failure: E? = none
  for index, reduction in reductions {
    invariant identical(record, Record { ..before, fields: record.fields })
    invariant every i in 0..index {
      reductions[i].to is none or @was_followed(reductions[i], before, record, coarsen)
    }

    invariant every name: Text {
      (any i in 0..index { reductions[i].field == name and reductions[i].to is not none })
        or identical(record.fields.get(name), before.fields.get(name))
    }

    invariant (failure is none) == every i in 0..index {
      reductions[i].to is none or record.fields.get(reductions[i].field)?.stage == reductions[i].to
    }

    if reduction.to is none { continue }
    @coarsen_value(edit record.fields[reduction.field], reduction, coarsen) catch e {
      if failure is none { failure = e }
    }
  }

  if take failure is some(e) { fail e }
}

// Takes a value through a reduction's stages in turn. If `coarsen` fails, the value is left in the
// last one that it reached.
fn Policy.coarsen_value<Value: Owned + Copy, E>(
  self,
  edit kept: Kept<Value>,
  reduction: Reduction,
  coarsen: fn(Str, Str, Value) -> Value fails E,
) fails E {
  spec before = old kept
  spec field = @fields[reduction.field]
  spec from = field.position(before.stage)

  proved require @can_follow(reduction, kept)
  claim @is_result_of(reduction, before, kept, coarsen)
  claim succeeds == (kept.stage == reduction.to)

  to = reduction.to else panic("a removal needs no coarsening")
  stages = reduction.via + [to]
  prove from + stages.size == field.position(to) and field.position(to) < field.stages.size
  prove every i in 0..stages.size { stages[i] == field.stages[from + 1 + i].name }
  for done, stage in stages {
    invariant kept.stage == field.stages[from + done].name and kept.date == before.date
    invariant identical(coarsened(field, before, from + done, coarsen), some(kept.value))

    kept = Kept { stage, value: coarsen(reduction.field, stage, kept.value), date: kept.date }
  }
}

// The claims are written in these terms.

// Whether every value in `after` was in `before`, with the same date.
internal spec fn keeps_its_dates<Value: Owned>(
  before: Record<Value>,
  after: Record<Value>,
) -> Bool {
  every name, kept in after.fields {
    before.fields.get(name) is some(was) and kept.date == was.date
  }
}

// What a field's value would be once it was coarsened to the stage at `to`. It's none if the field
// would be gone by then, or if `coarsen` fails on the way.
spec fn coarsened<Value: Owned + Copy, E>(
  field: Field,
  kept: Kept<Value>,
  to: Int,
  coarsen: fn(Str, Str, Value) -> Value fails E,
) -> Value? {
  decreases to

  if to <= field.position(kept.stage) { return kept.value }
  stage = try field.stages.get(to)
  previous = try coarsened(field, kept, to - 1, coarsen)
  coarsen(field.name, stage.name, previous) catch _ { return none }
}

// The same, for the value that a record has in that field, if any.
internal spec fn value_at<Value: Owned + Copy, E>(
  field: Field,
  record: Record<Value>,
  to: Int,
  coarsen: fn(Str, Str, Value) -> Value fails E,
) -> Value? {
  claim if to <= record.stage_of(field) { identical(result, record.fields.get(field.name)?.value) }

  coarsened(field, try record.fields.get(field.name), to, coarsen)
}

// Whether a field has gone from its stage in `before` to the one that's due, or else as near to it
// as `coarsen` allows. Removal needs no calls, so nothing stops it.
internal spec fn is_caught_up<Value: Owned + Copy, E>(
  field: Field,
  before: Record<Value>,
  after: Record<Value>,
  now: Moment,
  coarsen: fn(Str, Str, Value) -> Value fails E,
) -> Bool {
  to = field.stage_due(before.stage_of(field), before.history(), before.date_of(field), now)
  reached = after.stage_of(field)
  reached == to
    or (before.stage_of(field) <= reached < to
      and to < field.stages.size
      and is_stuck(field, after, coarsen))
}

// Whether `coarsen` fails on the value that a field has now, for the stage that comes next.
internal spec fn is_stuck<Value: Owned + Copy, E>(
  field: Field,
  record: Record<Value>,
  coarsen: fn(Str, Str, Value) -> Value fails E,
) -> Bool {
  kept = record.fields.get(field.name) else return false
  stage = field.stages.get(record.stage_of(field) + 1) else return false
  _ = coarsen(field.name, stage.name, kept.value) catch _ { return true }
  false
}

// The terms and lemmas below lead from the helpers' claims to those of `age`.

// Whether a reduction leads from a value's stage to a later one, by way of all those in between.
spec fn Policy.can_follow<Value: Owned>(self, reduction: Reduction, kept: Kept<Value>) -> Bool {
  field = @fields.get(reduction.field) else return false
  (from, to) = (field.position(kept.stage), field.position(reduction.to))
  from < to < field.stages.size
    and reduction.via == field.stages[from + 1..to].map(stage => stage.name)
}

// Whether `after` is what comes of taking `before` along a reduction, as far as `coarsen` allows.
spec fn Policy.is_result_of<Value: Owned + Copy, E>(
  self,
  reduction: Reduction,
  before: Kept<Value>,
  after: Kept<Value>,
  coarsen: fn(Str, Str, Value) -> Value fails E,
) -> Bool {
  field = @fields.get(reduction.field) else return false
  (reached, to) = (field.position(after.stage), field.position(reduction.to))
  field.position(before.stage) <= reached <= to
    and after.date == before.date
    and identical(coarsened(field, before, reached, coarsen), some(after.value))
    and (reached == to or coarsened(field, before, reached + 1, coarsen) is none)
}

// The same, for the values that two records have in the reduction's field.
spec fn Policy.was_followed<Value: Owned + Copy, E>(
  self,
  reduction: Reduction,
  before: Record<Value>,
  after: Record<Value>,
  coarsen: fn(Str, Str, Value) -> Value fails E,
) -> Bool {
  before.fields.get(reduction.field) is some(was)
    and after.fields.get(reduction.field) is some(kept)
    and @is_result_of(reduction, was, kept, coarsen)
}

// A record whose plan has been followed, as far as `coarsen` allows, has caught up in every field.
proof fn caught_up<Value: Owned + Copy, E>(
  policy: Policy,
  before: Record<Value>,
  after: Record<Value>,
  now: Moment,
  coarsen: fn(Str, Str, Value) -> Value fails E,
) {
  spec history = before.history()

  require policy.fits(before), identical(after, Record { ..before, fields: after.fields })
  require every each in policy.plan_record(before, now).reductions {
    if each.to is none {
      not after.fields.has(each.field)
    } else {
      policy.was_followed(each, before, after, coarsen)
    }
  }

  require every name: Text {
    (any each in policy.plan_record(before, now).reductions { each.field == name })
      or identical(after.fields.get(name), before.fields.get(name))
  }

  claim keeps_its_dates(before, after)
  claim every _, field in policy.fields { is_caught_up(field, before, after, now, coarsen) }
  claim every name, field in policy.fields {
    if after.fields.get(name) is some(kept) {
      identical(value_at(field, before, after.stage_of(field), coarsen), some(kept.value))
    }
  }

  claim (every each in policy.plan_record(before, now).reductions {
    each.to is none or after.fields.get(each.field)?.stage == each.to
  })
    == every _, field in policy.fields {
      after.stage_of(field)
        == field.stage_due(before.stage_of(field), history, before.date_of(field), now)
    }

  claim policy.fits(after) by { still_fits(policy, before, after) }
  claim every name, field in policy.fields {
    if after.fields.has(name) {
      policy.must_go(field, after.stage_of(field), history, before.date_of(field), now)
        == (policy.is_stuck_copy(field, before, now, coarsen) and not field.is_held(history, now))
    }
  } by {
    stuck_copies_must_go(policy, field, before, after, now, coarsen)
  }
}

// Coarsening and removing values can't leave a copy dated later than its source.
proof fn still_fits<Value: Owned>(policy: Policy, before: Record<Value>, after: Record<Value>) {
  require policy.fits(before), keeps_its_dates(before, after)
  require identical(after, Record { ..before, fields: after.fields })
  require every name, kept in after.fields { policy.has_stage(name, kept.stage) }
  claim policy.fits(after)
}

// A stage can only be made if all those on the way to it can.
internal proof fn made_in_turn<Value: Owned + Copy, E>(
  field: Field,
  record: Record<Value>,
  to: Int,
  coarsen: fn(Str, Str, Value) -> Value fails E,
) {
  decreases to
  claim if value_at(field, record, to, coarsen) is not none {
    every stage in record.stage_of(field)..=to {
      value_at(field, record, stage, coarsen) is not none
    }
  }

  if to > record.stage_of(field) { made_in_turn(field, record, to - 1, coarsen) }
}

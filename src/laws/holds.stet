// Rule 2: a held field is never reduced.
part of laws

// A field is never reduced under a hold, or in its grace after one.
pub fn held_field_is_untouched(
  policy: Policy,
  edit record: Record<Text>,
  now: Moment,
  coarsen: fn(Str, Str, Text) -> Text fails Failed,
) {
  claim every name, field in policy.fields {
    if is_held_in(field, old record, now) {
      record.fields.get(name) == (old record).fields.get(name)
    }
  }

  _ = policy.age(edit record, now, coarsen)
}

// Nor does a plan ask its caller to reduce one, in any record that has the id it names.
pub fn plan_spares_held_fields(policy: Policy, records: [Record<Text>], now: Moment) -> Plan {
  claim if succeeds {
    every reduction in result.reductions {
      records.any(record => record.id == reduction.record) and every record in records {
        if record.id == reduction.record {
          policy.fields.get(reduction.field) is some(field) and not is_held_in(field, record, now)
        }
      }
    }
  }

  policy.plan(records, now)
}

// A field with no grace is held just while it's under a hold. The claims on plans, runs and storing
// depend on a grace only through `is_held`.
pub proof fn no_grace_adds_nothing(field: Field, record: Record<Text>, at: Moment) {
  require field.grace == 0s
  claim field.is_held(record.history(), at) == is_under_hold(field, record, at)
  claim not is_in_grace(field, record, at)
}

// The laws above are written and proved in these terms.

// The laws have their own wording of `Field.is_held`, in terms of the record as its owner sees it.
spec fn is_held_in(field: Field, record: Record<Text>, at: Moment) -> Bool {
  is_under_hold(field, record, at) or is_in_grace(field, record, at)
}

spec fn is_under_hold(field: Field, record: Record<Text>, at: Moment) -> Bool {
  any hold in record.holds {
    (field.held_by.has(hold.kind) or field.paused_by.has(hold.kind))
      and hold.from <= at
      and if hold.until is some(until) { at < until } else { true }
  }
}

spec fn is_in_grace(field: Field, record: Record<Text>, at: Moment) -> Bool {
  any hold in record.holds {
    (field.held_by.has(hold.kind) or field.paused_by.has(hold.kind))
      and hold.until is some(release)
      and release.micros() <= at.micros() < release.micros() + field.grace.micros()
  }
}

// The code treats a hold and its grace as one stretch of time. That comes to the same, in a record
// whose holds don't end before they begin.
proof fn held_either_way(policy: Policy, record: Record<Text>, at: Moment) {
  claim every _, field in policy.fields {
    if field.is_held(record.history(), at) { is_held_in(field, record, at) }
  }

  claim every _, field in policy.fields {
    if policy.fits(record) and is_held_in(field, record, at) { field.is_held(record.history(), at) }
  }
}

// Removes the copies that `coarsen` has failed on, before they outlast their sources.
//
// A field is *stuck* in a stage if `coarsen` fails to make the next. It normally stays there, but
// it goes if it would give away a source whose time is up. That rule has three pieces:
// - `gives_away` says whether staying in a stage would do that.
// - `is_stuck_copy` is the rule as `age` promises it, of the record before a run: `coarsen` will
//   leave the field in such a stage.
// - `must_go` is the rule as the code applies it, after coarsening, when it needn't call `coarsen`
//   again: the field is in such a stage, and is still due.
//
// The lemma `stuck_copies_must_go` shows that the last two agree about any field that isn't held.
part of policy

// Removes each field that `coarsen` has left behind its schedule, if it gives away a source whose
// time is up.
fn Policy.remove_stuck_copies<Value: Owned>(self, edit record: Record<Value>, now: Moment) {
  spec before = old record

  proved require @fits(record)
  claim @fits(record) and identical(record, Record { ..before, fields: record.fields })
  claim keeps_its_dates(before, record)
  claim every name, field in @fields {
    if @must_go(field, before.stage_of(field), before.history(), before.date_of(field), now) {
      not record.fields.has(name)
    } else {
      identical(record.fields.get(name), before.fields.get(name))
    }
  }

  history = record.history()
  record.fields.retain((name, kept) => not @check_must_go(name, kept, history, now))
  proof still_fits(self, before, record)
}

fn Policy.check_must_go<Value: Owned>(
  self,
  name: Text,
  kept: Kept<Value>,
  history: History,
  now: Moment,
) -> Bool {
  claim result
    == @must_go(@fields[name], @fields[name].position(kept.stage), history, kept.date, now)

  field = @fields[name]
  current = field.position_of(kept.stage)
  check_gives_away(@fields, field, current, history, kept.date, now)
    and field.review(current, history, kept.date, now).stage > current
}

fn check_gives_away(
  fields: Map<Text, Field>,
  derived: Field,
  stage: Size,
  history: History,
  date: Moment?,
  now: Moment,
) -> Bool {
  proved require stage <= derived.stages.size and follows_its_sources(fields, derived)
  claim result == gives_away(fields, derived, stage, history, date, now)

  for each in derived.stages[stage..] {
    for source in each.reveals {
      origin = fields[source.field]
      if origin.check_time_up(origin.position_of(source.stage), history, date, now) { return true }
    }
  }

  false
}

// The claims are written in these terms.

// Whether a stage of `derived`, or any later one, reveals a source whose time is up. That's judged
// from the copy's `date`, since the value that it was made from may have been replaced.
spec fn gives_away(
  fields: Map<Text, Field>,
  derived: Field,
  stage: Size,
  history: History,
  date: Moment?,
  at: Moment,
) -> Bool {
  any i in stage..derived.stages.size {
    any source in derived.stages[i].reveals { source.is_time_up(fields, history, date, at) }
  }
}

// Whether `coarsen` can't take a field beyond some stage, and that one or a later one reveals a
// source whose time is up by the field's own date.
internal spec fn Policy.is_stuck_copy<Value: Owned + Copy, E>(
  self,
  field: Field,
  record: Record<Value>,
  now: Moment,
  coarsen: fn(Str, Str, Value) -> Value fails E,
) -> Bool {
  any stop in record.stage_of(field)..field.stages.size - 1 {
    value_at(field, record, stop, coarsen) is not none
      and value_at(field, record, stop + 1, coarsen) is none
      and gives_away(@fields, field, stop, record.history(), record.date_of(field), now)
  }
}

// Whether a field is due to leave a stage, and gives a source away by staying.
spec fn Policy.must_go(
  self,
  field: Field,
  stage: Size,
  history: History,
  date: Moment?,
  now: Moment,
) -> Bool {
  field.is_due(stage, history, date, now) and gives_away(@fields, field, stage, history, date, now)
}

// The two agree about a field that's been coarsened as far as it can be, since there's only one
// stage at which `coarsen` can stop.
proof fn stuck_copies_must_go<Value: Owned + Copy, E>(
  policy: Policy,
  field: Field,
  before: Record<Value>,
  after: Record<Value>,
  now: Moment,
  coarsen: fn(Str, Str, Value) -> Value fails E,
) {
  require follows_its_sources(policy.fields, field)
  require is_caught_up(field, before, after, now, coarsen)
  require if after.fields.get(field.name) is some(kept) {
    identical(value_at(field, before, after.stage_of(field), coarsen), some(kept.value))
  }

  claim if after.fields.has(field.name) {
    policy.must_go(field, after.stage_of(field), before.history(), before.date_of(field), now)
      == (policy.is_stuck_copy(field, before, now, coarsen)
        and not field.is_held(before.history(), now))
  }

  made_in_turn(field, before, after.stage_of(field), coarsen)
}

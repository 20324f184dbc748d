// The package's promises, as laws about calls of its public functions. This file is only here for
// its proofs, and the package's users can't import it.
//
// Don't name it proved.stet. With such a file in the project, `stet prove` no longer tries the
// generic functions when it proves ageout.stet, and reports their loops there as not proved.
//
// Each law takes `coarsen` as a parameter, so that it's proved for any function without effects.
//
// A stage is given by its position, so a higher one has less detail, and the highest is removal.
import ./fields { Field, Source, older_is_up_first }
import ./history { Event }
import ./holds { Hold, time_passes_while_free }
import ./limits { Limit }
import ./moments { is_reached }
import ./policy {
  Plan, Policy, Reduction, is_caught_up, is_due_again, is_stuck, made_in_turn, value_at,
}
import ./records { Record }

pub data Failed {}

// No run gives back detail or changes a date, whatever the time and the record's history.
pub fn never_regains_detail(
  policy: Policy,
  edit record: Record<Text>,
  now: Moment,
  coarsen: fn(Str, Str, Text) -> Text fails Failed,
) {
  claim every _, field in policy.fields { record.stage_of(field) >= (old record).stage_of(field) }
  claim every name, kept in record.fields {
    (old record).fields.get(name) is some(was) and kept.date == was.date
  }

  _ = policy.age(edit record, now, coarsen)
}

// A field is never reduced under a hold, or in its grace after one.
pub fn held_field_is_untouched(
  policy: Policy,
  edit record: Record<Text>,
  now: Moment,
  coarsen: fn(Str, Str, Text) -> Text fails Failed,
) {
  claim every name, field in policy.fields {
    if is_held_in(field, old record, now) {
      record.fields.get(name) == (old record).fields.get(name)
    }
  }

  _ = policy.age(edit record, now, coarsen)
}

// Nor does storing lose one that's held at the moment that it's given or at any later one,
// whichever field it's asked to fill.
pub fn storing_spares_held_values(
  policy: Policy,
  edit record: Record<Text>,
  name: Text,
  value: Text,
  now: Moment,
) {
  claim every other, field in policy.fields {
    every at: Moment {
      if now <= at and (old record).fields.has(other) and is_held_in(field, old record, at) {
        record.fields.get(other) == (old record).fields.get(other)
      }
    }
  }

  policy.store(edit record, name, value, now)
}

// Nor does a plan ask its caller to reduce one, in any record that has the id it names.
pub fn plan_spares_held_fields(policy: Policy, records: [Record<Text>], now: Moment) -> Plan {
  claim if succeeds {
    every reduction in result.reductions {
      records.any(record => record.id == reduction.record) and every record in records {
        if record.id == reduction.record {
          policy.fields.get(reduction.field) is some(field) and not is_held_in(field, record, now)
        }
      }
    }
  }

  policy.plan(records, now)
}

// Storing never loses a value to an older one, whatever moment it's given.
pub fn storing_spares_newer_values(
  policy: Policy,
  edit record: Record<Text>,
  name: Text,
  value: Text,
  now: Moment,
) {
  claim every other, was in (old record).fields {
    record.fields.get(other) is some(kept)
      and if was.date is some(date) { kept.date is some(new_date) and date <= new_date }
  }

  policy.store(edit record, name, value, now)
}

// No detail is lost early. A field only leaves a stage if a limit on it, or on a later one, has had
// its full length since both the value's date and an event that starts it. The only exception is a
// stuck copy whose source's time is up, and the run that removes one fails.
pub fn nothing_goes_early(
  policy: Policy,
  edit record: Record<Text>,
  now: Moment,
  coarsen: fn(Str, Str, Text) -> Text fails Failed,
) {
  claim every _, field in policy.fields {
    every left in (old record).stage_of(field)..record.stage_of(field) {
      (fails and policy.is_stuck_copy(field, old record, now, coarsen))
        or any i in left..field.stages.size {
          any limit in field.stages[i].limits {
            has_had_full_length(limit, old record, (old record).date_of(field), now)
          }
        }
    }
  }

  spec history = record.history()
  prove every _, field in policy.fields {
    every left in record.stage_of(field)..field.stage_due(
      record.stage_of(field),
      history,
      record.date_of(field),
      now,
    ) {
      any i in left..field.stages.size {
        any limit in field.stages[i].limits {
          has_had_full_length(limit, record, record.date_of(field), now)
        }
      }
    }
  }

  _ = policy.age(edit record, now, coarsen)
}

// Until a value's date, no run touches it. That goes for a stuck copy too.
pub fn nothing_goes_before_its_date(
  policy: Policy,
  edit record: Record<Text>,
  now: Moment,
  coarsen: fn(Str, Str, Text) -> Text fails Failed,
) {
  claim every name, kept in (old record).fields {
    if kept.date is some(date) and now < date { record.fields.get(name) == kept }
  }

  prove every name, kept in record.fields {
    if policy.fits(record) and kept.date is some(date) and now < date {
      policy.fields.get(name) is some(field)
        and not field.is_due(record.stage_of(field), record.history(), record.date_of(field), now)
    }
  }

  _ = policy.age(edit record, now, coarsen)
}

// No detail lingers. Once a record has had no events or holds for as long as a limit that's been
// started, and the value is that old too, a run that's outside the field's grace takes it past that
// limit's stage. The only excuse is that `coarsen` fails on that field's own value, and even that
// doesn't put off its removal.
pub fn nothing_lingers(
  policy: Policy,
  edit record: Record<Text>,
  quiet_since: Moment,
  now: Moment,
  coarsen: fn(Str, Str, Text) -> Text fails Failed,
) {
  require quiet_since <= now
  require record.events.all(event => event.at <= quiet_since)
  require record.holds.all(hold => hold.until is some(until) and until <= quiet_since)
  claim if policy.fits(old record) {
    every _, field in policy.fields {
      every index, stage in field.stages {
        every limit in stage.limits {
          if now - quiet_since >= limit.keep
              and not is_in_grace(field, old record, now)
              and has_started(limit, old record, (old record).date_of(field), quiet_since) {
            record.stage_of(field) > index
              or (fails and index < field.stages.size - 1 and is_stuck(field, record, coarsen))
          }
        }
      }
    }
  }

  spec history = record.history()
  prove every _, field in policy.fields {
    every stage in field.stages {
      every limit in stage.limits {
        if now - quiet_since >= limit.keep
            and has_started(limit, record, record.date_of(field), quiet_since) {
          limit.is_used_up(history, record.date_of(field), field.paused_by, quiet_since, now)
        }
      }
    }
  } by {
    time_passes_while_free(history.holds, field.paused_by, quiet_since, quiet_since, now)
  }

  prove every _, field in policy.fields {
    every index, stage in field.stages {
      every limit in stage.limits {
        if now - quiet_since >= limit.keep
            and not is_in_grace(field, record, now)
            and has_started(limit, record, record.date_of(field), quiet_since) {
          field.stage_due(record.stage_of(field), history, record.date_of(field), now) > index
        }
      }
    }
  }

  _ = policy.age(edit record, now, coarsen)
}

// Any run that finds a field free of holds and graces takes it past every stage whose time is up,
// whenever that was. The excuse is the same as above.
pub fn free_field_catches_up(
  policy: Policy,
  edit record: Record<Text>,
  now: Moment,
  coarsen: fn(Str, Str, Text) -> Text fails Failed,
) {
  claim every _, field in policy.fields {
    every index in 0..field.stages.size {
      if policy.fits(old record)
          and not is_held_in(field, old record, now)
          and field.is_time_up(index, (old record).history(), (old record).date_of(field), now) {
        record.stage_of(field) > index
          or (fails and index < field.stages.size - 1 and is_stuck(field, record, coarsen))
      }
    }
  }

  _ = policy.age(edit record, now, coarsen)
}

// A field with no grace is held just while it's under a hold. The claims on plans, runs and storing
// depend on a grace only through `is_held`.
pub proof fn no_grace_adds_nothing(field: Field, record: Record<Text>, at: Moment) {
  require field.grace == 0s
  claim field.is_held(record.history(), at) == is_under_hold(field, record, at)
  claim not is_in_grace(field, record, at)
}

// No change goes unreported, and nothing is reported that didn't happen, even if the run fails.
pub fn report_tells_all(
  policy: Policy,
  edit record: Record<Text>,
  now: Moment,
  coarsen: fn(Str, Str, Text) -> Text fails Failed,
) -> List<Reduction> {
  claim succeeds
  claim every name: Text {
    (record.fields.get(name) != (old record).fields.get(name))
      == any each in result { each.field == name }
  }

  claim every each in result {
    each.record == record.id
      and (old record).fields.get(each.field)?.stage == each.from
      and record.fields.get(each.field)?.stage == each.to
  }

  var made = List<Reduction>()
  _ = policy.age_and_report(edit record, now, coarsen, edit made) catch _ {}
  prove every name: Text {
    if record.fields.get(name)?.stage == (old record).fields.get(name)?.stage {
      record.fields.get(name) == (old record).fields.get(name)
    }
  }

  made
}

// Asking for a report makes no difference to a run, so these laws hold for both calls.
pub fn reporting_changes_nothing(
  policy: Policy,
  edit reported: Record<Text>,
  edit plain: Record<Text>,
  now: Moment,
  coarsen: fn(Str, Str, Text) -> Text fails Failed,
) -> Bool {
  proved require identical(reported, plain)
  claim result and reported == plain

  var made = List<Reduction>()
  with_report: Plan? = policy.age_and_report(edit reported, now, coarsen, edit made) catch _ {
    none
  }

  without: Plan? = policy.age(edit plain, now, coarsen) catch _ { none }
  with_report == without
}

pub data Succeeded { punctual: Bool, late: Bool }

// Earlier runs make no difference to the stage and the value that a run leaves in a field that
// isn't held. Any of the runs may fail, including the last. Nor do they change whether it succeeds,
// except by removing a stuck copy that it would have failed on.
pub fn late_run_catches_up(
  policy: Policy,
  edit punctual: Record<Text>,
  edit late: Record<Text>,
  runs: [Moment],
  now: Moment,
  coarsen: fn(Str, Str, Text) -> Text fails Failed,
) -> Succeeded {
  require punctual == late, runs.all(run => run <= now)
  claim result.punctual == result.late
    or (result.punctual and any _, field in policy.fields {
      policy.is_stuck_copy(field, old late, now, coarsen) and not is_held_in(field, late, now)
    })

  claim every name, field in policy.fields {
    if not is_held_in(field, late, now) { punctual.fields.get(name) == late.fields.get(name) }
  }

  claim if every _, field in policy.fields { not is_held_in(field, late, now) } { punctual == late }

  for run in runs {
    invariant identical(punctual, Record { ..late, fields: punctual.fields })
    invariant policy.fits(punctual) == policy.fits(late)
    invariant every _, field in policy.fields {
      late.stage_of(field) <= punctual.stage_of(field)
        and (punctual.stage_of(field) == late.stage_of(field)
          or field.is_time_up(
            punctual.stage_of(field) - 1,
            late.history(),
            late.date_of(field),
            now,
          )
          or (not punctual.fields.has(field.name)
            and policy.is_stuck_copy(field, late, now, coarsen)))
    }

    invariant every _, field in policy.fields { is_on_the_way(field, late, punctual, coarsen) }

    spec before = punctual
    _ = policy.age(edit punctual, run, coarsen) catch _ {}
    prove every _, field in policy.fields { is_on_the_way(field, late, punctual, coarsen) } by {
      same_from_there(field, late, before, punctual.stage_of(field), coarsen)
    }

    prove every _, field in policy.fields {
      if policy.is_stuck_copy(field, before, run, coarsen) {
        policy.is_stuck_copy(field, late, now, coarsen)
      }
    } by {
      stuck_all_along(policy, field, late, before, run, now, coarsen)
    }
  }

  // Both records are due to reach the same stages, and by the same values.
  spec history = late.history()
  prove every _, field in policy.fields {
    is_held_in(field, late, now)
      or policy.is_stuck_copy(field, late, now, coarsen)
      or field.stage_due(punctual.stage_of(field), history, punctual.date_of(field), now)
        == field.stage_due(late.stage_of(field), history, late.date_of(field), now)
  }

  prove every _, field in policy.fields {
    if punctual.fields.has(field.name) {
      policy.is_stuck_copy(field, punctual, now, coarsen)
        == policy.is_stuck_copy(field, late, now, coarsen)
    }
  } by {
    stuck_all_along(policy, field, late, punctual, now, now, coarsen)
  }

  prove every _, field in policy.fields {
    if punctual.fields.has(field.name) { punctual.date_of(field) == late.date_of(field) }
  }

  proof held_either_way(policy, late, now)
  spec start = late
  spec midway = punctual
  var succeeded = Succeeded { punctual: true, late: true }
  _ = policy.age(edit punctual, now, coarsen) catch _ { succeeded.punctual = false }
  _ = policy.age(edit late, now, coarsen) catch _ { succeeded.late = false }
  prove every _, field in policy.fields { is_on_the_way(field, start, punctual, coarsen) } by {
    same_from_there(field, start, midway, punctual.stage_of(field), coarsen)
  }

  // A stuck copy is gone from both.
  prove every name, field in policy.fields {
    if policy.fits(start)
        and policy.is_stuck_copy(field, start, now, coarsen)
        and not is_held_in(field, start, now) {
      not punctual.fields.has(name) and not late.fields.has(name)
    }
  }

  prove every _, field in policy.fields {
    if policy.fits(start) and not policy.is_stuck_copy(field, start, now, coarsen) {
      is_caught_up(field, midway, punctual, now, coarsen)
        and is_caught_up(field, start, late, now, coarsen)
    }
  }

  // If `coarsen` stops any other field short in one of them, it stops it there in the other too.
  prove every _, field in policy.fields {
    if not policy.is_stuck_copy(field, start, now, coarsen) and not is_held_in(field, start, now) {
      punctual.stage_of(field) == late.stage_of(field)
    }
  } by {
    stuck_for_good(field, start, punctual, late.stage_of(field), coarsen)
    stuck_for_good(field, start, late, punctual.stage_of(field), coarsen)
  }

  prove every _, field in policy.fields {
    if succeeded.late {
      punctual.stage_of(field)
        == field.stage_due(midway.stage_of(field), history, midway.date_of(field), now)
    }
  } by {
    cases policy.is_stuck_copy(field, start, now, coarsen)
  }

  prove if succeeded.late { succeeded.punctual }

  succeeded
}

// Nothing becomes due before the reported next time, and something does then.
pub fn next_time_is_exact(
  policy: Policy,
  edit record: Record<Text>,
  now: Moment,
  later: Moment,
  coarsen: fn(Str, Str, Text) -> Text fails Failed,
) -> Bool {
  require now <= later
  claim if succeeds { result }

  next = policy.age(edit record, now, coarsen).next

  // A run leaves the history alone.
  prove identical(record.history(), (old record).history())

  // The fields are now in the stages for which `next` was worked out.
  prove every _, field in policy.fields {
    field.is_due(record.stage_of(field), record.history(), record.date_of(field), later)
      == is_due_again(field, old record, (old record).history(), now, later)
  }

  prove every _, field in policy.fields {
    if field.is_due(record.stage_of(field), record.history(), record.date_of(field), later) {
      is_reached(next, later)
    }
  }

  due = policy.plan_record(record, later).reductions
  if next is some(moment) and moment <= later {
    moment < later or not due.is_empty()
  } else {
    due.is_empty()
  }
}

// Once the time is up for a source's stage, by a copy's date or by the source's own, no run leaves
// that copy unheld in a stage that reveals it, or in one before that, whatever `coarsen` does.
pub fn no_copy_outlasts_its_sources_time(
  policy: Policy,
  edit record: Record<Text>,
  now: Moment,
  coarsen: fn(Str, Str, Text) -> Text fails Failed,
) {
  claim if policy.fits(old record) {
    every _, derived in policy.fields {
      every index, stage in derived.stages {
        every source in stage.reveals {
          if source.is_time_up(
            policy.fields,
            (old record).history(),
            (old record).date_of(derived),
            now,
          ) {
            record.stage_of(derived) > index or is_held_in(derived, old record, now)
          }
        }
      }
    }
  }

  claim if policy.fits(old record) {
    every _, derived in policy.fields {
      every index, stage in derived.stages {
        every source in stage.reveals {
          if is_own_time_up(policy, old record, source, now) {
            record.stage_of(derived) > index or is_held_in(derived, old record, now)
          }
        }
      }
    }
  }

  proof held_either_way(policy, record, now)
  proof copies_are_no_younger(policy, record, now)
  _ = policy.age(edit record, now, coarsen)
}

// A run that takes detail from a field also takes it from every field that reveals that detail,
// whatever `coarsen` does to the copy. But if the source is itself a stuck copy that goes early,
// its own copies keep to their schedules.
pub fn no_copy_outlives_its_source(
  policy: Policy,
  edit record: Record<Text>,
  now: Moment,
  coarsen: fn(Str, Str, Text) -> Text fails Failed,
) {
  claim every _, derived in policy.fields {
    every index, stage in derived.stages {
      every source in stage.reveals {
        if has_detail(policy, old record, source) and not has_detail(policy, record, source) {
          record.stage_of(derived) > index
            or (fails
              and not is_own_time_up(policy, old record, source, now)
              and policy.is_stuck_copy(policy.fields[source.field], old record, now, coarsen))
        }
      }
    }
  }

  proof copies_are_no_younger(policy, record, now)
  prove every _, derived in policy.fields {
    every index, stage in derived.stages {
      every source in stage.reveals {
        if policy.fits(record)
            and is_own_time_up(policy, record, source, now)
            and not policy.fields[source.field].is_held(record.history(), now) {
          record.stage_of(derived) > index
            or (derived.is_due(index, record.history(), record.date_of(derived), now)
              and source.is_time_up(policy.fields, record.history(), record.date_of(derived), now))
        }
      }
    }
  }

  _ = policy.age(edit record, now, coarsen)
}

// Once the time is up for a source's stage, no hold or grace keeps a copy of it unless one would
// keep the source too.
pub proof fn no_copy_is_held_without_its_source(
  policy: Policy,
  record: Record<Text>,
  date: Moment?,
  now: Moment,
) {
  require policy.fits(record)
  claim every _, derived in policy.fields {
    every stage in derived.stages {
      every source in stage.reveals {
        if source.is_time_up(policy.fields, record.history(), date, now)
            and is_held_in(derived, record, now) {
          is_held_in(policy.fields[source.field], record, now)
        }
      }
    }
  }

  held_either_way(policy, record, now)
}

// A new value is never made older than it has to be. It's dated at the moment of storing, unless it
// takes the date of some detail that it reveals, and that has a limit.
pub fn only_limited_detail_ages_a_copy(
  policy: Policy,
  edit record: Record<Text>,
  name: Text,
  value: Text,
  now: Moment,
) {
  claim if succeeds {
    record.fields[name].date == now or any stage in policy.fields[name].stages {
      any source in stage.reveals {
        policy.fields.get(source.field) is some(origin)
          and record.fields[name].date == (old record).date_of(origin)
          and any i in origin.position(source.stage)..origin.stages.size {
            origin.stages[i].limits.size > 0
          }
      }
    }
  }

  policy.store(edit record, name, value, now)
}

pub type Step =
  | store(field: Text, value: Text, at: Moment)
  | run(at: Moment)
  | set_history(events: List<Event>, holds: List<Hold>)

// A copy never keeps detail past the time of the value that it was made from. That's so whenever it
// was stored, and whatever has happened since, including new values for its sources.
pub fn no_copy_outlasts_what_it_was_made_from(
  policy: Policy,
  edit record: Record<Text>,
  name: Text,
  value: Text,
  stored_at: Moment,
  steps: [Step],
  now: Moment,
  coarsen: fn(Str, Str, Text) -> Text fails Failed,
) {
  claim if succeeds and policy.fits(record) {
    every index, stage in policy.fields[name].stages {
      every source in stage.reveals {
        (old record).fields.get(source.field) is some(made_from)
          and if source.is_time_up(policy.fields, record.history(), made_from.date, now) {
            record.stage_of(policy.fields[name]) > index
              or is_held_in(policy.fields[name], record, now)
          }
      }
    }
  }

  policy.store(edit record, name, value, stored_at)
  spec derived = policy.fields[name]
  spec date = record.date_of(derived)
  for step in steps {
    invariant if record.fields.get(name) is some(kept) { kept.date == date }

    match step {
      // A new value for the copy's own field would be another copy.
      :store(other, new_value, at) => if other != name {
        policy.store(edit record, other, new_value, at) catch _ {}
      }
      :run(at) => _ = policy.age(edit record, at, coarsen) catch _ {}
      :set_history(events, holds) => record = Record { ..record, events, holds }
    }
  }

  spec history = record.history()
  prove every stage in derived.stages {
    every source in stage.reveals {
      if (old record).fields.get(source.field) is some(made_from)
          and source.is_time_up(policy.fields, history, made_from.date, now) {
        source.is_time_up(policy.fields, history, date, now)
      }
    }
  } by {
    spec origin = policy.fields[source.field]
    older_is_up_first(
      origin,
      origin.position(source.stage),
      history,
      date,
      (old record).date_of(origin),
      now,
    )
  }

  spec before = record
  no_copy_outlasts_its_sources_time(policy, edit record, now, coarsen) catch _ {}
  prove identical(record.history(), history)
  prove every index, stage in derived.stages {
    every source in stage.reveals {
      if policy.fits(before)
          and source.is_time_up(policy.fields, history, before.date_of(derived), now) {
        record.stage_of(derived) > index or is_held_in(derived, before, now)
      }
    }
  }
}

spec fn can_start(event: Event, limit: Limit, date: Moment?) -> Bool {
  event.name == limit.after and if limit.waits and date is some(moment) { moment <= event.at }
}

// Whether a value with this date, and an event that starts the limit for it, had both come by `at`.
spec fn has_started(limit: Limit, record: Record<Text>, date: Moment?, at: Moment) -> Bool {
  (date else at) <= at
    and any event in record.events { can_start(event, limit, date) and event.at <= at }
}

spec fn has_had_full_length(
  limit: Limit,
  record: Record<Text>,
  date: Moment?,
  now: Moment,
) -> Bool {
  (if date is some(moment) { moment <= now and now - moment >= limit.keep })
    and any event in record.events {
      can_start(event, limit, date) and event.at <= now and now - event.at >= limit.keep
    }
}

// Whether the time is up for a source's stage, by the date of the value that the source has now.
spec fn is_own_time_up(policy: Policy, record: Record<Text>, source: Source, now: Moment) -> Bool {
  record.fields.get(source.field) is some(kept)
    and source.is_time_up(policy.fields, record.history(), kept.date, now)
}

// A copy is at least as old as any source whose time can be up, so by its date it's up no later.
proof fn copies_are_no_younger(policy: Policy, record: Record<Text>, now: Moment) {
  claim every _, derived in policy.fields {
    every stage in derived.stages {
      every source in stage.reveals {
        if policy.fits(record)
            and record.fields.has(derived.name)
            and is_own_time_up(policy, record, source, now) {
          source.is_time_up(policy.fields, record.history(), record.date_of(derived), now)
        }
      }
    }
  } by {
    origin = policy.fields[source.field]
    (date, younger) = (record.date_of(derived), record.date_of(origin))
    older_is_up_first(origin, origin.position(source.stage), record.history(), date, younger, now)
  }
}

spec fn has_detail(policy: Policy, record: Record<Text>, source: Source) -> Bool {
  policy.fields.get(source.field) is some(field)
    and record.stage_of(field) <= field.position(source.stage)
}

// The laws have their own wording of `Field.is_held`, in terms of the record as its owner sees it.
spec fn is_held_in(field: Field, record: Record<Text>, at: Moment) -> Bool {
  is_under_hold(field, record, at) or is_in_grace(field, record, at)
}

spec fn is_under_hold(field: Field, record: Record<Text>, at: Moment) -> Bool {
  any hold in record.holds {
    (field.held_by.has(hold.kind) or field.paused_by.has(hold.kind))
      and hold.from <= at
      and if hold.until is some(until) { at < until } else { true }
  }
}

spec fn is_in_grace(field: Field, record: Record<Text>, at: Moment) -> Bool {
  any hold in record.holds {
    (field.held_by.has(hold.kind) or field.paused_by.has(hold.kind))
      and hold.until is some(release)
      and release.micros() <= at.micros() < release.micros() + field.grace.micros()
  }
}

// The code treats a hold and its grace as one stretch of time. That comes to the same, in a record
// whose holds don't end before they begin.
proof fn held_either_way(policy: Policy, record: Record<Text>, at: Moment) {
  claim every _, field in policy.fields {
    if field.is_held(record.history(), at) { is_held_in(field, record, at) }
  }

  claim every _, field in policy.fields {
    if policy.fits(record) and is_held_in(field, record, at) { field.is_held(record.history(), at) }
  }
}

// Whether a field of `aged`, if it's still there, has the value that comes from coarsening `start`,
// and the same date.
spec fn is_on_the_way(
  field: Field,
  start: Record<Text>,
  aged: Record<Text>,
  coarsen: fn(Str, Str, Text) -> Text fails Failed,
) -> Bool {
  kept = aged.fields.get(field.name) else return true
  value_at(field, start, aged.stage_of(field), coarsen) == kept.value
    and kept.date == start.date_of(field)
}

// Stopping on the way makes no difference to the values that follow.
proof fn same_from_there(
  field: Field,
  start: Record<Text>,
  aged: Record<Text>,
  to: Int,
  coarsen: fn(Str, Str, Text) -> Text fails Failed,
) {
  require start.stage_of(field) <= aged.stage_of(field) <= to
  require is_on_the_way(field, start, aged, coarsen)
  decreases to
  claim if aged.fields.has(field.name) {
    value_at(field, aged, to, coarsen) == value_at(field, start, to, coarsen)
  }

  if to > aged.stage_of(field) { same_from_there(field, start, aged, to - 1, coarsen) }
}

// No run can take a field beyond the stage where another got stuck.
proof fn stuck_for_good(
  field: Field,
  start: Record<Text>,
  aged: Record<Text>,
  to: Int,
  coarsen: fn(Str, Str, Text) -> Text fails Failed,
) {
  require start.stage_of(field) <= aged.stage_of(field)
  require is_on_the_way(field, start, aged, coarsen)
  decreases to
  claim if is_stuck(field, aged, coarsen) and to > aged.stage_of(field) {
    value_at(field, start, to, coarsen) is none
  }

  if to > aged.stage_of(field) { stuck_for_good(field, start, aged, to - 1, coarsen) }
}

// Stopping on the way makes no difference to whether a copy is stuck, and one that's stuck stays
// so.
proof fn stuck_all_along(
  policy: Policy,
  field: Field,
  start: Record<Text>,
  aged: Record<Text>,
  run: Moment,
  now: Moment,
  coarsen: fn(Str, Str, Text) -> Text fails Failed,
) {
  require start.stage_of(field) <= aged.stage_of(field), run <= now
  require is_on_the_way(field, start, aged, coarsen)
  require identical(aged.history(), start.history())
  claim if policy.is_stuck_copy(field, aged, run, coarsen) {
    policy.is_stuck_copy(field, start, now, coarsen)
  }

  claim if aged.fields.has(field.name) and policy.is_stuck_copy(field, start, run, coarsen) {
    policy.is_stuck_copy(field, aged, run, coarsen)
  }

  made_in_turn(field, start, aged.stage_of(field), coarsen)
  prove every to in aged.stage_of(field)..field.stages.size {
    value_at(field, aged, to, coarsen) == value_at(field, start, to, coarsen)
  }
}

// Rules 1, 3 and 5: a field only loses detail, and does so on time, and the next time says when.
part of laws

import ../history { Event }
import ../holds { time_passes_while_free }
import ../limits { Limit }
import ../moments { is_reached }
import ../policy { is_due_again, is_stuck }

// No run gives back detail or changes a date, whatever the time and the record's history.
pub fn never_regains_detail(
  policy: Policy,
  edit record: Record<Text>,
  now: Moment,
  coarsen: fn(Str, Str, Text) -> Text fails Failed,
) {
  claim every _, field in policy.fields { record.stage_of(field) >= (old record).stage_of(field) }
  claim every name, kept in record.fields {
    (old record).fields.get(name) is some(was) and kept.date == was.date
  }

  _ = policy.age(edit record, now, coarsen)
}

// No detail is lost early. A field only leaves a stage if a limit on it, or on a later one, has had
// its full length since both the value's date and an event that starts it. The only exception is a
// stuck copy whose source's time is up, and the run that removes one fails.
pub fn nothing_goes_early(
  policy: Policy,
  edit record: Record<Text>,
  now: Moment,
  coarsen: fn(Str, Str, Text) -> Text fails Failed,
) {
  claim every _, field in policy.fields {
    every left in (old record).stage_of(field)..record.stage_of(field) {
      (fails and policy.is_stuck_copy(field, old record, now, coarsen))
        or any i in left..field.stages.size {
          any limit in field.stages[i].limits {
            has_had_full_length(limit, old record, (old record).date_of(field), now)
          }
        }
    }
  }

  spec history = record.history()
  prove every _, field in policy.fields {
    every left in record.stage_of(field)..field.stage_due(
      record.stage_of(field),
      history,
      record.date_of(field),
      now,
    ) {
      any i in left..field.stages.size {
        any limit in field.stages[i].limits {
          has_had_full_length(limit, record, record.date_of(field), now)
        }
      }
    }
  }

  _ = policy.age(edit record, now, coarsen)
}

// Until a value's date, no run touches it. That goes for a stuck copy too.
pub fn nothing_goes_before_its_date(
  policy: Policy,
  edit record: Record<Text>,
  now: Moment,
  coarsen: fn(Str, Str, Text) -> Text fails Failed,
) {
  claim every name, kept in (old record).fields {
    if kept.date is some(date) and now < date { record.fields.get(name) == kept }
  }

  prove every name, kept in record.fields {
    if policy.fits(record) and kept.date is some(date) and now < date {
      policy.fields.get(name) is some(field)
        and not field.is_due(record.stage_of(field), record.history(), record.date_of(field), now)
    }
  }

  _ = policy.age(edit record, now, coarsen)
}

// No detail lingers. Once a record has had no events or holds for as long as a limit that's been
// started, and the value is that old too, a run that's outside the field's grace takes it past that
// limit's stage. The only excuse is that `coarsen` fails on that field's own value, and even that
// doesn't put off its removal.
pub fn nothing_lingers(
  policy: Policy,
  edit record: Record<Text>,
  quiet_since: Moment,
  now: Moment,
  coarsen: fn(Str, Str, Text) -> Text fails Failed,
) {
  require quiet_since <= now
  require record.events.all(event => event.at <= quiet_since)
  require record.holds.all(hold => hold.until is some(until) and until <= quiet_since)
  claim if policy.fits(old record) {
    every _, field in policy.fields {
      every index, stage in field.stages {
        every limit in stage.limits {
          if now - quiet_since >= limit.keep
              and not is_in_grace(field, old record, now)
              and has_started(limit, old record, (old record).date_of(field), quiet_since) {
            record.stage_of(field) > index
              or (fails and index < field.stages.size - 1 and is_stuck(field, record, coarsen))
          }
        }
      }
    }
  }

  spec history = record.history()
  prove every _, field in policy.fields {
    every stage in field.stages {
      every limit in stage.limits {
        if now - quiet_since >= limit.keep
            and has_started(limit, record, record.date_of(field), quiet_since) {
          limit.is_used_up(history, record.date_of(field), field.paused_by, quiet_since, now)
        }
      }
    }
  } by {
    time_passes_while_free(history.holds, field.paused_by, quiet_since, quiet_since, now)
  }

  prove every _, field in policy.fields {
    every index, stage in field.stages {
      every limit in stage.limits {
        if now - quiet_since >= limit.keep
            and not is_in_grace(field, record, now)
            and has_started(limit, record, record.date_of(field), quiet_since) {
          field.stage_due(record.stage_of(field), history, record.date_of(field), now) > index
        }
      }
    }
  }

  _ = policy.age(edit record, now, coarsen)
}

// Any run that finds a field free of holds and graces takes it past every stage whose time is up,
// whenever that was. The excuse is the same as in `nothing_lingers`.
pub fn free_field_catches_up(
  policy: Policy,
  edit record: Record<Text>,
  now: Moment,
  coarsen: fn(Str, Str, Text) -> Text fails Failed,
) {
  claim every _, field in policy.fields {
    every index in 0..field.stages.size {
      if policy.fits(old record)
          and not is_held_in(field, old record, now)
          and field.is_time_up(index, (old record).history(), (old record).date_of(field), now) {
        record.stage_of(field) > index
          or (fails and index < field.stages.size - 1 and is_stuck(field, record, coarsen))
      }
    }
  }

  _ = policy.age(edit record, now, coarsen)
}

// Nothing becomes due before the reported next time, and something does then.
pub fn next_time_is_exact(
  policy: Policy,
  edit record: Record<Text>,
  now: Moment,
  later: Moment,
  coarsen: fn(Str, Str, Text) -> Text fails Failed,
) -> Bool {
  require now <= later
  claim if succeeds { result }

  next = policy.age(edit record, now, coarsen).next

  // A run leaves the history alone.
  prove identical(record.history(), (old record).history())

  // The fields are now in the stages for which `next` was worked out.
  prove every _, field in policy.fields {
    field.is_due(record.stage_of(field), record.history(), record.date_of(field), later)
      == is_due_again(field, old record, (old record).history(), now, later)
  }

  prove every _, field in policy.fields {
    if field.is_due(record.stage_of(field), record.history(), record.date_of(field), later) {
      is_reached(next, later)
    }
  }

  due = policy.plan_record(record, later).reductions
  if next is some(moment) and moment <= later {
    moment < later or not due.is_empty()
  } else {
    due.is_empty()
  }
}

// The laws above are written and proved in these terms.

spec fn can_start(event: Event, limit: Limit, date: Moment?) -> Bool {
  event.name == limit.after and if limit.waits and date is some(moment) { moment <= event.at }
}

// Whether a value with this date, and an event that starts the limit for it, had both come by `at`.
spec fn has_started(limit: Limit, record: Record<Text>, date: Moment?, at: Moment) -> Bool {
  (date else at) <= at
    and any event in record.events { can_start(event, limit, date) and event.at <= at }
}

spec fn has_had_full_length(
  limit: Limit,
  record: Record<Text>,
  date: Moment?,
  now: Moment,
) -> Bool {
  (if date is some(moment) { moment <= now and now - moment >= limit.keep })
    and any event in record.events {
      can_start(event, limit, date) and event.at <= now and now - event.at >= limit.keep
    }
}

// Rules 6 and 7: a copy never keeps detail past its source's time, and is dated by its sources.
part of laws

import ../fields { Source, older_is_up_first }
import ../history { Event }
import ../holds { Hold }

// Once the time is up for a source's stage, by a copy's date or by the source's own, no run leaves
// that copy unheld in a stage that reveals it, or in one before that, whatever `coarsen` does.
pub fn copy_goes_when_its_sources_time_is_up(
  policy: Policy,
  edit record: Record<Text>,
  now: Moment,
  coarsen: fn(Str, Str, Text) -> Text fails Failed,
) {
  claim if policy.fits(old record) {
    every _, derived in policy.fields {
      every index, stage in derived.stages {
        every source in stage.reveals {
          if source.is_time_up(
            policy.fields,
            (old record).history(),
            (old record).date_of(derived),
            now,
          ) {
            record.stage_of(derived) > index or is_held_in(derived, old record, now)
          }
        }
      }
    }
  }

  claim if policy.fits(old record) {
    every _, derived in policy.fields {
      every index, stage in derived.stages {
        every source in stage.reveals {
          if is_own_time_up(policy, old record, source, now) {
            record.stage_of(derived) > index or is_held_in(derived, old record, now)
          }
        }
      }
    }
  }

  proof held_either_way(policy, record, now)
  proof copies_are_no_younger(policy, record, now)
  _ = policy.age(edit record, now, coarsen)
}

// A run that takes detail from a field also takes it from every field that reveals that detail,
// whatever `coarsen` does to the copy. But if the source is itself a stuck copy that goes early,
// its own copies keep to their schedules.
pub fn reducing_a_source_reduces_its_copies(
  policy: Policy,
  edit record: Record<Text>,
  now: Moment,
  coarsen: fn(Str, Str, Text) -> Text fails Failed,
) {
  claim every _, derived in policy.fields {
    every index, stage in derived.stages {
      every source in stage.reveals {
        if has_detail(policy, old record, source) and not has_detail(policy, record, source) {
          record.stage_of(derived) > index
            or (fails
              and not is_own_time_up(policy, old record, source, now)
              and policy.is_stuck_copy(policy.fields[source.field], old record, now, coarsen))
        }
      }
    }
  }

  proof copies_are_no_younger(policy, record, now)
  prove every _, derived in policy.fields {
    every index, stage in derived.stages {
      every source in stage.reveals {
        if policy.fits(record)
            and is_own_time_up(policy, record, source, now)
            and not policy.fields[source.field].is_held(record.history(), now) {
          record.stage_of(derived) > index
            or (derived.is_due(index, record.history(), record.date_of(derived), now)
              and source.is_time_up(policy.fields, record.history(), record.date_of(derived), now))
        }
      }
    }
  }

  _ = policy.age(edit record, now, coarsen)
}

pub type Step =
  | store(field: Text, value: Text, at: Moment)
  | run(at: Moment)
  | set_history(events: List<Event>, holds: List<Hold>)

// A copy never keeps detail past the time of the value that it was made from. That's so whenever it
// was stored, and whatever has happened since, including new values for its sources.
pub fn replacing_a_source_never_extends_a_copy(
  policy: Policy,
  edit record: Record<Text>,
  name: Text,
  value: Text,
  stored_at: Moment,
  steps: [Step],
  now: Moment,
  coarsen: fn(Str, Str, Text) -> Text fails Failed,
) {
  claim if succeeds and policy.fits(record) {
    every index, stage in policy.fields[name].stages {
      every source in stage.reveals {
        (old record).fields.get(source.field) is some(made_from)
          and if source.is_time_up(policy.fields, record.history(), made_from.date, now) {
            record.stage_of(policy.fields[name]) > index
              or is_held_in(policy.fields[name], record, now)
          }
      }
    }
  }

  policy.store(edit record, name, value, stored_at)
  spec derived = policy.fields[name]
  spec date = record.date_of(derived)
  for step in steps {
    invariant if record.fields.get(name) is some(kept) { kept.date == date }

    match step {
      // A new value for the copy's own field would be another copy.
      :store(other, new_value, at) => if other != name {
        policy.store(edit record, other, new_value, at) catch _ {}
      }
      :run(at) => _ = policy.age(edit record, at, coarsen) catch _ {}
      :set_history(events, holds) => record = Record { ..record, events, holds }
    }
  }

  spec history = record.history()
  prove every stage in derived.stages {
    every source in stage.reveals {
      if (old record).fields.get(source.field) is some(made_from)
          and source.is_time_up(policy.fields, history, made_from.date, now) {
        source.is_time_up(policy.fields, history, date, now)
      }
    }
  } by {
    spec origin = policy.fields[source.field]
    older_is_up_first(
      origin,
      origin.position(source.stage),
      history,
      date,
      (old record).date_of(origin),
      now,
    )
  }

  spec before = record
  copy_goes_when_its_sources_time_is_up(policy, edit record, now, coarsen) catch _ {}
  prove identical(record.history(), history)
  prove every index, stage in derived.stages {
    every source in stage.reveals {
      if policy.fits(before)
          and source.is_time_up(policy.fields, history, before.date_of(derived), now) {
        record.stage_of(derived) > index or is_held_in(derived, before, now)
      }
    }
  }
}

// Once the time is up for a source's stage, no hold or grace keeps a copy of it unless one would
// keep the source too.
pub proof fn no_copy_is_held_without_its_source(
  policy: Policy,
  record: Record<Text>,
  date: Moment?,
  now: Moment,
) {
  require policy.fits(record)
  claim every _, derived in policy.fields {
    every stage in derived.stages {
      every source in stage.reveals {
        if source.is_time_up(policy.fields, record.history(), date, now)
            and is_held_in(derived, record, now) {
          is_held_in(policy.fields[source.field], record, now)
        }
      }
    }
  }

  held_either_way(policy, record, now)
}

// A new value is never made older than it has to be. It's dated at the moment of storing, unless it
// takes the date of some detail that it reveals, and that has a limit.
pub fn only_limited_detail_ages_a_copy(
  policy: Policy,
  edit record: Record<Text>,
  name: Text,
  value: Text,
  now: Moment,
) {
  claim if succeeds {
    record.fields[name].date == now or any stage in policy.fields[name].stages {
      any source in stage.reveals {
        policy.fields.get(source.field) is some(origin)
          and record.fields[name].date == (old record).date_of(origin)
          and any i in origin.position(source.stage)..origin.stages.size {
            origin.stages[i].limits.size > 0
          }
      }
    }
  }

  policy.store(edit record, name, value, now)
}

// The laws above are written and proved in these terms.

// Whether the time is up for a source's stage, by the date of the value that the source has now.
spec fn is_own_time_up(policy: Policy, record: Record<Text>, source: Source, now: Moment) -> Bool {
  record.fields.get(source.field) is some(kept)
    and source.is_time_up(policy.fields, record.history(), kept.date, now)
}

spec fn has_detail(policy: Policy, record: Record<Text>, source: Source) -> Bool {
  policy.fields.get(source.field) is some(field)
    and record.stage_of(field) <= field.position(source.stage)
}

// A copy is at least as old as any source whose time can be up, so by its date it's up no later.
proof fn copies_are_no_younger(policy: Policy, record: Record<Text>, now: Moment) {
  claim every _, derived in policy.fields {
    every stage in derived.stages {
      every source in stage.reveals {
        if policy.fits(record)
            and record.fields.has(derived.name)
            and is_own_time_up(policy, record, source, now) {
          source.is_time_up(policy.fields, record.history(), record.date_of(derived), now)
        }
      }
    }
  } by {
    origin = policy.fields[source.field]
    (date, younger) = (record.date_of(derived), record.date_of(origin))
    older_is_up_first(origin, origin.position(source.stage), record.history(), date, younger, now)
  }
}

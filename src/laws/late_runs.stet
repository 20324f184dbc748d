// Rule 4: one late run produces the same record as many punctual ones.
part of laws

import ../policy { is_caught_up, is_stuck, made_in_turn, value_at }

pub data Succeeded { punctual: Bool, late: Bool }

// Earlier runs make no difference to the stage and the value that a run leaves in a field that
// isn't held. Any of the runs may fail, including the last. Nor do they change whether it succeeds,
// except by removing a stuck copy that it would have failed on.
pub fn late_run_catches_up(
  policy: Policy,
  edit punctual: Record<Text>,
  edit late: Record<Text>,
  runs: [Moment],
  now: Moment,
  coarsen: fn(Str, Str, Text) -> Text fails Failed,
) -> Succeeded {
  require punctual == late, runs.all(run => run <= now)
  claim result.punctual == result.late
    or (result.punctual and any _, field in policy.fields {
      policy.is_stuck_copy(field, old late, now, coarsen) and not is_held_in(field, late, now)
    })

  claim every name, field in policy.fields {
    if not is_held_in(field, late, now) { punctual.fields.get(name) == late.fields.get(name) }
  }

  claim if every _, field in policy.fields { not is_held_in(field, late, now) } { punctual == late }

  for run in runs {
    invariant identical(punctual, Record { ..late, fields: punctual.fields })
    invariant policy.fits(punctual) == policy.fits(late)
    invariant every _, field in policy.fields {
      late.stage_of(field) <= punctual.stage_of(field)
        and (punctual.stage_of(field) == late.stage_of(field)
          or field.is_time_up(
            punctual.stage_of(field) - 1,
            late.history(),
            late.date_of(field),
            now,
          )
          or (not punctual.fields.has(field.name)
            and policy.is_stuck_copy(field, late, now, coarsen)))
    }

    invariant every _, field in policy.fields { is_on_the_way(field, late, punctual, coarsen) }

    spec before = punctual
    _ = policy.age(edit punctual, run, coarsen) catch _ {}
    prove every _, field in policy.fields { is_on_the_way(field, late, punctual, coarsen) } by {
      same_from_there(field, late, before, punctual.stage_of(field), coarsen)
    }

    prove every _, field in policy.fields {
      if policy.is_stuck_copy(field, before, run, coarsen) {
        policy.is_stuck_copy(field, late, now, coarsen)
      }
    } by {
      stuck_all_along(policy, field, late, before, run, now, coarsen)
    }
  }

  // Both records are due to reach the same stages, and by the same values.
  spec history = late.history()
  prove every _, field in policy.fields {
    is_held_in(field, late, now)
      or policy.is_stuck_copy(field, late, now, coarsen)
      or field.stage_due(punctual.stage_of(field), history, punctual.date_of(field), now)
        == field.stage_due(late.stage_of(field), history, late.date_of(field), now)
  }

  prove every _, field in policy.fields {
    if punctual.fields.has(field.name) {
      policy.is_stuck_copy(field, punctual, now, coarsen)
        == policy.is_stuck_copy(field, late, now, coarsen)
    }
  } by {
    stuck_all_along(policy, field, late, punctual, now, now, coarsen)
  }

  prove every _, field in policy.fields {
    if punctual.fields.has(field.name) { punctual.date_of(field) == late.date_of(field) }
  }

  proof held_either_way(policy, late, now)
  spec start = late
  spec midway = punctual
  var succeeded = Succeeded { punctual: true, late: true }
  _ = policy.age(edit punctual, now, coarsen) catch _ { succeeded.punctual = false }
  _ = policy.age(edit late, now, coarsen) catch _ { succeeded.late = false }
  prove every _, field in policy.fields { is_on_the_way(field, start, punctual, coarsen) } by {
    same_from_there(field, start, midway, punctual.stage_of(field), coarsen)
  }

  // A stuck copy is gone from both.
  prove every name, field in policy.fields {
    if policy.fits(start)
        and policy.is_stuck_copy(field, start, now, coarsen)
        and not is_held_in(field, start, now) {
      not punctual.fields.has(name) and not late.fields.has(name)
    }
  }

  prove every _, field in policy.fields {
    if policy.fits(start) and not policy.is_stuck_copy(field, start, now, coarsen) {
      is_caught_up(field, midway, punctual, now, coarsen)
        and is_caught_up(field, start, late, now, coarsen)
    }
  }

  // If `coarsen` stops any other field short in one of them, it stops it there in the other too.
  prove every _, field in policy.fields {
    if not policy.is_stuck_copy(field, start, now, coarsen) and not is_held_in(field, start, now) {
      punctual.stage_of(field) == late.stage_of(field)
    }
  } by {
    stuck_for_good(field, start, punctual, late.stage_of(field), coarsen)
    stuck_for_good(field, start, late, punctual.stage_of(field), coarsen)
  }

  prove every _, field in policy.fields {
    if succeeded.late {
      punctual.stage_of(field)
        == field.stage_due(midway.stage_of(field), history, midway.date_of(field), now)
    }
  } by {
    cases policy.is_stuck_copy(field, start, now, coarsen)
  }

  prove if succeeded.late { succeeded.punctual }

  succeeded
}

// The laws above are written and proved in these terms.

// Whether a field of `aged`, if it's still there, has the value that comes from coarsening `start`,
// and the same date.
spec fn is_on_the_way(
  field: Field,
  start: Record<Text>,
  aged: Record<Text>,
  coarsen: fn(Str, Str, Text) -> Text fails Failed,
) -> Bool {
  kept = aged.fields.get(field.name) else return true
  value_at(field, start, aged.stage_of(field), coarsen) == kept.value
    and kept.date == start.date_of(field)
}

// Stopping on the way makes no difference to the values that follow.
proof fn same_from_there(
  field: Field,
  start: Record<Text>,
  aged: Record<Text>,
  to: Int,
  coarsen: fn(Str, Str, Text) -> Text fails Failed,
) {
  require start.stage_of(field) <= aged.stage_of(field) <= to
  require is_on_the_way(field, start, aged, coarsen)
  decreases to
  claim if aged.fields.has(field.name) {
    value_at(field, aged, to, coarsen) == value_at(field, start, to, coarsen)
  }

  if to > aged.stage_of(field) { same_from_there(field, start, aged, to - 1, coarsen) }
}

// No run can take a field beyond the stage where another got stuck.
proof fn stuck_for_good(
  field: Field,
  start: Record<Text>,
  aged: Record<Text>,
  to: Int,
  coarsen: fn(Str, Str, Text) -> Text fails Failed,
) {
  require start.stage_of(field) <= aged.stage_of(field)
  require is_on_the_way(field, start, aged, coarsen)
  decreases to
  claim if is_stuck(field, aged, coarsen) and to > aged.stage_of(field) {
    value_at(field, start, to, coarsen) is none
  }

  if to > aged.stage_of(field) { stuck_for_good(field, start, aged, to - 1, coarsen) }
}

// Stopping on the way makes no difference to whether a copy is stuck, and one that's stuck stays
// so.
proof fn stuck_all_along(
  policy: Policy,
  field: Field,
  start: Record<Text>,
  aged: Record<Text>,
  run: Moment,
  now: Moment,
  coarsen: fn(Str, Str, Text) -> Text fails Failed,
) {
  require start.stage_of(field) <= aged.stage_of(field), run <= now
  require is_on_the_way(field, start, aged, coarsen)
  require identical(aged.history(), start.history())
  claim if policy.is_stuck_copy(field, aged, run, coarsen) {
    policy.is_stuck_copy(field, start, now, coarsen)
  }

  claim if aged.fields.has(field.name) and policy.is_stuck_copy(field, start, run, coarsen) {
    policy.is_stuck_copy(field, aged, run, coarsen)
  }

  made_in_turn(field, start, aged.stage_of(field), coarsen)
  prove every to in aged.stage_of(field)..field.stages.size {
    value_at(field, aged, to, coarsen) == value_at(field, start, to, coarsen)
  }
}

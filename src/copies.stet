// Checks that no derived field can keep detail longer than its source. This is part of checking a
// policy. For the copies in a record, see dating.stet and stuck.stet.
//
// It compares each copy with its direct sources only. That covers a copy of a copy too, since each
// link of the chain ends no later than the one before it.
import ./fields { Field, Source }
import ./history { History }
import ./limits { Limit, stricter_expires_first }
import ./problems { PolicyProblem }

internal fn copy_problems(fields: Map<Text, Field>) -> List<PolicyProblem> {
  claim result.is_empty() == every _, derived in fields { is_tied_to_its_sources(fields, derived) }
  claim if result.is_empty() {
    every _, derived in fields { follows_its_sources(fields, derived) }
  }

  var problems = List<PolicyProblem>()
  for _, derived in fields {
    invariant problems.is_empty()
      == every name, field in fields { _rest.has(name) or is_tied_to_its_sources(fields, field) }

    for problem in field_problems(fields, derived) { problems.push_unique(problem) }
  }

  problems
}

fn field_problems(fields: Map<Text, Field>, derived: Field) -> List<PolicyProblem> {
  claim result.is_empty() == is_tied_to_its_sources(fields, derived)
  claim if result.is_empty() { follows_its_sources(fields, derived) }

  var problems = List<PolicyProblem>()
  for index, stage in derived.stages {
    problems.append(
      stage.reveals.flat_map(source => source_problems(fields, derived, index, source))
    )
  }

  problems
}

// Returns the ways in which `derived` could stay in a stage after `source` has ended.
fn source_problems(
  fields: Map<Text, Field>,
  derived: Field,
  stage: Size,
  source: Source,
) -> List<PolicyProblem> {
  require stage < derived.stages.size
  claim result.is_empty()
    == (fields.get(source.field) is some(field) and is_tied_to(derived, stage, field, source.stage))
  claim if result.is_empty() { follows(fields, derived, stage, source) }

  origin = fields.get(source.field) else return [:unknown_source(derived.name, source)]
  origin_stage = origin.find_stage(source.stage) else return [:unknown_source(derived.name, source)]

  // Nothing can outlive detail that's kept for good.
  if origin.check_kept_for_good(origin_stage) { return [] }

  var problems = hold_problems(derived, origin)
  limits = origin.limits_on(origin_stage)
  own_limits = derived.limits_on(stage)
  for index, limit in limits {
    invariant problems.is_empty()
      == (is_held_no_longer(derived, origin)
        and every i in 0..index { is_matched(limits[i], derived, stage) })

    if not own_limits.any(own => own.check_as_strict_as(limit)) {
      problems.push(:outlives_source(derived.name, derived.stages[stage].name, source, limit))
    }
  }

  prove if problems.is_empty() { follows(fields, derived, stage, source) } by {
    copy_is_up_first(derived, stage, origin, origin_stage)
  }

  problems
}

fn hold_problems(derived: Field, origin: Field) -> List<PolicyProblem> {
  claim result.is_empty() == is_held_no_longer(derived, origin)

  var problems = List<PolicyProblem>()
  for kind in derived.held_by {
    if not origin.heeds(kind) {
      problems.push(:held_without_source(derived.name, origin.name, kind))
    }
  }

  for kind in derived.paused_by {
    if not origin.paused_by.has(kind) {
      problems.push(:paused_without_source(derived.name, origin.name, kind))
    }
  }

  // A grace only follows a hold, so it's harmless on a copy that has none.
  has_holds = not (derived.held_by.is_empty() and derived.paused_by.is_empty())
  if has_holds and derived.grace > origin.grace {
    problems.push(:longer_grace(derived.name, origin.name))
  }

  problems
}

// The claims are written in these terms.

internal spec fn follows_its_sources(fields: Map<Text, Field>, derived: Field) -> Bool {
  every index, stage in derived.stages {
    every source in stage.reveals { follows(fields, derived, index, source) }
  }
}

// Whether the time is up for a stage of `derived` whenever it is for its source, and it's due to
// leave that stage whenever its source is, in every possible history, if both have the same date.
internal spec fn follows(
  fields: Map<Text, Field>,
  derived: Field,
  stage: Size,
  source: Source,
) -> Bool {
  origin = fields.get(source.field) else return false
  origin_stage = origin.position(source.stage)
  origin_stage < origin.stages.size and every history: History {
    every date: Moment? {
      every at: Moment {
        if origin.is_time_up(origin_stage, history, date, at) {
          derived.is_time_up(stage, history, date, at)
            and (origin.is_held(history, at) or not derived.is_held(history, at))
        }
      }
    }
  }
}

internal spec fn is_tied_to_its_sources(fields: Map<Text, Field>, derived: Field) -> Bool {
  every index, stage in derived.stages {
    every source in stage.reveals {
      fields.get(source.field) is some(origin) and is_tied_to(derived, index, origin, source.stage)
    }
  }
}

// The rule that the README gives for writing a derived field. It decides whether a copy is
// accepted, while `follows` is what it's meant to achieve.
internal spec fn is_tied_to(derived: Field, stage: Size, origin: Field, revealed: Text) -> Bool {
  origin_stage = origin.position(revealed)
  origin_stage < origin.stages.size and every i in origin_stage..origin.stages.size {
    every limit in origin.stages[i].limits {
      is_matched(limit, derived, stage) and is_held_no_longer(derived, origin)
    }
  }
}

spec fn is_held_no_longer(derived: Field, origin: Field) -> Bool {
  (every kind in derived.held_by { origin.held_by.has(kind) or origin.paused_by.has(kind) })
    and (every kind in derived.paused_by { origin.paused_by.has(kind) })
    and (derived.grace <= origin.grace or derived.held_by.size + derived.paused_by.size == 0)
}

spec fn is_matched(limit: Limit, derived: Field, stage: Size) -> Bool {
  any i in stage..derived.stages.size {
    any own in derived.stages[i].limits { own.is_as_strict_as(limit) }
  }
}

proof fn copy_is_up_first(derived: Field, stage: Size, origin: Field, origin_stage: Size) {
  require every kind in derived.paused_by { origin.paused_by.has(kind) }
  require every i in origin_stage..origin.stages.size {
    every limit in origin.stages[i].limits { is_matched(limit, derived, stage) }
  }

  claim every history: History {
    every date: Moment? {
      every at: Moment {
        if origin.is_time_up(origin_stage, history, date, at) {
          derived.is_time_up(stage, history, date, at)
        }
      }
    }
  } by {
    prove every i in origin_stage..origin.stages.size {
      every limit in origin.stages[i].limits {
        if limit.has_expired(history, date, origin.paused_by, at) {
          derived.is_time_up(stage, history, date, at)
        }
      }
    } by {
      prove every j in stage..derived.stages.size {
        every own in derived.stages[j].limits {
          if own.is_as_strict_as(limit) { derived.is_time_up(stage, history, date, at) }
        }
      } by {
        stricter_expires_first(own, derived.paused_by, limit, origin.paused_by, history, date, at)
      }
    }
  }
}

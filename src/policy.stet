// A policy, and the checks that it has to pass before it can be used.
part validity, plans, aging, stuck, reporting, storing, dating

import ./copies { copy_problems, follows_its_sources, is_tied_to, is_tied_to_its_sources }
import ./fields { Field, Stage }
import ./limits { Limit }
import ./problems { InvalidPolicy, PolicyProblem }

pub type Policy {
  pub readonly events: List<Text>,
  pub readonly holds: List<Text>,
  pub readonly fields: Map<Text, Field>,
}
  claim every name, field in @fields { field.name == name and field.has_distinct_stages() }
  claim every _, field in @fields { field.stages.size > 0 and field.grace >= 0s }
  claim every _, field in @fields { follows_its_sources(@fields, field) }

// `events` and `holds` declare every name of an event and every kind of hold that a field or a
// record may mention. Without them, a misspelling would leave a clock unstarted or a field
// unprotected, and nobody would know.
//
// A policy is also refused if a derived field could keep detail longer than its source. The failure
// lists all the problems that were found.
pub fn Policy.new(events: [Text], holds: [Text], fields: [Field]) -> Policy fails InvalidPolicy {
  claim never panics
  claim terminates
  claim succeeds == is_sound(events, holds, fields)
  claim if succeeds { result.events == events and result.holds == holds }
  claim if succeeds {
    (every field in fields { result.fields.get(field.name) == field })
      and every _, field in result.fields { fields.has(field) }
  }

  var problems = List<PolicyProblem>(), by_name = Map<Text, Field>()
  for index, field in fields {
    invariant problems.is_empty()
      == (has_distinct_names(fields[..index])
        and every i in 0..index { is_well_formed(fields[i], events, holds) })

    invariant every name, each in by_name {
      each.name == name and any i in 0..index { fields[i] == each }
    }

    invariant if problems.is_empty() {
      every i in 0..index { by_name.get(fields[i].name) == fields[i] }
    }

    if by_name.has(field.name) { problems.push(:repeated_field(field.name)) }
    by_name[field.name] = field
    problems.append(undeclared_names(field, events, holds))
    problems.append(stage_problems(field))
    if field.grace < 0s { problems.push(:negative_grace(field.name)) }
  }

  spec had_none = problems.is_empty()
  for index, kind in holds {
    invariant problems.is_empty()
      == (had_none and every i in 0..index { is_named(holds[i], fields) })

    if not fields.any(field => field.heeds(kind)) { problems.push(:unused_hold(kind)) }
  }

  problems.append(copy_problems(by_name))
  if not problems.is_empty() { fail InvalidPolicy { problems } }
  Policy { events, holds, fields: by_name }
}

fn undeclared_names(field: Field, events: [Text], holds: [Text]) -> List<PolicyProblem> {
  claim result.is_empty() == uses_only(field, events, holds)

  var problems = List<PolicyProblem>()
  limits = field.limits_on(0)
  for index, limit in limits {
    invariant problems.is_empty() == every i in 0..index { names_only(limits[i], events) }

    spec was_empty = problems.is_empty()
    names = [limit.after] + limit.restarted_by
    for at, event in names {
      invariant problems.is_empty() == (was_empty and every i in 0..at { events.has(names[i]) })

      if not events.has(event) { problems.push_unique(:undeclared_event(field.name, event)) }
    }
  }

  spec had_none = problems.is_empty()
  kinds = field.held_by + field.paused_by
  for index, kind in kinds {
    invariant problems.is_empty() == (had_none and every i in 0..index { holds.has(kinds[i]) })

    if not holds.has(kind) { problems.push_unique(:undeclared_hold(field.name, kind)) }
  }

  problems
}

fn stage_problems(field: Field) -> List<PolicyProblem> {
  claim result.is_empty() == has_sound_stages(field)

  if field.stages.is_empty() { return [:no_stages(field.name)] }

  var problems = List<PolicyProblem>()
  for index, stage in field.stages {
    if stage.limits.any(limit => limit.keep < 0s) {
      problems.push(:negative_limit(field.name, stage.name))
    }

    for later in field.stages[index + 1..] {
      if later.name == stage.name {
        problems.push_unique(:repeated_stage(field.name, stage.name))
      }

      if check_ends_sooner(later, stage) {
        problems.push(:cut_short(field.name, stage.name, later.name))
      }
    }
  }

  problems
}

// Whether one of a stage's limits could never be reached. Its author probably expected the stages'
// times to add up, and would lose the data early.
fn check_ends_sooner(later: Stage, stage: Stage) -> Bool {
  claim result == ends_sooner(later, stage)

  stage.limits.any(limit => {
    later.limits.any(other => other.keep < limit.keep and other.check_as_strict_as(limit))
  })
}

// The claims are written in these terms.

spec fn is_sound(events: [Text], holds: [Text], fields: [Field]) -> Bool {
  has_distinct_names(fields)
    and (every field in fields { is_well_formed(field, events, holds) })
    and (every kind in holds { is_named(kind, fields) })
    and every field in fields { has_sound_sources(field, fields) }
}

spec fn is_well_formed(field: Field, events: [Text], holds: [Text]) -> Bool {
  uses_only(field, events, holds) and has_sound_stages(field) and field.grace >= 0s
}

spec fn has_distinct_names(fields: [Field]) -> Bool {
  every j in 0..fields.size {
    every i in 0..j { fields[i].name != fields[j].name }
  }
}

spec fn is_named(kind: Text, fields: [Field]) -> Bool {
  any field in fields { field.held_by.has(kind) or field.paused_by.has(kind) }
}

// Whether a field mentions no events or kinds of hold but these.
spec fn uses_only(field: Field, events: [Text], holds: [Text]) -> Bool {
  (every kind in field.held_by { holds.has(kind) })
    and (every kind in field.paused_by { holds.has(kind) })
    and every stage in field.stages {
      every limit in stage.limits { names_only(limit, events) }
    }
}

spec fn names_only(limit: Limit, events: [Text]) -> Bool {
  events.has(limit.after) and every event in limit.restarted_by { events.has(event) }
}

spec fn has_sound_stages(field: Field) -> Bool {
  field.stages.size > 0 and field.has_distinct_stages() and every i, stage in field.stages {
    (every limit in stage.limits { limit.keep >= 0s })
      and every j in i + 1..field.stages.size { not ends_sooner(field.stages[j], stage) }
  }
}

spec fn has_sound_sources(field: Field, fields: [Field]) -> Bool {
  every index, stage in field.stages {
    every source in stage.reveals {
      any origin in fields {
        origin.name == source.field and is_tied_to(field, index, origin, source.stage)
      }
    }
  }
}

spec fn ends_sooner(later: Stage, stage: Stage) -> Bool {
  any limit in stage.limits {
    any other in later.limits { other.is_as_strict_as(limit) and other.keep != limit.keep }
  }
}

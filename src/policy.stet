// A policy, and the checks that it has to pass before it can be used.
part plans, aging

import ./copies { copy_problems, follows_its_sources }
import ./fields { Field, Stage }
import ./problems { InvalidPolicy, PolicyProblem }

pub type Policy {
  pub readonly events: List<Text>,
  pub readonly holds: List<Text>,
  pub readonly fields: Map<Text, Field>,
}
  claim every name, field in @fields { field.name == name and field.has_distinct_stages() }
  claim every _, field in @fields { follows_its_sources(@fields, field) }

// `events` and `holds` declare every name of an event and every kind of hold that a field or a
// record may mention. Without them, a misspelling would leave a clock unstarted or a field
// unprotected, and nobody would know.
//
// A policy is also refused if a derived field could keep detail longer than its source. The failure
// lists all the problems that were found.
pub fn Policy.new(events: [Text], holds: [Text], fields: [Field]) -> Policy fails InvalidPolicy {
  claim if succeeds {
    every field in fields { result.fields.get(field.name) == field }
  }

  var problems = List<PolicyProblem>(), by_name = Map<Text, Field>()
  for index, field in fields {
    invariant if problems.is_empty() {
      every i in 0..index { by_name.get(fields[i].name) == fields[i] }
    }

    invariant if problems.is_empty() {
      every name, each in by_name { each.name == name and each.has_distinct_stages() }
    }

    if by_name.has(field.name) { problems.push(:repeated_field(field.name)) }
    by_name[field.name] = field
    problems.append(undeclared_names(field, events, holds))
    problems.append(stage_problems(field))
  }

  for kind in holds {
    if not fields.any(field => field.heeds(kind)) { problems.push(:unused_hold(kind)) }
  }

  problems.append(copy_problems(by_name))
  if not problems.is_empty() { fail InvalidPolicy { problems } }
  Policy { events, holds, fields: by_name }
}

fn undeclared_names(field: Field, events: [Text], holds: [Text]) -> List<PolicyProblem> {
  var problems = List<PolicyProblem>()
  for limit in field.limits_on(0) {
    for event in [limit.after] + limit.restarted_by {
      if not events.has(event) { problems.push_unique(:undeclared_event(field.name, event)) }
    }
  }

  for kind in field.held_by + field.paused_by {
    if not holds.has(kind) { problems.push_unique(:undeclared_hold(field.name, kind)) }
  }

  problems
}

fn stage_problems(field: Field) -> List<PolicyProblem> {
  claim if result.is_empty() { field.has_distinct_stages() }

  if field.stages.is_empty() { return [:no_stages(field.name)] }

  var problems = List<PolicyProblem>()
  for index, stage in field.stages {
    if stage.limits.any(limit => limit.keep < 0s) {
      problems.push(:negative_limit(field.name, stage.name))
    }

    for later in field.stages[index + 1..] {
      if later.name == stage.name {
        problems.push_unique(:repeated_stage(field.name, stage.name))
      }

      if cuts_short(later, stage) {
        problems.push(:cut_short(field.name, stage.name, later.name))
      }
    }
  }

  problems
}

// Whether one of a stage's limits could never be reached. Its author probably expected the stages'
// times to add up, and would lose the data early.
fn cuts_short(later: Stage, stage: Stage) -> Bool {
  stage.limits.any(limit => {
    later.limits.any(other => other.keep < limit.keep and other.is_as_strict_as(limit))
  })
}

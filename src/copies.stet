// Checks that no derived field can keep detail longer than its source.
//
// It compares each copy with its direct sources only. That covers a copy of a copy too, since each
// link of the chain ends no later than the one before it.
import ./fields { Field, Source }
import ./problems { PolicyProblem }

internal fn copy_problems(fields: Map<Text, Field>) -> List<PolicyProblem> {
  var problems = List<PolicyProblem>()
  for _, derived in fields {
    for index, stage in derived.stages {
      for source in stage.reveals {
        for problem in source_problems(fields, derived, index, source) {
          problems.push_unique(problem)
        }
      }
    }
  }

  problems
}

// Returns the ways in which `derived` could stay in a stage after `source` has ended.
fn source_problems(
  fields: Map<Text, Field>,
  derived: Field,
  stage: Size,
  source: Source,
) -> List<PolicyProblem> {
  require stage < derived.stages.size

  origin = fields.get(source.field) else return [:unknown_source(derived.name, source)]
  origin_stage = origin.find_stage(source.stage) else return [:unknown_source(derived.name, source)]

  // Nothing can outlive detail that's kept for good.
  limits = origin.limits_on(origin_stage)
  if limits.is_empty() { return [] }

  var problems = hold_problems(derived, origin)
  own_limits = derived.limits_on(stage)
  for limit in limits {
    if not own_limits.any(own => own.is_as_strict_as(limit)) {
      problems.push(:outlives_source(derived.name, derived.stages[stage].name, source, limit))
    }
  }

  problems
}

fn hold_problems(derived: Field, origin: Field) -> List<PolicyProblem> {
  var problems = List<PolicyProblem>()
  for kind in derived.held_by {
    if not origin.heeds(kind) {
      problems.push(:held_without_source(derived.name, origin.name, kind))
    }
  }

  for kind in derived.paused_by {
    if not origin.paused_by.has(kind) {
      problems.push(:paused_without_source(derived.name, origin.name, kind))
    }
  }

  problems
}

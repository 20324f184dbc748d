// Compares the problems that are found in a policy with a plain reading of the rules.
import ageout { Field, Limit, Policy, PolicyProblem, Source, Stage }
import random

const event_names: List<Text> = ["a", "b"]
const hold_kinds: List<Text> = ["x", "y"]

// Whether `limit` expires no later than `other`, as the README puts it.
fn is_no_later(limit: Limit, other: Limit) -> Bool {
  if limit.after != other.after or limit.keep > other.keep { return false }
  if limit.waits and not other.waits { return false }
  limit.keep == 0s or Set.of(other.restarted_by).has_all(Set.of(limit.restarted_by))
}

fn expected_of_stages(field: Field) -> List<PolicyProblem> {
  var problems = List<PolicyProblem>()
  if field.stages.is_empty() { problems.push(:no_stages(field.name)) }
  for i, stage in field.stages {
    if field.stages.count(each => each.name == stage.name) > 1 {
      problems.push(:repeated_stage(field.name, stage.name))
    }

    for limit in stage.limits {
      if limit.keep.micros() < 0 { problems.push(:negative_limit(field.name, stage.name)) }
      for event in limit.restarted_by + [limit.after] {
        if not event_names.has(event) { problems.push(:undeclared_event(field.name, event)) }
      }

      for j, later in field.stages {
        for other in later.limits {
          if i < j and other.keep != limit.keep and is_no_later(other, limit) {
            problems.push(:cut_short(field.name, stage.name, later.name))
          }
        }
      }
    }
  }

  problems
}

fn expected_of_copy(fields: [Field], field: Field, at: Int, source: Source) -> List<PolicyProblem> {
  unknown = PolicyProblem.unknown_source(field.name, source)
  origin = fields.first_where(each => each.name == source.field) else return [unknown]
  from = origin.stages.find_where(each => each.name == source.stage) else return [unknown]

  var problems = List<PolicyProblem>()
  for limit in origin.stages[from..].flat_map(each => each.limits) {
    if not field.stages[at..].any(each => each.limits.any(own => is_no_later(own, limit))) {
      problems.push(:outlives_source(field.name, field.stages[at].name, source, limit))
    }

    for kind in field.held_by.filter(each => not (origin.held_by + origin.paused_by).has(each)) {
      problems.push(:held_without_source(field.name, origin.name, kind))
    }

    for kind in field.paused_by.filter(each => not origin.paused_by.has(each)) {
      problems.push(:paused_without_source(field.name, origin.name, kind))
    }

    for _ in field.held_by + field.paused_by {
      if origin.grace < field.grace { problems.push(:longer_grace(field.name, origin.name)) }
    }
  }

  problems
}

fn expected_problems(fields: [Field]) -> List<PolicyProblem> {
  var problems = List<PolicyProblem>(), unused = copy hold_kinds
  for field in fields {
    if fields.count(each => each.name == field.name) > 1 {
      problems.push(:repeated_field(field.name))
    }

    problems.append(expected_of_stages(field))
    if field.grace.micros() < 0 { problems.push(:negative_grace(field.name)) }
    for kind in field.held_by + field.paused_by {
      if not hold_kinds.has(kind) { problems.push(:undeclared_hold(field.name, kind)) }
      unused.retain(each => each != kind)
    }
  }

  // Of two fields with one name, only the last is checked as a copy or a source.
  distinct = Map.of(fields, field => (field.name, field)).values()
  for field in distinct {
    for index, stage in field.stages {
      for source in stage.reveals {
        problems.append(expected_of_copy(distinct, field, index, source))
      }
    }
  }

  problems + unused.map(kind => PolicyProblem.unused_hold(kind))
}

// Mistakes are rare, so that many policies have only one, and many have none.
fn is_mistake(edit rng: random.Rng) -> Bool { rng.below(40) == 0 }

fn name_from(edit rng: random.Rng, names: [Text]) -> Text {
  if is_mistake(edit rng) { "misspelled" } else { names[rng.below(names.size)] }
}

fn some_of(edit rng: random.Rng, names: [Text]) -> List<Text> {
  List.filled_by(rng.below(3), _ => name_from(edit rng, names))
}

fn random_length(edit rng: random.Rng) -> Duration {
  length = [0s, 1us, 1s, 24h, 24h + 1us][rng.below(5)]
  if is_mistake(edit rng) { 0s - length } else { length }
}

fn random_limit(edit rng: random.Rng) -> Limit {
  Limit {
    keep: random_length(edit rng),
    after: name_from(edit rng, event_names),
    restarted_by: some_of(edit rng, event_names),
    waits: rng.below(3) == 0,
  }
}

fn random_source(edit rng: random.Rng) -> Source {
  Source { field: name_from(edit rng, ["0", "1"]), stage: name_from(edit rng, ["0", "1"]) }
}

fn random_field(edit rng: random.Rng, number: Int) -> Field {
  stages = List.filled_by(if is_mistake(edit rng) { 0 } else { 1 + rng.below(4) }, index => Stage {
    name: if is_mistake(edit rng) { "0" } else { "{index}" },
    limits: List.filled_by(rng.below(3), _ => random_limit(edit rng)),
    reveals: List.filled_by(max(rng.below(12) - 9, 0), _ => random_source(edit rng)),
  })

  Field {
    name: if is_mistake(edit rng) { "0" } else { "{number}" },
    stages,
    held_by: some_of(edit rng, hold_kinds),
    paused_by: some_of(edit rng, hold_kinds),
    grace: random_length(edit rng),
  }
}

fn problems_in(fields: [Field]) -> List<PolicyProblem> {
  _ = Policy(event_names, hold_kinds, fields) catch e { return e.problems }
  []
}

test "a refusal lists every problem, and nothing else" {
  var rng = random.new(1), accepted = 0
  for _ in 0..5000 {
    fields = List.filled_by(1 + rng.below(3), number => random_field(edit rng, number))
    problems = problems_in(fields)
    expect Set.of(problems) == Set.of(expected_problems(fields))
    if problems.is_empty() { accepted += 1 }
  }

  // The test would say little if nearly all were accepted, or nearly none.
  expect 500 < accepted < 4500
}

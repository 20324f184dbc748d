// Compares the package with a model that lives through each day in turn, and never sees ahead.
import ageout { Event, Field, Hold, Kept, Limit, Policy, Record, Source, Stage, days }
import random

const event_names: List<Text> = ["a", "b", "c"]
const hold_kinds: List<Text> = ["x", "y"]

// Everything happens in the first days, and every clock that can run out has done so by the last.
const busy_days = 16
const last_day = 32

fn day(number: Int) -> Moment { Moment.epoch() + days(number) }

type Timer = idle | running(Duration) | expired

fn is_under(kinds: [Text], holds: [Hold], now: Moment) -> Bool {
  holds.any(hold => kinds.has(hold.kind) and hold.from <= now < (hold.until else now + 24h))
}

fn is_held(field: Field, record: Record<Text>, today: Int) -> Bool {
  is_under(field.held_by + field.paused_by, record.holds, day(today))
}

// Says for each day whether the limit has expired.
fn expired_by_day(limit: Limit, field: Field, record: Record<Text>) -> List<Bool> {
  var timer = Timer.idle, answers = List<Bool>()
  for today in 0..=last_day {
    happened = record.events.filter(event => event.at == day(today)).map(event => event.name)
    if timer is :idle and happened.has(limit.after) { timer = :running(0s) }
    if timer is :running(before) {
      elapsed = if happened.any(name => limit.restarted_by.has(name)) { 0s } else { before }
      step = if is_under(field.paused_by, record.holds, day(today)) { 0s } else { 24h }
      timer = if before >= limit.keep { :expired } else { :running(elapsed + step) }
    }

    answers.push(timer is :expired)
  }

  answers
}

// Says for each day how many of its stages the field has left behind.
fn stage_by_day(field: Field, record: Record<Text>) -> List<Int> {
  var stages = List.filled(last_day + 1, 0)
  for index, stage in field.stages {
    for limit in stage.limits {
      for today, is_expired in expired_by_day(limit, field, record) {
        if not is_expired or is_held(field, record, today) { continue }
        for later in today..=last_day { stages[later] = index + 1 }
      }
    }
  }

  stages
}

// A value records every stage that it's been through.
fn coarsen(_field: Str, stage: Str, value: Text) -> Text { "{value} {stage}" }

fn kept_at(field: Field, stage: Int) -> Kept<Text>? {
  if stage == field.stages.size { return none }
  Kept {
    stage: field.stages[stage].name,
    value: field.stages[..stage + 1].map(each => each.name).join(" "),
  }
}

fn some_of(edit rng: random.Rng, names: [Text]) -> List<Text> {
  names.filter(_ => rng.below(3) == 0)
}

fn any_of(edit rng: random.Rng, names: [Text]) -> Text { names[rng.below(names.size)] }

fn random_limit(edit rng: random.Rng) -> Limit {
  Limit {
    keep: days(rng.below(8)),
    after: any_of(edit rng, event_names),
    restarted_by: some_of(edit rng, event_names),
  }
}

fn random_field(edit rng: random.Rng, name: Str) -> Field {
  stages = List.filled_by(1 + rng.below(3), index => {
    Stage { name: "{index}", limits: List.filled_by(rng.below(3), _ => random_limit(edit rng)) }
  })

  Field {
    name,
    stages,
    held_by: some_of(edit rng, hold_kinds),
    paused_by: some_of(edit rng, hold_kinds),
  }
}

// Returns none if the fields are refused. An extra one uses every kind of hold.
fn policy_of(fields: [Field]) -> Policy? {
  id = Field { name: "id", stages: [Stage { name: "0", limits: [] }], held_by: hold_kinds }
  Policy(event_names, hold_kinds, fields + [id]) catch _ { return none }
}

fn random_policy(edit rng: random.Rng) -> Policy {
  loop {
    if policy_of([random_field(edit rng, "p"), random_field(edit rng, "q")]) is some(policy) {
      return policy
    }
  }
}

fn random_record(edit rng: random.Rng, policy: Policy) -> Record<Text> {
  var record = Record<Text> { id: "r", fields: Map() }
  for name, _ in policy.fields { record.fields[name] = Kept { stage: "0", value: "0" } }
  for _ in 0..rng.below(10) {
    record.events.push(Event { name: any_of(edit rng, event_names), at: day(rng.below(busy_days)) })
  }

  for _ in 0..rng.below(4) {
    from = day(rng.below(busy_days))
    until: Moment? = if rng.below(6) == 0 { none } else { from + days(rng.below(7)) }
    record.holds.push(Hold { kind: any_of(edit rng, hold_kinds), from, until })
  }

  record
}

// Gives a record only what's known of its history by `now`.
fn learn(edit record: Record<Text>, whole: Record<Text>, now: Moment) {
  record.events = whole.events.filter(event => event.at <= now)
  record.holds = whole.holds.filter(hold => hold.from <= now)
  for edit hold in record.holds {
    if hold.until is some(until) and until > now { hold.until = none }
  }
}

test "daily runs that don't know the future agree with the model" (seed: u64) {
  var rng = random.new(seed)
  policy = random_policy(edit rng)
  whole = random_record(edit rng, policy)
  expected = policy.fields.map((_, field) => (field, stage_by_day(field, whole)))

  var record = copy whole
  for today in 0..=last_day {
    learn(edit record, whole, day(today))
    _ = policy.age(edit record, day(today), coarsen)
    for (field, stages) in expected {
      expect record.fields.get(field.name) == kept_at(field, stages[today])
    }
  }
}

test "one late run agrees with the model, but leaves held fields as they are" (seed: u64) {
  var rng = random.new(seed)
  policy = random_policy(edit rng)
  fresh = random_record(edit rng, policy)
  for name, field in policy.fields {
    for today, stage in stage_by_day(field, fresh) {
      var record = copy fresh
      _ = policy.age(edit record, day(today), coarsen)
      expect record.fields.get(name)
        == kept_at(field, if is_held(field, fresh, today) { 0 } else { stage })
    }
  }
}

test "the next times are just the days on which the model changes" (seed: u64) {
  var rng = random.new(seed)
  policy = random_policy(edit rng)
  var record = random_record(edit rng, policy)
  schedules = policy.fields.map((_, field) => stage_by_day(field, record))

  var next = policy.age(edit record, day(0), coarsen).next
  for today in 1..=last_day {
    if schedules.any(stages => stages[today] != stages[today - 1]) {
      expect next == day(today)
      next = policy.age(edit record, day(today), coarsen).next
    }
  }

  expect next is none
}

// Starts from the source's own schedule and changes one thing, so that it's near the line.
fn random_copy(edit rng: random.Rng, source: Field) -> Field {
  var derived = Field { ..source, name: "copy" }
  edit stage = derived.stages[rng.below(derived.stages.size)]
  stage.reveals = [Source { field: source.name, stage: "{rng.below(source.stages.size)}" }]
  match rng.below(5) {
    0 => for edit limit in stage.limits { limit.keep = days(rng.below(8)) }
    1 => for edit limit in stage.limits { limit.restarted_by = some_of(edit rng, event_names) }
    2 => stage.limits = [random_limit(edit rng)]
    3 => derived.held_by = some_of(edit rng, hold_kinds)
    else => derived.paused_by = some_of(edit rng, hold_kinds)
  }

  derived
}

test "in the model, an accepted copy never outlives its source" {
  var rng = random.new(1), accepted = 0
  for _ in 0..600 {
    source = random_policy(edit rng).fields["p"]
    derived = random_copy(edit rng, source)
    policy = policy_of([source, derived]) else continue
    accepted += 1
    for _ in 0..10 {
      record = random_record(edit rng, policy)
      (source_stages, derived_stages) =
        (stage_by_day(source, record), stage_by_day(derived, record))
      for index, stage in derived.stages {
        for revealed in stage.reveals {
          for today in 0..=last_day {
            has_ended =
              source.stages[..source_stages[today]].any(each => each.name == revealed.stage)
            expect not has_ended or derived_stages[today] > index
          }
        }
      }
    }
  }

  // The test would say little if nearly all were accepted, or nearly none.
  expect 200 < accepted < 500
}

// Compares the package with a model that lives through each day in turn, and never sees ahead.
import ageout {
  CannotStore, Event, Field, Hold, InvalidRecord, Kept, Limit, Plan, Policy, Record, Reduction,
  Source, Stage, days,
}
import random
import /src/examples { day }

const event_names: List<Text> = ["a", "b", "c"]
const hold_kinds: List<Text> = ["x", "y"]

// Everything happens in the first days, and every clock or grace that can run out has done so by
// the last.
const busy_days = 16
const last_day = 32

type Timer = idle | running(Duration) | expired

fn is_under(kinds: [Text], holds: [Hold], now: Moment) -> Bool {
  holds.any(hold => kinds.has(hold.kind) and hold.from <= now < (hold.until else now + 24h))
}

// Whether the field is under a hold, or one was released so lately that its grace still runs.
fn is_held(field: Field, record: Record<Text>, today: Int) -> Bool {
  kinds = field.held_by + field.paused_by
  for ago in 0..field.grace / 24h {
    if record.holds.any(hold => kinds.has(hold.kind) and hold.until == day(today - ago)) {
      return true
    }
  }

  is_under(kinds, record.holds, day(today))
}

fn date_in(record: Record<Text>, name: Str) -> Moment? { (try record.fields.get(name)).date }

// Says for each day whether the limit has expired, for a value with the given date.
fn expired_by_day(limit: Limit, field: Field, record: Record<Text>, date: Moment?) -> List<Bool> {
  var timer = Timer.idle, has_event = false, has_value = date is none, answers = List<Bool>()
  for today in 0..=last_day {
    happened = record.events.filter(event => event.at == day(today)).map(event => event.name)
    if date == day(today) { has_value = true }
    if happened.has(limit.after) and (has_value or not limit.waits) { has_event = true }
    if timer is :idle and has_event and has_value { timer = :running(0s) }
    if timer is :running(before) {
      elapsed = if happened.any(name => limit.restarted_by.has(name)) { 0s } else { before }
      step = if is_under(field.paused_by, record.holds, day(today)) { 0s } else { 24h }
      timer = if before >= limit.keep { :expired } else { :running(elapsed + step) }
    }

    answers.push(timer is :expired)
  }

  answers
}

// How many of its stages the field had left behind before any run. A stage is named by its
// position.
fn first_stage(field: Field, record: Record<Text>) -> Int {
  kept = record.fields.get(field.name) else return field.stages.size
  kept.stage.to_int() else panic("not a position")
}

// Says for each day how many of its stages the field has left behind.
fn stage_by_day(field: Field, record: Record<Text>) -> List<Int> {
  var stages = List.filled(last_day + 1, first_stage(field, record))
  for index, stage in field.stages {
    for limit in stage.limits {
      for today, is_expired in expired_by_day(limit, field, record, date_in(record, field.name)) {
        if not is_expired or is_held(field, record, today) { continue }
        for later in today..=last_day { stages[later] = max(stages[later], index + 1) }
      }
    }
  }

  stages
}

// The stage in which a field is left by a first run, which can do nothing while it's held.
fn stage_after_late_run(field: Field, record: Record<Text>, today: Int) -> Int {
  if is_held(field, record, today) { return first_stage(field, record) }
  stage_by_day(field, record)[today]
}

// Whether a limit that ends the source's stage has expired, whether or not the source is held.
fn is_time_up(
  policy: Policy,
  source: Source,
  record: Record<Text>,
  date: Moment?,
  today: Int,
) -> Bool {
  origin = policy.fields[source.field]
  from = source.stage.to_int() else panic("not a position")
  origin.stages[from..].any(stage => {
    stage.limits.any(limit => expired_by_day(limit, origin, record, date)[today])
  })
}

// Puts dates in order, with none first.
fn rank(date: Moment?) -> Moment { date else day(-1) }

fn sources_of(field: Field) -> List<Source> { field.stages.flat_map(stage => stage.reveals) }

// Whether there's no limit on a source's stage, or on a later one.
fn is_kept_for_good(policy: Policy, source: Source) -> Bool {
  from = source.stage.to_int() else panic("not a position")
  policy.fields[source.field].stages[from..].all(stage => stage.limits.is_empty())
}

// Returns the first copy that's dated later than a source that counts, and that source.
fn misdated(policy: Policy, record: Record<Text>) -> (Text, Text)? {
  for name, kept in record.fields {
    for source in sources_of(policy.fields[name]) {
      if is_kept_for_good(policy, source) { continue }
      origin = record.fields.get(source.field) else continue
      if rank(kept.date) > rank(origin.date) { return (name, source.field) }
    }
  }

  none
}

// A value records the arguments of every call that it's been through.
fn coarsen(field: Str, stage: Str, value: Text) -> Text { "{value} {field}:{stage}" }

fn kept_at(field: Field, record: Record<Text>, stage: Int) -> Kept<Text>? {
  if stage == field.stages.size { return none }

  var value = record.fields[field.name].value
  for passed in first_stage(field, record) + 1..=stage { value.add(" {field.name}:{passed}") }

  Kept { stage: "{stage}", value, date: date_in(record, field.name) }
}

fn reduction_to(field: Field, record: Record<Text>, to: Int) -> Reduction? {
  from = first_stage(field, record)
  if from == to { return none }

  var reduction = Reduction { record: record.id, field: field.name, from: "{from}", to: none }
  if to < field.stages.size {
    reduction.to = "{to}"
    for passed in from + 1..to { reduction.via.push("{passed}") }
  }

  reduction
}

// What a first run over these records should report.
fn expected_plan(policy: Policy, records: [Record<Text>], today: Int) -> Plan {
  var reductions = List<Reduction>(), changes = List<Moment>()
  for record in records {
    for name, _ in record.fields {
      field = policy.fields[name]
      reached = stage_after_late_run(field, record, today)
      if reduction_to(field, record, reached) is some(reduction) { reductions.push(reduction) }

      for later, stage in stage_by_day(field, record) {
        if later > today and stage > reached and not is_held(field, record, later) {
          changes.push(day(later))
        }
      }
    }
  }

  Plan { reductions, next: changes.min() }
}

fn some_of(edit rng: random.Rng, names: [Text]) -> List<Text> {
  names.filter(_ => rng.below(3) == 0)
}

fn any_of(edit rng: random.Rng, names: [Text]) -> Text { names[rng.below(names.size)] }

fn random_limit(edit rng: random.Rng) -> Limit {
  Limit {
    keep: days(rng.below(8)),
    after: any_of(edit rng, event_names),
    restarted_by: some_of(edit rng, event_names),
    waits: rng.below(2) == 0,
  }
}

fn random_grace(edit rng: random.Rng) -> Duration {
  if rng.below(2) == 0 { 0s } else { days(1 + rng.below(5)) }
}

fn random_field(edit rng: random.Rng, name: Str) -> Field {
  stages = List.filled_by(1 + rng.below(4), index => {
    Stage { name: "{index}", limits: List.filled_by(rng.below(3), _ => random_limit(edit rng)) }
  })

  Field {
    name,
    stages,
    held_by: some_of(edit rng, hold_kinds),
    paused_by: some_of(edit rng, hold_kinds),
    grace: random_grace(edit rng),
  }
}

// Returns none if the fields are refused. An extra one uses every kind of hold.
fn accepted_policy(fields: [Field]) -> Policy? {
  id = Field { name: "id", stages: [Stage { name: "0", limits: [] }], held_by: hold_kinds }
  Policy(event_names, hold_kinds, fields + [id]) catch _ { return none }
}

fn random_policy(edit rng: random.Rng) -> Policy {
  loop {
    if accepted_policy([random_field(edit rng, "p"), random_field(edit rng, "q")]) is some(policy) {
      return policy
    }
  }
}

fn random_date(edit rng: random.Rng) -> Moment? {
  if rng.below(3) == 0 { none } else { day(rng.below(busy_days)) }
}

// Every field is present, in its first stage and undated.
fn fresh_record(edit rng: random.Rng, policy: Policy) -> Record<Text> {
  var record = Record<Text> { id: "r", fields: Map() }
  for name, _ in policy.fields { record.fields[name] = Kept { stage: "0", value: "0" } }
  for _ in 0..rng.below(10) {
    record.events.push(Event { name: any_of(edit rng, event_names), at: day(rng.below(busy_days)) })
  }

  for _ in 0..rng.below(4) {
    from = day(rng.below(busy_days))
    until: Moment? = if rng.below(6) == 0 { none } else { from + days(rng.below(7)) }
    record.holds.push(Hold { kind: any_of(edit rng, hold_kinds), from, until })
  }

  record
}

// The fields come in any order, and each may be in any stage or absent. Ids are often repeated. In
// some records, nothing is dated.
fn unchecked_record(edit rng: random.Rng, policy: Policy) -> Record<Text> {
  var record = fresh_record(edit rng, policy), names = policy.fields.keys()
  record.id = any_of(edit rng, ["r", "s", "t"])
  record.fields.clear()
  rng.shuffle(edit names)
  for name in names {
    count = policy.fields[name].stages.size
    stage = if rng.below(2) == 0 { 0 } else { rng.below(count + 1) }
    if stage < count {
      record.fields[name] = Kept { stage: "{stage}", value: "{rng.below(1000)}" }
    }
  }

  if rng.below(4) > 0 {
    for name in record.fields.keys() { record.fields[name].date = random_date(edit rng) }
  }

  record
}

// The same, with any copy that's too young given its source's date, so that the record is valid.
fn random_record(edit rng: random.Rng, policy: Policy) -> Record<Text> {
  var record = unchecked_record(edit rng, policy)
  while misdated(policy, record) is some((name, source)) {
    record.fields[name].date = date_in(record, source)
  }

  record
}

// Gives a record only what's known of its history by `now`.
fn learn(edit record: Record<Text>, whole: Record<Text>, now: Moment) {
  record.events = whole.events.filter(event => event.at <= now)
  record.holds = whole.holds.filter(hold => hold.from <= now)
  for edit hold in record.holds {
    if hold.until is some(until) and until > now { hold.until = none }
  }
}

test "daily runs that don't know the future agree with the model" (seed: u64) {
  var rng = random.new(seed)
  policy = random_policy(edit rng)
  whole = random_record(edit rng, policy)
  expected = policy.fields.map((_, field) => (field, stage_by_day(field, whole)))

  var record = copy whole
  for today in 0..=last_day {
    learn(edit record, whole, day(today))
    _ = policy.age(edit record, day(today), coarsen)
    for (field, stages) in expected {
      expect record.fields.get(field.name) == kept_at(field, whole, stages[today])
    }
  }
}

test "one late run agrees with the model, but leaves held fields as they are" (seed: u64) {
  var rng = random.new(seed)
  policy = random_policy(edit rng)
  before = random_record(edit rng, policy)
  for today in 0..=last_day {
    var record = copy before
    expect policy.age(edit record, day(today), coarsen) == expected_plan(policy, [before], today)
    for name, field in policy.fields {
      expect record.fields.get(name)
        == kept_at(field, before, stage_after_late_run(field, before, today))
    }

    // The order of the fields decides the order of the next plan.
    expect record.fields.keys() == before.fields.keys().filter(name => record.fields.has(name))
  }
}

data Refused { field: Text }

// Runs `age` with a `coarsen` that can't make the given stage of each field. Checks that every
// field ends in the stage that's due, or as near to it as it can get, and that the first to fall
// short is reported. One that falls short goes if it would give away a source whose time is up.
fn expect_best_effort(
  policy: Policy,
  edit record: Record<Text>,
  start: Record<Text>,
  today: Int,
  refused: Map<Text, Int>,
  stage_due: fn(Field) -> Int,
) {
  present = record.fields.keys()
  var reported: Text? = none
  _ = policy.age(edit record, day(today), (field, stage, value) => {
    if stage == "{refused[field]}" { fail Refused { field } }
    coarsen(field, stage, value)
  }) catch Refused(e) {
    reported = e.field
  }

  var stuck = List<Text>()
  for name, _ in start.fields {
    field = policy.fields[name]
    var stage = stage_due(field)
    if not present.has(name) { stage = field.stages.size }
    if first_stage(field, start) < refused[name] <= stage < field.stages.size {
      stage = refused[name] - 1
      if not is_held(field, start, today) {
        stuck.push(name)
        revealed = field.stages[stage..].flat_map(each => each.reveals)
        if revealed.any(source => is_time_up(policy, source, start, date_in(start, name), today)) {
          stage = field.stages.size
        }
      }
    }

    expect record.fields.get(name) == kept_at(field, start, stage)
  }

  expect reported == stuck.first()
}

test "values that can't be coarsened hold up nothing else, in daily runs or a late one" (
  seed: u64,
) {
  var rng = random.new(seed)
  policy = random_policy_with_copies(edit rng)
  start = random_record(edit rng, policy)
  refused = Map.of(policy.fields.keys(), name => (name, 1 + rng.below(3)))
  schedules = Map.of(policy.fields.values(), field => (field.name, stage_by_day(field, start)))

  var daily = copy start
  for today in 0..=last_day {
    expect_best_effort(
      policy,
      edit daily,
      start,
      today,
      refused,
      field => schedules[field.name][today],
    )

    var late = copy start
    expect_best_effort(
      policy,
      edit late,
      start,
      today,
      refused,
      field => stage_after_late_run(field, start, today),
    )
  }
}

// Fails on about one call in three, so the same value may get further in the next run.
fn unreliable(edit rng: random.Rng, field: Str, stage: Str, value: Text) -> Text {
  if rng.below(3) == 0 { fail Refused { field } }
  coarsen(field, stage, value)
}

// The reductions that lead from one record to the other, in the order of the first.
fn differences(policy: Policy, before: Record<Text>, after: Record<Text>) -> List<Reduction> {
  before.fields.filter_map((name, _) => {
    reduction_to(policy.fields[name], before, first_stage(policy.fields[name], after))
  })
}

test "a run reports exactly its changes, whenever coarsen fails" {
  var rng = random.new(1), stopped_short = 0, removed_early = 0
  for _ in 0..400 {
    policy = random_policy_with_copies(edit rng)
    var record = random_record(edit rng, policy)
    for today in 0..=last_day by 8 {
      before = record
      var twin = copy record, twin_rng = copy rng, made = List<Reduction>()
      var failed: Text? = none, twin_failed: Text? = none
      _ = policy.age_and_report(edit record, day(today), (field, stage, value) => {
        unreliable(edit rng, field, stage, value)
      }, edit made) catch Refused(e) {
        failed = e.field
      }

      // Given the same failures, `age` does just the same.
      _ = policy.age(edit twin, day(today), (field, stage, value) => {
        unreliable(edit twin_rng, field, stage, value)
      }) catch Refused(e) {
        twin_failed = e.field
      }

      expect record == twin and failed == twin_failed
      expect made == differences(policy, before, record)
      planned = expected_plan(policy, [before], today).reductions
      stopped_short += made.count(each => each.to is not none and not planned.has(each))
      removed_early += made.count(each => each.to is none and not planned.has(each))
    }
  }

  // The test would say little unless runs strayed from their plans in both ways.
  expect stopped_short >= 20 and removed_early >= 20
}

test "a plan for several records agrees with the model, and needs no values" (seed: u64) {
  var rng = random.new(seed)
  policy = random_policy(edit rng)
  records = List.filled_by(rng.below(5), index => Record {
    ..random_record(edit rng, policy),
    id: "{index}",
  })

  for today in 0..=last_day {
    expected = expected_plan(policy, records, today)
    expect policy.plan(records, day(today)) == expected
    expect policy.plan(records.map(without_values), day(today)) == expected
  }
}

test "a plan is refused for the first record that has a problem or repeats an id" (seed: u64) {
  var rng = random.new(seed)
  policy = random_policy(edit rng)
  var records = List.filled_by(rng.below(5), _ => random_record(edit rng, policy))
  var expected: Text? = none, earlier = List<Text>()
  for edit record in records {
    is_misspelled = rng.below(5) == 0
    if is_misspelled { record.events.push(Event { name: "misspelled", at: day(0) }) }
    if earlier.has(record.id) {
      expected = expected else "record {record.id}: the id is repeated"
    } else if is_misspelled {
      expected = expected else "record {record.id}: the policy doesn't declare the event misspelled"
    }

    earlier.push(record.id)
  }

  var reported: Text? = none
  _ = policy.plan(records, day(rng.below(last_day))) catch e { reported = "{e}" }
  expect reported == expected
}

test "a record is refused, and left alone, just when a copy is later than a source that counts" (
  seed: u64,
) {
  var rng = random.new(seed)
  policy = random_policy_with_copies(edit rng)
  before = unchecked_record(edit rng, policy)
  var record = copy before, reported: Text? = none
  _ = policy.age(edit record, day(rng.below(last_day)), coarsen) catch e { reported = "{e}" }
  expect reported == misdated(policy, before)
    .map(((name, source)) => "record {before.id}: {name} is dated later than its source {source}")
  expect reported is none or record == before
}

fn without_values(record: Record<Text>) -> Record<()> {
  fields = record.fields.map(
    (name, kept) => (name, Kept { stage: kept.stage, value: (), date: kept.date })
  )
  Record { id: record.id, fields: Map.of_pairs(fields), events: record.events, holds: record.holds }
}

test "the next times are just the days on which the model changes" (seed: u64) {
  var rng = random.new(seed)
  policy = random_policy(edit rng)
  var record = random_record(edit rng, policy)
  schedules = policy.fields.map((_, field) => stage_by_day(field, record))

  var next = policy.age(edit record, day(0), coarsen).next
  for today in 1..=last_day {
    if schedules.any(stages => stages[today] != stages[today - 1]) {
      expect next == day(today)
      next = policy.age(edit record, day(today), coarsen).next
    }
  }

  expect next is none
}

// Starts from the source's own schedule and changes one thing, so that it's near the line.
fn random_copy(edit rng: random.Rng, source: Field) -> Field {
  var derived = Field { ..source, name: "copy of {source.name}" }
  edit stage = derived.stages[rng.below(derived.stages.size)]
  stage.reveals = [Source { field: source.name, stage: "{rng.below(source.stages.size)}" }]
  match rng.below(7) {
    0 => for edit limit in stage.limits { limit.keep = days(rng.below(8)) }
    1 => for edit limit in stage.limits { limit.restarted_by = some_of(edit rng, event_names) }
    2 => stage.limits = [random_limit(edit rng)]
    3 => derived.held_by = some_of(edit rng, hold_kinds)
    4 => for edit limit in stage.limits { limit.waits = not limit.waits }
    5 => derived.grace = random_grace(edit rng)
    else => derived.paused_by = some_of(edit rng, hold_kinds)
  }

  derived
}

// Adds three copies to a random policy. Each may be of an earlier one.
fn random_policy_with_copies(edit rng: random.Rng) -> Policy {
  plain = random_policy(edit rng)
  var fields: List<Field> = [plain.fields["p"], plain.fields["q"]]
  loop {
    derived = random_copy(edit rng, fields[rng.below(fields.size)])
    policy = accepted_policy(fields + [derived]) else continue
    fields.push(derived)
    if fields.size == 5 { return policy }
  }
}

test "in the model, an accepted copy never outlives its source" {
  var rng = random.new(1), accepted = 0
  for _ in 0..600 {
    source = random_policy(edit rng).fields["p"]
    derived = random_copy(edit rng, source)
    policy = accepted_policy([source, derived]) else continue
    accepted += 1
    for _ in 0..10 {
      var record = fresh_record(edit rng, policy)
      dates = [random_date(edit rng), random_date(edit rng)].sorted_by(date => rank(date))
      record.fields[source.name].date = dates[1]
      record.fields[derived.name].date = dates[rng.below(2)]
      (source_stages, derived_stages) =
        (stage_by_day(source, record), stage_by_day(derived, record))
      for index, stage in derived.stages {
        for revealed in stage.reveals {
          for today in 0..=last_day {
            has_ended =
              source.stages[..source_stages[today]].any(each => each.name == revealed.stage)
            expect not has_ended or derived_stages[today] > index
          }
        }
      }
    }
  }

  // The test would say little if nearly all were accepted, or nearly none.
  expect 200 < accepted < 500
}

// A policy with copies, of which the last may reveal more sources, in any stages, and even itself.
fn random_policy_with_many_sources(edit rng: random.Rng) -> Policy {
  var policy = random_policy_with_copies(edit rng)
  for _ in 0..20 {
    var fields = policy.fields.values().filter(field => field.name != "id")
    origin = policy.fields[any_of(edit rng, policy.fields.keys())]
    edit derived = fields[fields.size - 1]
    edit stage = derived.stages[rng.below(derived.stages.size)]
    stage.reveals.push(Source { field: origin.name, stage: "{rng.below(origin.stages.size)}" })
    if rng.below(3) == 0 { policy = accepted_policy(fields) else policy }
  }

  policy
}

// The record that storing should leave, or else a word for the reason that it's refused.
type Outcome = stored(Record<Text>) | refused(Text)

fn expected_store(policy: Policy, record: Record<Text>, name: Str, today: Int) -> Outcome {
  field = policy.fields.get(name) else return :refused("unknown")
  if misdated(policy, record) is not none { return :refused("invalid") }
  for later in today..=last_day {
    if record.fields.has(name) and is_held(field, record, later) { return :refused("held") }
  }

  var dates = List<Moment?>()
  for source in sources_of(field) {
    kept = record.fields.get(source.field) else return :refused("absent {source}")
    if kept.stage > source.stage { return :refused("reduced {source}") }
    if is_time_up(policy, source, record, kept.date, today) { return :refused("expired {source}") }
    if not is_kept_for_good(policy, source) { dates.push(kept.date) }
  }

  if dates.is_empty() { dates.push(day(today)) }
  var after = copy record
  after.fields[name] = Kept {
    stage: "0",
    value: "new",
    date: dates.sorted_by(each => rank(each))[0],
  }

  if misdated(policy, after) is some((other, _)) {
    :refused("later {other}")
  } else if rank(date_in(after, name)) < rank(date_in(record, name)) {
    :refused("newer")
  } else {
    :stored(after)
  }
}

fn outcome_of_store(policy: Policy, before: Record<Text>, name: Str, today: Int) -> Outcome {
  var record = copy before
  policy.store(edit record, name, "new", day(today)) catch e {
    expect record == before
    return :refused(match e {
      InvalidRecord(_) => "invalid"
      CannotStore(refusal) => match refusal.problem {
        :unknown_field => "unknown"
        :held => "held"
        :source_absent(source) => "absent {source}"
        :source_reduced(source) => "reduced {source}"
        :source_expired(source) => "expired {source}"
        :later_copy(other) => "later {other}"
        :newer_value => "newer"
      }
    })
  }

  // A value that's replaced keeps its place, and a new one goes last.
  expect record.fields.keys()
    == before.fields.keys() + if before.fields.has(name) { [] } else { ["{name}"] }
  :stored(record)
}

test "storing agrees with the model" {
  var rng = random.new(1), seen = Map<Text, Int>(), mixed = 0, younger = 0
  for _ in 0..400 {
    policy = random_policy_with_many_sources(edit rng)
    for _ in 0..5 {
      record = if rng.below(5) == 0 {
        unchecked_record(edit rng, policy)
      } else {
        random_record(edit rng, policy)
      }

      today = rng.below(busy_days)
      for name in policy.fields.keys() + ["misspelled"] {
        outcome = outcome_of_store(policy, record, name, today)
        expect outcome == expected_store(policy, record, name, today)
        match outcome {
          :refused(reason) => seen.increment(reason.cut(' ').0)
          :stored(after) => {
            dates = sources_of(policy.fields[name]).map(source => date_in(record, source.field))
            if dates.any(date => date != dates[0]) { mixed += 1 }
            if dates.any(date => rank(date) < rank(date_in(after, name))) { younger += 1 }
          }
        }
      }
    }
  }

  // The test would say little unless it met each refusal, copies of sources with different dates,
  // and copies that are younger than a source.
  expect seen.size == 8 and seen.all((_, count) => count >= 20)
  expect mixed >= 20 and younger >= 20
}

// It remembers the values that each copy was really made from, which a record doesn't.
test "as values come and go, no copy outlasts the time of one that it was made from" (seed: u64) {
  var rng = random.new(seed)
  policy = random_policy_with_many_sources(edit rng)
  var record = fresh_record(edit rng, policy), made_from = Map<Text, Record<Text>>()
  record.fields.clear()
  for today in 0..=last_day {
    for name, _ in policy.fields {
      if today >= busy_days or rng.below(3) > 0 { continue }
      :stored(after) = outcome_of_store(policy, record, name, today) else continue
      made_from[name] = record
      record = after
    }

    if rng.below(2) == 0 { continue }
    _ = policy.age(edit record, day(today), (field, stage, value) => {
      if rng.below(2) == 0 { fail Refused { field } }
      coarsen(field, stage, value)
    }) catch Refused(_) {}

    for name, _ in record.fields {
      field = policy.fields[name]
      for source in field.stages[first_stage(field, record)..].flat_map(stage => stage.reveals) {
        date = made_from[name].fields[source.field].date
        expect is_held(field, record, today) or not is_time_up(policy, source, record, date, today)
      }
    }
  }
}

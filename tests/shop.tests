// The policies and records that the tests in this folder share, and shorthand for running and
// storing. Each variation on the address in src/examples.tests is named for how it differs.
import ageout { Field, Hold, Kept, Limit, Plan, Policy, Record, Reduction, Source, Stage, days }
import /src/examples { address, day, event, exact, limit, plain_field, policy_of, waiting_limit }

pub fn address_with_limits(on_exact: [Limit], on_town: [Limit]) -> Field {
  var field = address()
  field.stages[0].limits = on_exact
  field.stages[1].limits = on_town
  field
}

pub fn address_with_grace() -> Field { Field { ..address(), grace: days(14) } }

// A point, which reveals the exact address, and then a region. No hold protects it.
pub fn location(on_point: [Limit], on_region: [Limit] = []) -> Field {
  Field {
    name: "location",
    stages: [
      Stage { name: "point", limits: on_point, reveals: [exact] },
      Stage { name: "region", limits: on_region },
    ],
    held_by: [],
  }
}

// The usual shop, in which every limit counts from a delivery, and waits for one. Each field in
// `changed` takes the place of the usual one with its name.
pub fn shop(changed: [Field] = []) -> Policy {
  month: List<Limit> = [waiting_limit(30)]
  fields = [waiting_address(), plain_field("phone", month), name(), label(), location(month)]
  policy_of(Map.of(fields + changed, field => (field.name, field)).values())
}

pub fn waiting_address() -> Field {
  stages: List<Stage> = [
    Stage { name: "exact", limits: [waiting_limit(30)] },
    Stage { name: "town", limits: [waiting_limit(90)] },
    Stage { name: "county", limits: [waiting_limit(365)] },
  ]

  Field { ..address_with_grace(), stages }
}

// It's kept for good.
pub fn name() -> Field { plain_field("name", []) }

// It reveals the name and the exact address.
pub fn label() -> Field {
  var field = plain_field("label", [waiting_limit(30)])
  field.stages[0].reveals = [Source { field: "name", stage: "full" }, exact]
  field
}

pub fn shop_with_limit_on_name() -> Policy {
  var limited = name()
  limited.stages[0].limits = [waiting_limit(800)]
  shop([limited])
}

// A shop whose customers move, and come back after an erasure. A backstop ends each first stage
// even if there's no new delivery.
pub fn shop_with_backstops() -> Policy {
  policy_of([address_with_backstop(), location_with_backstop()])
}

pub fn backstop() -> Limit { limit(90, after: "created") }

pub fn address_with_backstop() -> Field {
  month = Limit { ..waiting_limit(30), restarted_by: ["complaint"] }
  address_with_limits([month, backstop()], [waiting_limit(365), waiting_limit(0, after: "erasure")])
}

pub fn location_with_backstop() -> Field {
  location([waiting_limit(20), backstop()], [waiting_limit(0, after: "erasure")])
}

// A shop that keeps an address for two more weeks after each hold. A phone has no grace.
pub fn shop_with_grace() -> Policy { policy_of([address_with_grace(), phone_for_lawsuits()]) }

pub fn phone_for_lawsuits() -> Field {
  Field { ..plain_field("phone", [limit(30)]), held_by: ["lawsuit"] }
}

// A shop whose only limits that wait are from an erasure, and whose only hold is a lawsuit.
pub fn shop_with_erasures() -> Policy {
  policy_of([erasable_address(), location([limit(30)], [waiting_limit(0, after: "erasure")])])
}

fn erasable_address() -> Field {
  field = address_with_limits([limit(30)], [limit(365), waiting_limit(0, after: "erasure")])
  Field { ..field, paused_by: [], grace: days(14) }
}

// A copy of a field's exact stage, with the same schedule, holds and grace.
pub fn twin_of(source: Field) -> Field {
  var field = Field { ..source, name: "twin" }
  field.stages[0].reveals = [Source { field: source.name, stage: "exact" }]
  field
}

table first_stage(field: Str) -> Str {
  "address" or "twin" => "exact"
  "location"          => "point"
  else                => "full"
}

// A value is the name of its stage.
pub fn kept(stage: Str, dated: Int?) -> Kept<Text> {
  Kept { stage, value: stage, date: dated.map(number => day(number)) }
}

// A record that was delivered on day 0. Each of the given fields has a value in its first stage,
// which is dated on the given day.
pub fn customer(values: [(Str, Int?)], holds: [Hold] = []) -> Record<Text> {
  var record = Record<Text> { id: "a", fields: Map(), events: [event("delivered", 0)], holds }
  for (field, dated) in values { record.fields[field] = kept(first_stage(field), dated) }

  record
}

// A record that was created on day 0, and has no values yet, and no other events but these.
pub fn new_customer(events: [(Str, Int)] = []) -> Record<Text> {
  var record = Record<Text> { id: "a", fields: Map(), events: [event("created", 0)] }
  for (event_name, number) in events { record.events.push(event(event_name, number)) }

  record
}

pub data CannotMake { stage: Text }

// A `coarsen` that can't make the stages in `bad`.
pub fn make_stage(stage: Str, bad: [Text]) -> Text {
  if bad.any(each => each == stage) { fail CannotMake { stage } }
  stage
}

pub fn run(policy: Policy, edit record: Record<Text>, now: Moment, bad: [Text] = []) -> Plan {
  policy.age(edit record, now, (_, stage, _) => make_stage(stage, bad))
}

pub fn nothing_until(next: Int) -> Plan { Plan { reductions: [], next: day(next) } }

pub fn expect_no_change(policy: Policy, record: Record<Text>, today: Int, next: Int) {
  var after = copy record
  expect run(policy, edit after, day(today)) == nothing_until(next)
  expect after == record
}

pub fn removal(field: Str, from: Str) -> Reduction {
  Reduction { record: "a", field, from, to: none }
}

// Stores a value that's named for the field's first stage.
pub fn store(policy: Policy, edit record: Record<Text>, field: Str, today: Int) {
  policy.store(edit record, field, first_stage(field), day(today))
}

// Returns the date that a new value gets, or the reason that it's refused, having checked what
// became of the record.
pub fn try_store(policy: Policy, record: Record<Text>, field: Str, today: Int) -> Text {
  var tried = copy record
  policy.store(edit tried, field, "secret", day(today)) catch e {
    expect tried == record
    return "{e}"
  }

  expect tried.fields[field].value == "secret"
  date = tried.fields[field].date else return "undated"
  "dated day {(date - day(0)) / days(1)}"
}

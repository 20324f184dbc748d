// A shop whose customers move, and come back after an erasure.
import ageout {
  Event, Field, InvalidRecord, Kept, Limit, Plan, Policy, Record, Source, Stage, days,
}

const exact = Source { field: "address", stage: "exact" }
const backstop = Limit { keep: days(90), after: "created" }
const erasure = Limit { keep: 0s, after: "erasure" }

fn day(number: Int) -> Moment { Moment.epoch() + days(number) }

fn after_delivery(count: Int) -> Limit { Limit { keep: days(count), after: "delivered" } }

fn address() -> Field {
  month = Limit { ..after_delivery(30), restarted_by: ["complaint"] }
  Field {
    name: "address",
    stages: [
      Stage { name: "exact", limits: [month, backstop] },
      Stage { name: "town", limits: [after_delivery(365), erasure] },
    ],
    held_by: ["lawsuit"],
    paused_by: ["audit"],
  }
}

fn location() -> Field {
  Field {
    name: "location",
    stages: [
      Stage { name: "point", limits: [after_delivery(20), backstop], reveals: [exact] },
      Stage { name: "region", limits: [erasure] },
    ],
    held_by: [],
  }
}

fn policy_of(fields: [Field]) -> Policy {
  Policy(["created", "delivered", "complaint", "erasure"], ["lawsuit", "audit"], fields)
}

fn shop() -> Policy { policy_of([address(), location()]) }

// A record that was created on day 0, and has no fields yet.
fn customer(events: [(Str, Int)] = []) -> Record<Text> {
  var record = Record<Text> {
    id: "a",
    fields: Map(),
    events: [Event { name: "created", at: day(0) }],
  }

  for (name, number) in events { record.events.push(Event { name, at: day(number) }) }
  record
}

// A value is the name of its stage.
fn kept(stage: Str, dated: Int?) -> Kept<Text> {
  Kept { stage, value: stage, date: dated.map(number => day(number)) }
}

fn run(edit record: Record<Text>, today: Int, policy: Policy = shop()) -> Plan {
  policy.age(edit record, day(today), (_, stage, _) => "{stage}")
}

test "a copy that's dated later than its source makes a record invalid, in whatever stage" {
  var record = customer()
  record.fields["address"] = kept(each("exact", "town"), each(some(0), some(4), none))
  record.fields["location"] = kept(each("point", "region"), 5)
  before = record
  refusal = InvalidRecord { record: "a", problem: :later_than_source("location", "address") }
  expect "{refusal}" == "record a: location is dated later than its source address"
  expect shop().plan([record], day(10)) fails InvalidRecord {
    problem: :later_than_source("location", "address"),
    ..,
  }

  expect run(edit record, 1000) fails InvalidRecord {
    problem: :later_than_source("location", "address"),
    ..,
  }

  expect record == before
}

test "a copy is valid alone, or beside a source that's no older" {
  var record = customer()
  record.fields["location"] = kept("point", each(some(5), some(0), none))
  if each(false, true) { record.fields["address"] = kept("exact", 5) }
  expect run(edit record, 10).reductions == []
}

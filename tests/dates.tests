// A shop whose customers move, and come back after an erasure.
import ageout {
  Event, Field, InvalidRecord, Kept, Limit, Plan, Policy, Record, Source, Stage, days,
}

const exact = Source { field: "address", stage: "exact" }
const backstop = Limit { keep: days(90), after: "created" }
const erasure = Limit { keep: 0s, after: "erasure", waits: true }

fn day(number: Int) -> Moment { Moment.epoch() + days(number) }

fn after_delivery(count: Int) -> Limit {
  Limit { keep: days(count), after: "delivered", waits: true }
}

fn address() -> Field {
  month = Limit { ..after_delivery(30), restarted_by: ["complaint"] }
  Field {
    name: "address",
    stages: [
      Stage { name: "exact", limits: [month, backstop] },
      Stage { name: "town", limits: [after_delivery(365), erasure] },
    ],
    held_by: ["lawsuit"],
    paused_by: ["audit"],
  }
}

fn location() -> Field {
  Field {
    name: "location",
    stages: [
      Stage { name: "point", limits: [after_delivery(20), backstop], reveals: [exact] },
      Stage { name: "region", limits: [erasure] },
    ],
    held_by: [],
  }
}

fn policy_of(fields: [Field]) -> Policy {
  Policy(["created", "delivered", "complaint", "erasure"], ["lawsuit", "audit"], fields)
}

fn shop() -> Policy { policy_of([address(), location()]) }

// A record that was created on day 0, and has no fields yet.
fn customer(events: [(Str, Int)] = []) -> Record<Text> {
  var record = Record<Text> {
    id: "a",
    fields: Map(),
    events: [Event { name: "created", at: day(0) }],
  }

  for (name, number) in events { record.events.push(Event { name, at: day(number) }) }
  record
}

// A value is the name of its stage.
fn kept(stage: Str, dated: Int?) -> Kept<Text> {
  Kept { stage, value: stage, date: dated.map(number => day(number)) }
}

fn run(edit record: Record<Text>, today: Int, policy: Policy = shop()) -> Plan {
  policy.age(edit record, day(today), (_, stage, _) => "{stage}")
}

test "a copy that's dated later than its source makes a record invalid, in whatever stage" {
  var record = customer()
  record.fields["address"] = kept(each("exact", "town"), each(some(0), some(4), none))
  record.fields["location"] = kept(each("point", "region"), 5)
  before = record
  refusal = InvalidRecord { record: "a", problem: :later_than_source("location", "address") }
  expect "{refusal}" == "record a: location is dated later than its source address"
  expect shop().plan([record], day(10)) fails InvalidRecord {
    problem: :later_than_source("location", "address"),
    ..,
  }

  expect run(edit record, 1000) fails InvalidRecord {
    problem: :later_than_source("location", "address"),
    ..,
  }

  expect record == before
}

test "a copy is valid alone, or beside a source that's no older" {
  var record = customer()
  record.fields["location"] = kept("point", each(some(5), some(0), none))
  if each(false, true) { record.fields["address"] = kept("exact", 5) }
  expect run(edit record, 10).reductions == []
}

fn verdict(fields: [Field]) -> Text {
  _ = policy_of(fields) catch e { return "{e}" }
  "accepted"
}

test "a limit that waits can't match a source's limit that doesn't" {
  var source = address(), derived = location()
  source.stages[0].limits[0].waits = false
  expect verdict([source, location()])
    == "location (point) can outlive address (exact), "
      + "which ends 30 days after delivered, restarted by complaint"

  derived.stages[0].limits[0].waits = false
  expect verdict([address(), derived]) == "accepted"
}

test "a limit that waits doesn't cut short one that doesn't" {
  (first_waits, last_waits) = (each(false, true), each(false, true))
  stages: List<Stage> = [
    Stage { name: "full", limits: [Limit { ..after_delivery(30), waits: first_waits }] },
    Stage { name: "brief", limits: [Limit { ..after_delivery(10), waits: last_waits }] },
  ]

  expect verdict([address(), location(), Field { name: "note", stages, held_by: [] }])
    == if last_waits and not first_waits {
      "accepted"
    } else {
      "note (full) can't last as long as it says, since the later stage brief ends sooner"
    }
}

// A shop whose customers move, and come back after an erasure.
import ageout {
  Event, Field, Hold, InvalidRecord, Kept, Limit, Plan, Policy, Record, Source, Stage, days,
}

const exact = Source { field: "address", stage: "exact" }
const backstop = Limit { keep: days(90), after: "created" }
const erasure = Limit { keep: 0s, after: "erasure", waits: true }

fn day(number: Int) -> Moment { Moment.epoch() + days(number) }

fn after_delivery(count: Int) -> Limit {
  Limit { keep: days(count), after: "delivered", waits: true }
}

fn address() -> Field {
  month = Limit { ..after_delivery(30), restarted_by: ["complaint"] }
  Field {
    name: "address",
    stages: [
      Stage { name: "exact", limits: [month, backstop] },
      Stage { name: "town", limits: [after_delivery(365), erasure] },
    ],
    held_by: ["lawsuit"],
    paused_by: ["audit"],
  }
}

fn location() -> Field {
  Field {
    name: "location",
    stages: [
      Stage { name: "point", limits: [after_delivery(20), backstop], reveals: [exact] },
      Stage { name: "region", limits: [erasure] },
    ],
    held_by: [],
  }
}

fn policy_of(fields: [Field]) -> Policy {
  Policy(["created", "delivered", "complaint", "erasure"], ["lawsuit", "audit"], fields)
}

fn shop() -> Policy { policy_of([address(), location()]) }

// A record that was created on day 0, and has no fields yet.
fn customer(events: [(Str, Int)] = []) -> Record<Text> {
  var record = Record<Text> {
    id: "a",
    fields: Map(),
    events: [Event { name: "created", at: day(0) }],
  }

  for (name, number) in events { record.events.push(Event { name, at: day(number) }) }
  record
}

// A value is the name of its stage.
fn kept(stage: Str, dated: Int?) -> Kept<Text> {
  Kept { stage, value: stage, date: dated.map(number => day(number)) }
}

fn run(edit record: Record<Text>, today: Int, policy: Policy = shop()) -> Plan {
  policy.age(edit record, day(today), (_, stage, _) => "{stage}")
}

fn nothing_until(next: Int) -> Plan { Plan { reductions: [], next: day(next) } }

// Stores a value that's named for the field's first stage.
fn store(edit record: Record<Text>, name: Str, today: Int, policy: Policy = shop()) {
  policy.store(edit record, name, policy.fields[name].stages[0].name, day(today))
}

// Returns the message with which storing is refused, having checked that nothing changed.
fn refusal(record: Record<Text>, name: Str, today: Int, policy: Policy = shop()) -> Text {
  var tried = copy record
  policy.store(edit tried, name, "secret", day(today)) catch e {
    expect tried == record
    return "{e}"
  }

  "stored"
}

test "a copy that's dated later than its source makes a record invalid, in whatever stage" {
  var record = customer()
  record.fields["address"] = kept(each("exact", "town"), each(some(0), some(4), none))
  record.fields["location"] = kept(each("point", "region"), 5)
  before = record
  expect refusal(record, each("address", "location"), 10)
    == "record a: location is dated later than its source address"
  expect shop().plan([record], day(10)) fails InvalidRecord {
    problem: :later_than_source("location", "address"),
    ..,
  }

  expect run(edit record, 1000) fails InvalidRecord {
    problem: :later_than_source("location", "address"),
    ..,
  }

  expect record == before
}

test "a copy is valid alone, or beside a source that's no older" {
  var record = customer()
  record.fields["location"] = kept("point", each(some(5), some(0), none))
  if each(false, true) { record.fields["address"] = kept("exact", 5) }
  expect run(edit record, 10).reductions == []
}

fn verdict(fields: [Field]) -> Text {
  _ = policy_of(fields) catch e { return "{e}" }
  "accepted"
}

test "a limit that waits can't match a source's limit that doesn't" {
  var source = address(), derived = location()
  source.stages[0].limits[0].waits = false
  expect verdict([source, location()])
    == "location (point) can outlive address (exact), "
      + "which ends 30 days after delivered, restarted by complaint"

  derived.stages[0].limits[0].waits = false
  expect verdict([address(), derived]) == "accepted"
}

test "a limit that waits doesn't cut short one that doesn't" {
  (first_waits, last_waits) = (each(false, true), each(false, true))
  stages: List<Stage> = [
    Stage { name: "full", limits: [Limit { ..after_delivery(30), waits: first_waits }] },
    Stage { name: "brief", limits: [Limit { ..after_delivery(10), waits: last_waits }] },
  ]

  expect verdict([address(), location(), Field { name: "note", stages, held_by: [] }])
    == if last_waits and not first_waits {
      "accepted"
    } else {
      "note (full) can't last as long as it says, since the later stage brief ends sooner"
    }
}

test "a new address waits for its own delivery" {
  var record = customer([("delivered", 0), ("delivered", 402)])
  store(edit record, "address", 400)
  expect run(edit record, 400) == nothing_until(432)
  expect record.fields["address"] == kept("exact", 400)
  expect run(edit record, 432).next == day(767)
  expect record.fields["address"] == kept("town", 400)

  record.fields["address"] = kept("exact", none)
  _ = run(edit record, 400)
  expect record.fields.is_empty()
}

test "without a new delivery, only the backstop ends a stage" {
  var record = customer([("delivered", 0)])
  store(edit record, "address", 400)
  expect run(edit record, 400) == nothing_until(490)
  expect run(edit record, 490).next is none
  expect record.fields["address"] == kept("town", 400)
}

test "a customer can come back after an erasure, and be erased again at that very moment" {
  var record = customer([("erasure", 100)])
  store(edit record, "address", 200)
  expect run(edit record, 200) == nothing_until(290)

  record.events.push(Event { name: "erasure", at: day(200) })
  _ = run(edit record, 200)
  expect record.fields.is_empty()
}

test "an erasure that doesn't wait lets a new value be stored, and removes it at the next run" {
  var fields = [address(), location()], record = customer([("erasure", 100)])
  for edit field in fields {
    for edit limit in field.stages[1].limits {
      if limit.after == "erasure" { limit.waits = false }
    }
  }

  store(edit record, "address", 200, policy_of(fields))
  expect record.fields["address"] == kept("exact", 200)
  _ = run(edit record, 200, policy_of(fields))
  expect record.fields.is_empty()
}

test "an empty field can be filled under a hold, and its clocks are paused and restarted" {
  var record = customer([("delivered", 0), ("delivered", 402), ("complaint", 401)])
  record.holds.push(Hold { kind: "audit", from: day(390), until: day(410) })
  store(edit record, "address", 400)
  expect run(edit record, 400) == nothing_until(440)

  record.events.push(Event { name: "complaint", at: day(420) })
  expect run(edit record, 400) == nothing_until(450)
}

test "a held value can't be replaced until its release" {
  var record = customer([("delivered", 0)])
  record.fields["address"] = kept("exact", 0)
  record.holds.push(Hold { kind: each("lawsuit", "audit"), from: day(10), until: day(50) })
  expect refusal(record, "address", each(9, 10, 49))
    == "record a: can't store address, since "
      + "its present value is held then or later, by a hold or a grace"

  store(edit record, "address", 50)
  expect run(edit record, 50) == nothing_until(140)
  expect record.fields["address"] == kept("exact", 50)
}

// The address is dated day 0, and the delivery is on day 2.
fn delivered_to() -> Record<Text> {
  var record = customer([("delivered", 2)])
  record.fields["address"] = kept("exact", 0)
  record
}

test "a copy takes its source's date, however late it's stored" {
  (stored, coarsened) = each((15, 22), (31, 31))
  var record = delivered_to()
  store(edit record, "location", stored)
  expect record.fields["location"] == kept("point", 0)
  expect run(edit record, 21) == nothing_until(22)
  _ = run(edit record, coarsened)
  expect record.fields["location"] == kept("region", 0)
}

test "a copy of an undated value is undated" {
  var record = delivered_to()
  record.fields["address"].date = none
  store(edit record, "location", 15)
  expect record.fields["location"] == kept("point", none)
}

test "a copy can't be made once its source's time is up, even if a hold keeps the source" {
  var record = delivered_to()
  if each(false, true) { record.holds.push(Hold { kind: "lawsuit", from: day(10) }) }
  expect refusal(record, "location", 32)
    == "record a: can't store location, since the time is up for its source address (exact)"
}

test "a copy can't be made of detail that the record doesn't have" {
  var record = customer([("delivered", 2)])
  expect refusal(record, "location", 15)
    == "record a: can't store location, since the record doesn't have its source address"

  record.fields["address"] = kept("town", 0)
  expect refusal(record, "location", 15)
    == "record a: can't store location, since its source address is past the stage exact"
}

data Stuck {}

test "a stuck copy goes with the value that it was made from, though that has been replaced" {
  var record = customer([("delivered", 0)])
  record.fields["address"] = kept("exact", 0)
  record.fields["location"] = kept("point", 0)
  store(edit record, "address", 25)
  expect shop().age(edit record, day(29), (_, _, _) => fail Stuck {}) fails Stuck {}
  expect record.fields.values() == [kept("exact", 25), kept("point", 0)]
  expect shop().age(edit record, day(30), (_, _, _) => fail Stuck {}) fails Stuck {}
  expect record.fields.values() == [kept("exact", 25)]
  expect shop().age(edit record, day(31), (_, _, _) => fail Stuck {}) == nothing_until(115)
}

test "a source can't be given a date before its copy's" {
  var record = customer()
  record.fields["location"] = kept("point", 5)
  if each(false, true) { record.fields["address"] = kept("exact", 5) }
  expect refusal(record, "address", 3)
    == "record a: can't store address, since its copy location would be dated later"
  expect refusal(record, "address", 5) == "stored"
}

test "a field has to be in the policy" {
  expect refusal(customer(), "email", 0)
    == "record a: can't store email, since the policy has no such field"
}

test "a copy of several sources takes the earliest date" {
  phone = Field { name: "phone", stages: [Stage { name: "full", limits: [backstop] }], held_by: [] }
  var derived = location(), record = customer()
  derived.stages[0].reveals.insert(each(0, 1), Source { field: "phone", stage: "full" })
  record.fields["address"] = kept("exact", 5)
  record.fields["phone"] = kept("full", 3)
  store(edit record, "location", 10, policy_of([address(), derived, phone]))
  expect record.fields["location"] == kept("point", 3)
}

test "fields that reveal each other, or themselves, are set by hand" {
  var source = address(), twin = Field { ..address(), name: "twin" }, record = customer()
  revealed = each("twin", "address")
  source.stages[0].reveals = [Source { field: revealed, stage: "exact" }]
  twin.stages[0].reveals = [exact]
  policy = policy_of([source, twin])
  expect refusal(record, "address", 5, policy)
    == "record a: can't store address, since the record doesn't have its source {revealed}"
  expect refusal(record, "twin", 5, policy)
    == "record a: can't store twin, since the record doesn't have its source address"

  for name in ["address", "twin"] { record.fields[name] = kept("exact", 5) }
  store(edit record, "address", 10, policy)
  expect record.fields["address"] == kept("exact", 5)
  expect run(edit record, 10, policy) == nothing_until(95)
}

test "they can be stored if only the one that's made from the other says what it reveals" {
  var twin = Field { ..address(), name: "twin" }, record = customer()
  twin.stages[0].reveals = [exact]
  for name in ["address", "twin"] { store(edit record, name, 5, policy_of([address(), twin])) }
  expect record.fields.values() == [kept("exact", 5), kept("exact", 5)]
}

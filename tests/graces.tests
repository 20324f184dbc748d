// A shop that keeps an address for two more weeks after each hold.
import ageout {
  CannotStore, Event, Field, Hold, Kept, Limit, Plan, Policy, Record, Reduction, Source, Stage,
  days,
}

const month = Limit { keep: days(30), after: "delivered" }
const year = Limit { keep: days(365), after: "delivered" }
const erasure = Limit { keep: 0s, after: "erasure" }

fn day(number: Int) -> Moment { Moment.epoch() + days(number) }

fn address() -> Field {
  Field {
    name: "address",
    stages: [
      Stage { name: "exact", limits: [month] },
      Stage { name: "town", limits: [year, erasure] },
    ],
    held_by: ["lawsuit"],
    paused_by: ["audit"],
    grace: days(14),
  }
}

fn phone() -> Field {
  Field { name: "phone", stages: [Stage { name: "full", limits: [month] }], held_by: ["lawsuit"] }
}

fn policy_of(fields: [Field]) -> Policy {
  Policy(["delivered", "erasure"], ["lawsuit", "audit"], fields)
}

fn shop() -> Policy { policy_of([address(), phone()]) }

fn lawsuit(from: Int, until: Int?) -> Hold {
  Hold { kind: "lawsuit", from: day(from), until: until.map(number => day(number)) }
}

fn audit(from: Int, until: Int) -> Hold { Hold { ..lawsuit(from, until), kind: "audit" } }

// A value is the name of its stage.
fn kept(stage: Str, dated: Int = 0) -> Kept<Text> { Kept { stage, value: stage, date: day(dated) } }

// A record that was delivered on day 0, and has an exact address from that day.
fn order(holds: [Hold]) -> Record<Text> {
  Record {
    id: "a",
    fields: Map.of_pairs([("address", kept("exact"))]),
    events: [Event { name: "delivered", at: day(0) }],
    holds,
  }
}

fn run(edit record: Record<Text>, today: Int, policy: Policy = shop()) -> Plan {
  policy.age(edit record, day(today), (_, stage, _) => "{stage}")
}

fn expect_no_change(record: Record<Text>, today: Int, next: Int, policy: Policy = shop()) {
  var after = copy record
  expect run(edit after, today, policy) == Plan { reductions: [], next: day(next) }
  expect after == record
}

fn next_time(holds: [Hold], today: Int) -> Moment? {
  shop().plan_record(order(holds), day(today)).next
}

test "a release frees a field with no grace at once, and the other when its grace ends" {
  var record = order([lawsuit(10, 50)])
  record.fields["phone"] = kept("full")
  expect_no_change(record, 49, next: 50)

  removal = Reduction { record: "a", field: "phone", from: "full", to: none }
  expect run(edit record, 50) == Plan { reductions: [removal], next: day(64) }
  expect record.fields.values() == [kept("exact")]
  expect_no_change(record, 63, next: 64)

  expect run(edit record, 64).next == day(365)
  expect record.fields.values() == [kept("town")]
}

test "a grace puts off what falls due during it, even after a hold of no length" {
  expect next_time([lawsuit(each(10, 20), 20)], 0) == day(34)
  expect next_time([lawsuit(10, 16)], 0) == day(30)
  expect next_time([], 0) == day(30)
}

test "the clocks run during the grace after a pause" {
  expect next_time([audit(10, 20)], 0) == day(40)
  expect next_time([audit(25, 35)], 0) == day(49)
}

test "a new hold carries the protection on, if it begins by the end of the grace" {
  expect next_time([lawsuit(10, 50), lawsuit(each(60, 64), 70)], 50) == day(84)
  expect next_time([lawsuit(10, 50), lawsuit(65, 70)], 50) == day(64)
  expect next_time([lawsuit(10, 50), lawsuit(60, none)], 50) is none
}

test "an erasure waits for the grace to end" {
  var record = order([lawsuit(10, 50)])
  record.events.push(Event { name: "erasure", at: day(55) })
  expect_no_change(record, 55, next: 64)
  _ = run(edit record, 64)
  expect record.fields.is_empty()
}

test "so does a removal that fell due under the hold" {
  var record = order([lawsuit(10, 400)])
  expect_no_change(record, 400, next: 414)
  _ = run(edit record, 414)
  expect record.fields.is_empty()
}

test "a value can't be replaced until its grace ends" {
  var record = order([lawsuit(10, 50)])
  before = record
  expect shop().store(edit record, "address", "new", day(each(50, 63))) fails CannotStore {
    problem: :held,
    ..,
  }

  expect record == before
  shop().store(edit record, "address", "exact", day(64))
  expect record.fields.values() == [kept("exact", 64)]
}

test "an empty field may be filled, and the new value has the rest of the grace" {
  var record = order([lawsuit(10, 50)])
  record.fields.clear()
  shop().store(edit record, "address", "exact", day(55))
  expect record.fields.values() == [kept("exact", 55)]

  record.events.push(Event { name: "erasure", at: day(56) })
  expect_no_change(record, 56, next: 64)
  _ = run(edit record, 64)
  expect record.fields.is_empty()
}

test "no grace follows a hold that doesn't protect the field" {
  policy = policy_of([address(), Field { ..phone(), grace: days(14) }])
  var record = order([audit(10, 25)])
  record.fields = Map.of_pairs([("phone", kept("full"))])
  expect_no_change(record, 29, next: 30, policy: policy)
  _ = run(edit record, 30, policy)
  expect record.fields.is_empty()
}

// Returns the message with which a policy is refused, or "accepted".
fn verdict(fields: [Field]) -> Text {
  _ = policy_of(fields) catch e { return "{e}" }
  "accepted"
}

test "a grace can't be negative, even for a field that no hold protects" {
  field = Field { ..phone(), held_by: each(phone().held_by, []), grace: each(days(-1), -1us) }
  expect verdict([address(), field]) == "phone has a negative grace"
}

// A copy of the exact address, with the same schedule and holds.
fn label(grace: Duration) -> Field {
  var field = Field { ..address(), name: "label", grace }
  field.stages[0].reveals = [Source { field: "address", stage: "exact" }]
  field
}

data Stuck {}

test "a stuck copy is kept for its own grace, and not for its source's" {
  policy = policy_of([address(), label(grace: days(7))])
  var record = order([lawsuit(10, 50)])
  record.fields["label"] = kept("exact")
  expect policy.age(edit record, day(56), (_, _, _) => fail Stuck {}).next == day(57)
  expect record.fields.keys() == ["address", "label"]
  expect policy.age(edit record, day(57), (_, _, _) => fail Stuck {}) fails Stuck {}
  expect record.fields.keys() == ["address"]
}

test "a source whose time is up can't be copied, though its grace keeps it" {
  policy = policy_of([address(), label(grace: days(14))])
  var record = order([lawsuit(10, 50)])
  expect policy.store(edit record, "label", "exact", day(55)) fails CannotStore {
    problem: :source_expired(_),
    ..,
  }
}

// What a new policy does to old records, and README.md's way to retire a field.
import ageout {
  Event, Field, InvalidRecord, Kept, Limit, Plan, Policy, Record, Source, Stage, days,
}
import /src/examples { day, event, hold, limit, plain_field, policy_of, verdict }
import ./shop {
  customer, expect_no_change, label, name, removal, run, shop, shop_with_erasures, store,
}

const at_once = Limit { keep: 0s, after: "delivered" }

fn policy_with(exact_limits: [Limit]) -> Policy {
  stages: List<Stage> = [
    Stage { name: "exact", limits: exact_limits },
    Stage { name: "town", limits: [at_once] },
  ]

  Policy(["delivered"], [], [Field { name: "address", stages, held_by: [] }])
}

test "a zero limit on its last stage removes a field from old records, in any stage" {
  var record = Record<Text> {
    id: "a",
    fields: Map.of_pairs([("address", Kept<Text> { stage: each("exact", "town"), value: "Ely" })]),
    events: [Event { name: "delivered", at: Moment.epoch() }],
  }

  _ = policy_with([]).age(edit record, Moment.epoch(), (_, _, value) => value)
  expect record.fields.is_empty()
}

test "the earlier stages have to give up their longer limits" {
  var problems = ""
  _ = policy_with([Limit { ..at_once, keep: days(30) }]) catch e { problems = "{e}" }
  expect problems
    == "address (exact) can't last as long as it says, since the later stage town ends sooner"
}

fn shop_without_names() -> Policy {
  var fields = [name(), label()]
  for edit field in fields { field.stages[0].limits.push(at_once) }
  shop(fields)
}

test "a record with no next time loses a retired field once it's run under the new policy" {
  var record = customer([("name", 0)])
  expect shop().plan_record(record, day(401)).next is none
  _ = shop_without_names().age(edit record, day(401), (_, _, value) => value)
  expect record.fields.is_empty()
}

test "a copy's date has to be corrected first, if it's later than a source that now counts" {
  policy = shop_without_names()
  var record = customer([("name", 0), ("address", 400), ("label", 400)])
  expect policy.age(edit record, day(401), (_, _, value) => value) fails InvalidRecord {
    problem: :later_than_source("label", "name"),
    ..,
  }

  record.fields["label"].date = day(0)
  _ = policy.age(edit record, day(401), (_, _, value) => value)
  expect record.fields == customer([("address", 400)]).fields
}

// A label with these limits, which reveals only the name.
fn name_tag(limits: [Limit]) -> Field {
  var field = plain_field("label", limits)
  field.stages[0].reveals = [Source { field: "name", stage: "full" }]
  field
}

test "a source that was kept for good needs its copy's holds and grace to be retired" {
  var source = name()
  var derived = Field { ..name_tag([limit(30)]), held_by: ["lawsuit"], grace: days(14) }
  expect verdict([source, derived], holds: ["lawsuit"]) == "accepted"

  source.stages[0].limits.push(at_once)
  derived.stages[0].limits.push(at_once)
  expect verdict([source, derived], holds: ["lawsuit"])
    == "the hold lawsuit keeps label, but not its source name; "
      + "label has a longer grace than its source name"

  source.held_by = ["lawsuit"]
  expect verdict([source, derived], holds: ["lawsuit"])
    == "label has a longer grace than its source name"

  source.grace = days(14)
  policy = policy_of([source, derived])
  var record = customer([("name", 0), ("label", 0)], [hold("lawsuit", 10, 50)])
  expect_no_change(policy, record, 40, next: 64)
  _ = run(policy, edit record, day(64))
  expect record.fields.is_empty()
}

test "a new limit on a source that was replaced doesn't reach a copy of its old value" {
  derived = name_tag([limit(600)])
  var record = customer([("name", 0)])
  store(policy_of([name(), derived]), edit record, "label", 400)
  store(policy_of([name(), derived]), edit record, "name", 500)

  policy = policy_of([plain_field("name", [limit(600)]), derived])
  expect_no_change(policy, record, 600, next: 1000)
  expect run(policy, edit record, day(1000))
    == Plan { reductions: [removal("label", "full")], next: day(1100) }
}

fn email_policy(keep: Int) -> Policy {
  since_last_login = Limit { ..limit(keep, after: "login"), restarted_by: ["login"] }
  Policy(["delivered", "login"], [], [plain_field("email", [since_last_login])])
}

test "a shorter limit counts an old gap between restarts" {
  var record = customer([("email", 0)])
  for number in [0, 200, 300, 400] { record.events.push(event("login", number)) }
  expect_no_change(email_policy(365), record, 400, next: 765)
  _ = run(email_policy(180), edit record, day(400))
  expect record.fields.is_empty()
}

test "a kind of hold can't be dropped while a record has one, even if it was released" {
  var fields = shop_with_erasures().fields.values()
  for edit field in fields { field.held_by = [] }
  expect verdict(fields, holds: ["lawsuit"])
    == "no field names the hold lawsuit, so it would protect nothing"

  var record = customer([("address", 0)], [hold("lawsuit", 1, 2)])
  before = record
  expect run(policy_of(fields), edit record, day(400)) fails InvalidRecord {
    record: "a",
    problem: :unknown_hold("lawsuit"),
  }

  expect record == before
  record.holds.clear()
  _ = run(policy_of(fields), edit record, day(400))
  expect record.fields.is_empty()
}

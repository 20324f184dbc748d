// The README's way to retire a field.
import ageout { Event, Field, InvalidRecord, Kept, Limit, Policy, Record, Stage, days }
import /src/examples { day }
import ./shop { customer, label, name, shop }

const at_once = Limit { keep: 0s, after: "delivered" }

fn policy_with(exact_limits: [Limit]) -> Policy {
  stages: List<Stage> = [
    Stage { name: "exact", limits: exact_limits },
    Stage { name: "town", limits: [at_once] },
  ]

  Policy(["delivered"], [], [Field { name: "address", stages, held_by: [] }])
}

test "a zero limit on its last stage removes a field from old records, in any stage" {
  var record = Record<Text> {
    id: "a",
    fields: Map.of_pairs([("address", Kept<Text> { stage: each("exact", "town"), value: "Ely" })]),
    events: [Event { name: "delivered", at: Moment.epoch() }],
  }

  _ = policy_with([]).age(edit record, Moment.epoch(), (_, _, value) => value)
  expect record.fields.is_empty()
}

test "the earlier stages have to give up their longer limits" {
  var problems = ""
  _ = policy_with([Limit { ..at_once, keep: days(30) }]) catch e { problems = "{e}" }
  expect problems
    == "address (exact) can't last as long as it says, since the later stage town ends sooner"
}

fn shop_without_names() -> Policy {
  var fields = [name(), label()]
  for edit field in fields { field.stages[0].limits.push(at_once) }
  shop(fields)
}

test "a record with no next time loses a retired field once it's run under the new policy" {
  var record = customer([("name", 0)])
  expect shop().plan_record(record, day(401)).next is none
  _ = shop_without_names().age(edit record, day(401), (_, _, value) => value)
  expect record.fields.is_empty()
}

test "a copy's date has to be corrected first, if it's later than a source that now counts" {
  policy = shop_without_names()
  var record = customer([("name", 0), ("address", 400), ("label", 400)])
  expect policy.age(edit record, day(401), (_, _, value) => value) fails InvalidRecord {
    problem: :later_than_source("label", "name"),
    ..,
  }

  record.fields["label"].date = day(0)
  _ = policy.age(edit record, day(401), (_, _, value) => value)
  expect record.fields == customer([("address", 400)]).fields
}

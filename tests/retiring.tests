// The README's way to retire a field.
import ageout { Event, Field, Kept, Limit, Policy, Record, Stage, days }

const at_once = Limit { keep: 0s, after: "delivered" }

fn policy_with(exact_limits: [Limit]) -> Policy {
  stages: List<Stage> = [
    Stage { name: "exact", limits: exact_limits },
    Stage { name: "town", limits: [at_once] },
  ]

  Policy(["delivered"], [], [Field { name: "address", stages, held_by: [] }])
}

test "a zero limit on its last stage removes a field from old records, in any stage" {
  var record = Record<Text> {
    id: "a",
    fields: Map.of_pairs([("address", Kept<Text> { stage: each("exact", "town"), value: "Ely" })]),
    events: [Event { name: "delivered", at: Moment.epoch() }],
  }

  _ = policy_with([]).age(edit record, Moment.epoch(), (_, _, value) => value)
  expect record.fields.is_empty()
}

test "the earlier stages have to give up their longer limits" {
  var problems = ""
  _ = policy_with([Limit { ..at_once, keep: days(30) }]) catch e { problems = "{e}" }
  expect problems
    == "address (exact) can't last as long as it says, since the later stage town ends sooner"
}

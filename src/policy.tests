import ./examples { address, address_with_country, limit, plain_field, policy_of, verdict }
import ./limits { Limit }

test "a sound policy keeps its fields" {
  expect policy_of([address()]).fields["address"] == address()
  expect Policy([], [], []).fields.is_empty()
}

test "fields and stages need names of their own" {
  expect verdict([address(), address()]) == "there's more than one field named address"

  var field = address()
  field.stages[1].name = "exact"
  expect verdict([field]) == "address has more than one stage named exact"

  field.stages.push(field.stages[1])
  expect verdict([field]) == "address has more than one stage named exact"
}

test "a field needs a stage, and a limit can't be negative" {
  expect verdict([Field { ..address(), stages: [] }]) == "address has no stages"

  var field = address()
  field.stages[0].limits = [each(limit(-1), Limit { keep: -1us, after: "delivered" })]
  expect verdict([field]) == "address (exact) has a negative limit"
}

test "a grace can't be negative, even for a field that no hold protects" {
  var field = Field { ..plain_field("phone", [limit(30)]), grace: each(-24h, -1us) }
  if each(false, true) { field.held_by = ["lawsuit"] }
  expect verdict([address(), field]) == "phone has a negative grace"
}

test "every misspelled name is reported, once" {
  var field = address()
  for edit stage in field.stages { stage.limits[0].after = "deliverd" }
  field.stages[1].limits[0].restarted_by = ["complant"]
  field.held_by = ["lawsiut"]
  field.paused_by.append(["audit", "lawsiut"])
  expect verdict([field]).split_text("; ").list() == [
    "address names the undeclared event deliverd",
    "address names the undeclared event complant",
    "address names the undeclared hold lawsiut",
    "address names the undeclared hold audit",
    "no field names the hold lawsuit, so it would protect nothing",
  ]
}

test "a stage can't promise more time than a later one allows" {
  var field = address()
  field.stages[0].limits = [limit(366)]
  expect verdict([field])
    == "address (exact) can't last as long as it says, since the later stage town ends sooner"

  field.stages[0].limits = [each(limit(365), limit(366, after: "complaint"))]
  expect verdict([field]) == "accepted"
}

test "a stage can be cut short by any later one, and by as little as a microsecond" {
  var field = address_with_country()
  field.stages[1].limits = []
  field.stages[2].limits[0].keep = 24h * 30 - 1us
  expect verdict([field])
    == "address (exact) can't last as long as it says, since the later stage country ends sooner"
}

test "a later stage may be shorter if it can be restarted" {
  var field = address()
  field.stages[0].limits = [limit(366)]
  field.stages[1].limits[0].restarted_by = ["complaint"]
  expect verdict([field]) == "accepted"
}

test "a limit that waits doesn't cut short one that doesn't" {
  (first_waits, last_waits) = (each(false, true), each(false, true))
  stages: List<Stage> = [
    Stage { name: "full", limits: [Limit { ..limit(30), waits: first_waits }] },
    Stage { name: "brief", limits: [Limit { ..limit(10), waits: last_waits }] },
  ]

  expect verdict([address(), Field { name: "note", stages, held_by: [] }])
    == if last_waits and not first_waits {
      "accepted"
    } else {
      "note (full) can't last as long as it says, since the later stage brief ends sooner"
    }
}

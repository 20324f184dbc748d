import ./examples { address, day, event, hold, order, order_policy, policy_of }

test "with no records, there's nothing to do or to wait for" {
  expect order_policy().plan(List<Record<Text>>(), day(0)) == Plan { reductions: [], next: none }
}

test "each field of each record has its own schedule" {
  orders = [order("a", 0), order("b", 70), order("c", 50)]
  expect order_policy().plan(orders, day(0)) == Plan { reductions: [], next: day(30) }
  expect order_policy().plan(orders, day(95)) == Plan {
    reductions: [
      Reduction { record: "a", field: "address", from: "exact", to: "town" },
      Reduction { record: "a", field: "phone", from: "full", to: none },
      Reduction { record: "c", field: "address", from: "exact", to: "town" },
    ],
    next: day(100),
  }
}

test "a late run lists the stages that it passes, unless it removes the field" {
  expect order_policy().plan_record(order("a", 0), day(400)).reductions[0]
    == Reduction { record: "a", field: "address", from: "exact", via: ["town"], to: "country" }
  expect order_policy().plan_record(order("a", 0), day(730)).reductions[0]
    == Reduction { record: "a", field: "address", from: "exact", to: none }
}

test "a hold protects only the fields that name it" {
  record = Record { ..order("a", 0), holds: [hold("lawsuit", 10)] }
  expect order_policy().plan_record(record, day(1000)) == Plan {
    reductions: [Reduction { record: "a", field: "phone", from: "full", to: none }],
    next: none,
  }
}

test "a field that's gone is never looked at again" {
  var record = order("a", 0)
  _ = record.fields.swap_remove("address")
  expect order_policy().plan_record(record, day(0)) == Plan { reductions: [], next: day(90) }
}

test "an event that's dated in the future only affects the next time" {
  expect order_policy().plan_record(order("a", 1_000_000), day(500))
    == Plan { reductions: [], next: day(1_000_030) }
}

fn refusal(record: Record<Text>) -> Text {
  _ = order_policy().plan([order("good", 0), record], day(0)) catch e { return "{e}" }
  "accepted"
}

test "a record that doesn't fit the policy is refused by name" {
  var record = order("a", 0)
  expect refusal(Record { ..record, events: [event("deliverd", 0)] })
    == "record a: the policy doesn't declare the event deliverd"
  expect refusal(Record { ..record, holds: [hold("lawsiut", 0)] })
    == "record a: the policy doesn't declare the hold lawsiut"
  expect refusal(Record { ..record, holds: [hold("lawsuit", 5, 4)] })
    == "record a: the hold lawsuit ends before it begins"
  expect refusal(Record { ..record, holds: [hold("lawsuit", 5, 5)] }) == "accepted"

  record.fields["email"] = Kept { stage: "full", value: "ann@example.com" }
  expect refusal(record) == "record a: the policy has no field email"

  record.fields["address"].stage = "street"
  expect refusal(record) == "record a: address has no stage street"
}

// Each record has only an address, and the first is under a lawsuit.
fn addresses(ids: [Text]) -> List<Record<Text>> {
  var records = ids.map(id => order(id, 0))
  for edit record in records { _ = record.fields.swap_remove("phone") }

  records[0].holds.push(hold("lawsuit", 10))
  records
}

fn verdict_on(records: [Record<Text>], today: Int) -> Text {
  _ = policy_of([address()]).plan(records, day(today)) catch e { return "{e}" }
  "accepted"
}

test "a repeated id is refused, whether or not anything is due" {
  expect verdict_on(addresses(["a", "b", "a"]), each(40, 1)) == "record a: the id is repeated"
}

test "a repeat counts against the later record, and the first with a problem is reported" {
  var records = addresses(["a", "b", "a"])
  records[1].events.push(event("deliverd", 0))
  expect verdict_on(records, 40) == "record b: the policy doesn't declare the event deliverd"

  records.swap(1, 2)
  expect verdict_on(records, 40) == "record a: the id is repeated"
}

test "ids are compared exactly" {
  other = each("A", "a ", "")
  expect policy_of([address()]).plan(addresses(["a", "b", other]), day(40)) == Plan {
    reductions: [
      Reduction { record: "b", field: "address", from: "exact", to: "town" },
      Reduction { record: other, field: "address", from: "exact", to: "town" },
    ],
    next: day(365),
  }
}

import ./examples { contents, day, event, hold, order, order_policy }

data Malformed {}

// Each stage drops the first part of the address, so it can't be skipped.
fn coarsen(_field: Str, _stage: Str, value: Text) -> Text {
  (_, rest) = value.cut(',')
  (rest else fail Malformed {}).trim()
}

test "following the next time takes a record through all its stages" {
  var record = order("a", 0)
  expect order_policy().age(edit record, day(0), coarsen).next == day(30)
  expect record == order("a", 0)
  expect order_policy().age(edit record, day(30), coarsen).next == day(90)
  expect contents(record) == ["address (town): Ely, England", "phone (full): 555 0100"]
  expect order_policy().age(edit record, day(90), coarsen).next == day(365)
  expect contents(record) == ["address (town): Ely, England"]
  expect order_policy().age(edit record, day(365), coarsen).next == day(730)
  expect contents(record) == ["address (country): England"]
  expect order_policy().age(edit record, day(730), coarsen).next is none
  expect record.fields.is_empty()
}

test "a late run coarsens one stage at a time" {
  var record = order("a", 0)
  _ = order_policy().age(edit record, day(400), coarsen)
  expect contents(record) == ["address (country): England"]
}

test "neither an earlier time nor a backdated event brings detail back" {
  var record = order("a", 0)
  _ = order_policy().age(edit record, day(100), coarsen)
  expect order_policy().age(edit record, day(1), coarsen).reductions == []

  record.holds.push(hold("dispute", 0, 99))
  expect order_policy().age(edit record, day(100), coarsen).reductions == []
  expect contents(record) == ["address (town): Ely, England"]
}

test "a late run leaves a held field alone, and catches up after the hold" {
  var punctual = Record { ..order("a", 0), holds: [hold("lawsuit", 35, 50)] }
  var late = copy punctual
  _ = order_policy().age(edit punctual, day(30), coarsen)
  expect order_policy().age(edit late, day(40), coarsen) == Plan { reductions: [], next: day(50) }
  _ = order_policy().age(edit late, day(50), coarsen)
  expect late == punctual
}

test "a value that can't be coarsened goes as far as it can, and can still be removed" {
  var record = order("a", 0)
  record.fields["address"].value = "Ely, England"
  expect order_policy().age(edit record, day(400), coarsen) fails Malformed {}
  expect contents(record) == ["address (town): England"]

  // A plan then says what's left to do, and when the field will go in any case.
  expect order_policy().plan_record(record, day(400)) == Plan {
    reductions: [Reduction { record: "a", field: "address", from: "town", to: "country" }],
    next: day(730),
  }

  record.events.push(event("erasure", 400))
  _ = order_policy().age(edit record, day(400), coarsen)
  expect record.fields.is_empty()
}

test "coarsen is given the field's name, and only for the stages that are kept" {
  var record = order("a", 0)
  _ = order_policy().age(edit record, day(400), (field, stage, value) => "{field}/{stage}({value})")
  expect contents(record)
    == ["address (country): address/country(address/town(4 Mill Lane, Ely, England))"]
}

test "coarsen is called once for each stage, and not at all for a field that's removed" {
  (today, expected) = each((29, ""), (30, "town "), (400, "town country "), (730, ""))
  var record = order("a", 0), calls = ""
  _ = order_policy().age(edit record, day(today), (_, stage, value) => {
    calls.add("{stage} ")
    value
  })

  expect calls == expected
}

test "a record that doesn't fit is refused and left alone" {
  var record = Record { ..order("a", 0), holds: [hold("lawsiut", 0)] }
  before = record
  expect order_policy().age(edit record, day(400), coarsen) fails InvalidRecord {
    record: "a",
    problem: :unknown_hold("lawsiut"),
  }

  expect record == before
}

test "a record's values can be of any type" {
  var record = Record<Int> {
    id: "a",
    fields: Map.of_pairs([("address", Kept { stage: "exact", value: 90210 })]),
    events: [event("delivered", 0)],
  }

  _ = order_policy().age(edit record, day(400), (_, _, code) => code / 10)
  expect record.fields["address"].value == 902
}

test "a value that can't be coarsened doesn't keep the other fields past their time" {
  var record = order("a", 0)
  record.fields["address"].value = "England"
  expect order_policy().age(edit record, day(100), coarsen) fails Malformed {}
  expect contents(record) == ["address (exact): England"]
}

test "a late run that fails gets as far as punctual ones did" {
  var punctual = order("a", 0)
  punctual.fields["address"].value = "Ely, England"
  var late = copy punctual
  for today in [30, 90] { _ = order_policy().age(edit punctual, day(today), coarsen) }
  expect order_policy().age(edit punctual, day(400), coarsen) fails Malformed {}
  expect order_policy().age(edit late, day(400), coarsen) fails Malformed {}
  expect late == punctual
}

test "a dated value ages from its own date, and keeps it" {
  var record = order("a", 0)
  record.fields["address"].date = day(400)
  expect order_policy().age(edit record, day(400), coarsen).next == day(430)
  expect contents(record) == ["address (exact): 4 Mill Lane, Ely, England"]
  expect order_policy().age(edit record, day(765), coarsen).next == day(1130)
  expect record.fields["address"] == Kept { stage: "country", value: "England", date: day(400) }
}

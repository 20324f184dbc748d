// The date of a copy that reveals some detail that's kept for good.
import ageout { Event, InvalidRecord, Plan, Policy, Record, Reduction, Source }
import /src/examples { day, waiting_limit }
import ./shop { address, customer, label, name, shop, try_store }

// A customer who gave a new address on day 400, and had a delivery there on day 402.
fn moved(name_dated: Int? = 0) -> Record<Text> {
  var record = customer([("name", name_dated), ("address", 400)])
  record.events.push(Event { name: "delivered", at: day(402) })
  record
}

fn run(edit record: Record<Text>, today: Int, policy: Policy = shop()) -> Plan {
  policy.age(edit record, day(today), (_, stage, _) => "{stage}")
}

test "a name that's kept for good doesn't make a new label old" {
  var record = moved(each(some(0), none))
  shop().store(edit record, "label", "new", day(401))
  expect record.fields["label"].date == day(400)

  before = record
  expect run(edit record, 401) == Plan { reductions: [], next: day(432) }
  expect record == before
  expect run(edit record, 432) == Plan {
    reductions: [
      Reduction { record: "a", field: "address", from: "exact", to: "town" },
      Reduction { record: "a", field: "label", from: "printed", to: none },
    ],
    next: day(492),
  }

  expect record.fields.keys() == ["name", "address"] and record.fields["address"].stage == "town"
}

test "a source that doesn't count still has to be there" {
  expect try_store(customer([("address", 400)]), "label", 401)
    == "record a: can't store label, since the record doesn't have its source name"
}

test "a copy is dated at the moment of storing if no source counts" {
  var name_tag = label()
  name_tag.stages[0].reveals.retain(source => source.field == "name")
  expect try_store(moved(each(0, 500)), "label", 401, shop([name_tag])) == "dated day 401"
}

fn shop_with_limit_on_name() -> Policy {
  var limited = name()
  limited.stages[0].limits = [waiting_limit(800)]
  shop([limited])
}

test "an old source with any limit counts, and can make a new copy due at once" {
  policy = shop_with_limit_on_name()
  var record = moved()
  policy.store(edit record, "label", "new", day(401))
  expect record.fields["label"].date == day(0)
  _ = run(edit record, 401, policy)
  expect record.fields.keys() == ["name", "address"]
}

test "a source counts if any stage that the copy reveals has a limit, or a later one does" {
  var source = address(), derived = label()
  source.stages[1].limits = []
  derived.stages[0].reveals = [Source { field: "address", stage: "town" }]
  expect try_store(moved(), "label", 401, shop([source, derived])) == "dated day 400"

  source.stages[2].limits = []
  expect try_store(moved(), "label", 401, shop([source, derived])) == "dated day 401"

  derived.stages[0].reveals.insert(each(0, 1), Source { field: "address", stage: "exact" })
  expect try_store(moved(), "label", 401, shop([source, derived])) == "dated day 400"
}

test "a copy may be dated later only than a source that doesn't count" {
  var record = customer([("name", 0), ("address", 400), ("label", 400)])
  expect shop().plan_record(record, day(401)).reductions == []
  expect shop_with_limit_on_name().plan_record(record, day(401)) fails InvalidRecord {
    problem: :later_than_source("label", "name"),
    ..,
  }

  record.fields["address"].date = day(399)
  expect shop().plan_record(record, day(401)) fails InvalidRecord {
    problem: :later_than_source("label", "address"),
    ..,
  }
}

test "a source that doesn't count can't be past what the copy reveals" {
  var source = address(), derived = label(), record = moved()
  for edit stage in source.stages[1..] { stage.limits = [] }
  derived.stages[0].reveals = [Source { field: "address", stage: "town" }]
  record.fields["address"].stage = "county"
  expect try_store(record, "label", 401, shop([source, derived]))
    == "record a: can't store label, since its source address is past the stage town"
}

test "a source that doesn't count may be given a date before its copy's" {
  expect try_store(customer([("address", 400), ("label", 400)]), "name", 5) == "dated day 5"
}

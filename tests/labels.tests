// The date of a copy that reveals some detail that's kept for good.
import ageout { InvalidRecord, Plan, Policy, Record, Reduction }
import /src/examples { day, event, exact, town, waiting_limit }
import ./shop { customer, label, name, removal, run, shop, try_store, waiting_address }

// A customer who gave a new address on day 400, and had a delivery there on day 402.
fn moved(name_dated: Int? = 0) -> Record<Text> {
  var record = customer([("name", name_dated), ("address", 400)])
  record.events.push(event("delivered", 402))
  record
}

test "a name that's kept for good doesn't make a new label old" {
  var record = moved(each(some(0), none))
  shop().store(edit record, "label", "new", day(401))
  expect record.fields["label"].date == day(400)

  before = record
  expect run(shop(), edit record, day(401)) == Plan { reductions: [], next: day(432) }
  expect record == before
  expect run(shop(), edit record, day(432)) == Plan {
    reductions: [
      Reduction { record: "a", field: "address", from: "exact", to: "town" },
      removal("label", "full"),
    ],
    next: day(492),
  }

  expect record.fields.keys() == ["name", "address"] and record.fields["address"].stage == "town"
}

test "a source that doesn't count still has to be there" {
  expect try_store(shop(), customer([("address", 400)]), "label", 401)
    == "record a: can't store label, since the record doesn't have its source name"
}

test "a copy is dated at the moment of storing if no source counts" {
  var name_tag = label()
  name_tag.stages[0].reveals.retain(source => source.field == "name")
  expect try_store(shop([name_tag]), moved(each(0, 500)), "label", 401) == "dated day 401"
}

fn shop_with_limit_on_name() -> Policy {
  var limited = name()
  limited.stages[0].limits = [waiting_limit(800)]
  shop([limited])
}

test "an old source with any limit counts, and can make a new copy due at once" {
  policy = shop_with_limit_on_name()
  var record = moved()
  policy.store(edit record, "label", "new", day(401))
  expect record.fields["label"].date == day(0)
  _ = run(policy, edit record, day(401))
  expect record.fields.keys() == ["name", "address"]
}

test "a source counts if any stage that the copy reveals has a limit, or a later one does" {
  var source = waiting_address(), derived = label()
  source.stages[1].limits = []
  derived.stages[0].reveals = [town]
  expect try_store(shop([source, derived]), moved(), "label", 401) == "dated day 400"

  source.stages[2].limits = []
  expect try_store(shop([source, derived]), moved(), "label", 401) == "dated day 401"

  derived.stages[0].reveals.insert(each(0, 1), exact)
  expect try_store(shop([source, derived]), moved(), "label", 401) == "dated day 400"
}

test "a copy may be dated later only than a source that doesn't count" {
  var record = customer([("name", 0), ("address", 400), ("label", 400)])
  expect shop().plan_record(record, day(401)).reductions == []
  expect shop_with_limit_on_name().plan_record(record, day(401)) fails InvalidRecord {
    problem: :later_than_source("label", "name"),
    ..,
  }

  record.fields["address"].date = day(399)
  expect shop().plan_record(record, day(401)) fails InvalidRecord {
    problem: :later_than_source("label", "address"),
    ..,
  }
}

test "a source that doesn't count can't be past what the copy reveals" {
  var source = waiting_address(), derived = label(), record = moved()
  for edit stage in source.stages[1..] { stage.limits = [] }
  derived.stages[0].reveals = [town]
  record.fields["address"].stage = "county"
  expect try_store(shop([source, derived]), record, "label", 401)
    == "record a: can't store label, since its source address is past the stage town"
}

test "a source that doesn't count may be given a date before its copy's" {
  expect try_store(shop(), customer([("address", 400), ("label", 400)]), "name", 5) == "dated day 5"
}

// What becomes of a copy that can't be coarsened.
import ageout { Field, Kept, Policy, Record, Reduction, Source, Stage, days }
import /src/examples { contents, day, event, exact, hold, limit, policy_of }
import ./shop {
  CannotMake, address_with_grace, address_with_limits, customer, kept, location, new_customer,
  nothing_until, run, shop_with_backstops, shop_with_erasures, store, twin_of,
}

// A lawsuit keeps only the address, and an audit keeps the location too.
fn audited_address() -> Field {
  Field {
    ..address_with_limits([limit(30)], [limit(365)]),
    held_by: ["lawsuit", "audit"],
    paused_by: [],
  }
}

fn audited_location() -> Field { Field { ..location([limit(20)]), held_by: ["audit"] } }

fn audited_shop() -> Policy { policy_of([audited_address(), audited_location()]) }

// Every field is in its first stage, and undated.
fn fresh(policy: Policy) -> Record<Text> {
  var record = customer([])
  for name, field in policy.fields { record.fields[name] = kept(field.stages[0].name, none) }

  record
}

test "a stuck copy stays until its source's time is up, and then goes" {
  var record = fresh(audited_shop())
  for now in [day(20), day(29), day(30) - 1us] {
    expect run(audited_shop(), edit record, now, ["region"]) fails CannotMake { stage: "region" }
    expect record == fresh(audited_shop())
  }

  expect audited_shop().plan([record], day(30)).reductions == [
    Reduction { record: "a", field: "address", from: "exact", to: "town" },
    Reduction { record: "a", field: "location", from: "point", to: "region" },
  ]

  expect run(audited_shop(), edit record, day(30), ["region"]) fails CannotMake { stage: "region" }
  expect contents(record) == ["address (town): town"]
  expect run(audited_shop(), edit record, day(31), ["region"]) == nothing_until(365)

  // A late run leaves the same record, though it fails where that last one succeeded.
  var late = fresh(audited_shop())
  expect run(audited_shop(), edit late, day(31), ["region"]) fails CannotMake { stage: "region" }
  expect late == record
}

test "a stuck copy goes even if its source has been removed" {
  var record = fresh(audited_shop())
  expect run(audited_shop(), edit record, day(4000), ["region"]) fails CannotMake {
    stage: "region",
  }

  expect record.fields.is_empty()
}

test "a hold that keeps only the source doesn't keep a stuck copy" {
  var record = Record { ..fresh(audited_shop()), holds: [hold("lawsuit", 10)] }
  expect run(audited_shop(), edit record, day(30), ["region"]) fails CannotMake { stage: "region" }
  expect contents(record) == ["address (exact): exact"]
}

test "a held copy stays until its release" {
  start = Record { ..fresh(audited_shop()), holds: [hold("audit", 25, 50)] }
  var record = copy start
  expect run(audited_shop(), edit record, day(30), ["region"]) == nothing_until(50)
  expect record == start
  expect run(audited_shop(), edit record, day(50), ["region"]) fails CannotMake { stage: "region" }
  expect contents(record) == ["address (town): town"]
}

test "a stuck copy goes on time in a record that doesn't have its source" {
  var record = fresh(audited_shop())
  _ = record.fields.swap_remove("address")
  expect run(audited_shop(), edit record, day(29), ["region"]) fails CannotMake { stage: "region" }
  expect contents(record) == ["location (point): point"]
  expect run(audited_shop(), edit record, day(30), ["region"]) fails CannotMake { stage: "region" }
  expect record.fields.is_empty()
}

test "a stuck field that reveals nothing stays, and its copy doesn't wait" {
  var record = fresh(audited_shop())
  expect run(audited_shop(), edit record, day(30), ["town"]) fails CannotMake { stage: "town" }
  expect contents(record) == ["address (exact): exact", "location (region): region"]
  _ = run(audited_shop(), edit record, day(365), ["town"])
  expect contents(record) == ["location (region): region"]
}

test "a copy that's stuck before the stage that reveals its source goes too" {
  stages: List<Stage> = [
    Stage { name: "point", limits: [limit(10)] },
    Stage { name: "street", limits: [limit(20)], reveals: [exact] },
    Stage { name: "region", limits: [] },
  ]

  policy = policy_of([audited_address(), Field { ..audited_location(), stages }])
  var record = fresh(policy)
  expect run(policy, edit record, day(29), ["street"]) fails CannotMake { stage: "street" }
  expect record == fresh(policy)
  expect run(policy, edit record, day(30), ["street"]) fails CannotMake { stage: "street" }
  expect contents(record) == ["address (town): town"]
}

test "it's the source's clock that counts, with restarts and pauses that the copy doesn't heed" {
  var source = Field { ..audited_address(), paused_by: ["lawsuit"] }
  source.stages[0].limits[0].restarted_by = ["delivered"]
  policy = policy_of([source, audited_location()])
  var record = fresh(policy)
  record.events.push(event("delivered", 5))
  record.holds.push(hold("lawsuit", 10, 17))
  expect run(policy, edit record, day(42) - 1us, ["region"]) fails CannotMake { stage: "region" }
  expect record.fields.has("location")
  expect run(policy, edit record, day(42), ["region"]) fails CannotMake { stage: "region" }
  expect contents(record) == ["address (town): town"]
}

test "a copy of a removed copy keeps to its own schedule" {
  region = Source { field: "location", stage: "region" }
  zone = Stage { name: "zone", limits: [limit(100)], reveals: [region] }
  policy = policy_of([
    audited_address(),
    audited_location(),
    Field { name: "tax", stages: [zone], held_by: [] },
  ])
  var record = fresh(policy)
  expect run(policy, edit record, day(30), ["region"]) fails CannotMake { stage: "region" }
  expect contents(record) == ["address (town): town", "tax (zone): zone"]
  expect run(policy, edit record, day(31), ["region"]) == nothing_until(100)
}

test "a copy that gets past the stage that reveals its source may be stuck later, and stay" {
  var derived = audited_location()
  derived.stages.insert(1, Stage { name: "district", limits: [limit(25)] })
  policy = policy_of([audited_address(), derived])
  var record = fresh(policy)
  expect run(policy, edit record, day(4000), ["region"]) fails CannotMake { stage: "region" }
  expect contents(record) == ["location (district): district"]
}

test "a copy is removed even if the failure that's passed on is another field's" {
  var record = fresh(audited_shop())
  expect run(audited_shop(), edit record, day(30), ["town", "region"]) fails CannotMake {
    stage: "town",
  }

  expect contents(record) == ["address (exact): exact"]
}

test "a caller who makes a plan's reductions can have age remove the stuck copies" {
  var record = fresh(audited_shop())
  record.fields["address"] = Kept { stage: "town", value: "town" }
  expect audited_shop()
    .age(edit record, day(30), (_, stage, _) => fail CannotMake { stage }) fails CannotMake { .. }
  expect contents(record) == ["address (town): town"]
}

test "a source's time is judged from the stuck copy's date" {
  var record = fresh(audited_shop())
  record.fields["location"].date = day(5)
  record.fields["address"].date = day(25)
  expect run(audited_shop(), edit record, day(35) - 1us, ["region"]) fails CannotMake {
    stage: "region",
  }

  expect record.fields.has("location")
  expect run(audited_shop(), edit record, day(35), ["region"]) fails CannotMake { stage: "region" }
  expect contents(record) == ["address (exact): exact"]
}

test "a stuck copy goes with the value that it was made from, though that has been replaced" {
  policy = shop_with_backstops()
  var record = new_customer([("delivered", 0)])
  record.fields["address"] = kept("exact", 0)
  record.fields["location"] = kept("point", 0)
  store(policy, edit record, "address", 25)
  expect run(policy, edit record, day(29), ["town", "region"]) fails CannotMake { .. }
  expect record.fields.values() == [kept("exact", 25), kept("point", 0)]
  expect run(policy, edit record, day(30), ["town", "region"]) fails CannotMake { .. }
  expect record.fields.values() == [kept("exact", 25)]
  expect run(policy, edit record, day(31), ["town", "region"]) == nothing_until(115)
}

test "a stuck copy is kept for its own grace, and not for its source's" {
  policy =
    policy_of([address_with_grace(), Field { ..twin_of(address_with_grace()), grace: days(7) }])
  var record = customer([("address", 0)], [hold("lawsuit", 10, 50)])
  record.fields["twin"] = kept("exact", 0)
  expect run(policy, edit record, day(56), ["town"]).next == day(57)
  expect record.fields.keys() == ["address", "twin"]
  expect run(policy, edit record, day(57), ["town"]) fails CannotMake { .. }
  expect record.fields.keys() == ["address"]
}

test "a passing fault can remove a copy that a late run would have kept" {
  var record = customer([("address", 0), ("location", 0)])
  var late = copy record
  expect run(shop_with_erasures(), edit record, day(30), ["region"]) fails CannotMake { .. }
  expect contents(record) == ["address (town): town"]
  expect run(shop_with_erasures(), edit record, day(31)) == nothing_until(365)

  expect run(shop_with_erasures(), edit late, day(31)).next == day(365)
  expect contents(late) == ["address (town): town", "location (region): region"]
}

// Values with dates, in a shop whose customers move.
import ageout { Field, InvalidRecord, Limit, Record, Source, Stage }
import /src/examples { day, event, hold, plain_field, policy_of, verdict, waiting_limit }
import ./shop {
  CannotMake, address_with_backstop, backstop, kept, location_with_backstop, new_customer,
  nothing_until, run, shop_with_backstops, store, try_store, twin_of,
}

test "a copy that's dated later than its source makes a record invalid, in whatever stage" {
  var record = new_customer()
  record.fields["address"] = kept(each("exact", "town"), each(some(0), some(4), none))
  record.fields["location"] = kept(each("point", "region"), 5)
  before = record
  expect try_store(shop_with_backstops(), record, each("address", "location"), 10)
    == "record a: location is dated later than its source address"
  expect shop_with_backstops().plan([record], day(10)) fails InvalidRecord {
    problem: :later_than_source("location", "address"),
    ..,
  }

  expect run(shop_with_backstops(), edit record, day(1000)) fails InvalidRecord {
    problem: :later_than_source("location", "address"),
    ..,
  }

  expect record == before
}

test "a copy is valid alone, or beside a source that's no older" {
  var record = new_customer()
  record.fields["location"] = kept("point", each(some(5), some(0), none))
  if each(false, true) { record.fields["address"] = kept("exact", 5) }
  expect run(shop_with_backstops(), edit record, day(10)).reductions == []
}

test "a limit that waits can't match a source's limit that doesn't" {
  var source = address_with_backstop(), derived = location_with_backstop()
  source.stages[0].limits[0].waits = false
  expect verdict([source, location_with_backstop()])
    == "location (point) can outlive address (exact), "
      + "which ends 30 days after delivered, restarted by complaint"

  derived.stages[0].limits[0].waits = false
  expect verdict([address_with_backstop(), derived]) == "accepted"
}

test "a limit that waits doesn't cut short one that doesn't" {
  (first_waits, last_waits) = (each(false, true), each(false, true))
  stages: List<Stage> = [
    Stage { name: "full", limits: [Limit { ..waiting_limit(30), waits: first_waits }] },
    Stage { name: "brief", limits: [Limit { ..waiting_limit(10), waits: last_waits }] },
  ]

  expect verdict([
    address_with_backstop(),
    location_with_backstop(),
    Field { name: "note", stages, held_by: [] },
  ])
    == if last_waits and not first_waits {
      "accepted"
    } else {
      "note (full) can't last as long as it says, since the later stage brief ends sooner"
    }
}

test "a new address waits for its own delivery" {
  var record = new_customer([("delivered", 0), ("delivered", 402)])
  store(shop_with_backstops(), edit record, "address", 400)
  expect run(shop_with_backstops(), edit record, day(400)) == nothing_until(432)
  expect record.fields["address"] == kept("exact", 400)
  expect run(shop_with_backstops(), edit record, day(432)).next == day(767)
  expect record.fields["address"] == kept("town", 400)

  record.fields["address"] = kept("exact", none)
  _ = run(shop_with_backstops(), edit record, day(400))
  expect record.fields.is_empty()
}

test "without a new delivery, only the backstop ends a stage" {
  var record = new_customer([("delivered", 0)])
  store(shop_with_backstops(), edit record, "address", 400)
  expect run(shop_with_backstops(), edit record, day(400)) == nothing_until(490)
  expect run(shop_with_backstops(), edit record, day(490)).next is none
  expect record.fields["address"] == kept("town", 400)
}

test "a customer can come back after an erasure, and be erased again at that very moment" {
  var record = new_customer([("erasure", 100)])
  store(shop_with_backstops(), edit record, "address", 200)
  expect run(shop_with_backstops(), edit record, day(200)) == nothing_until(290)

  record.events.push(event("erasure", 200))
  _ = run(shop_with_backstops(), edit record, day(200))
  expect record.fields.is_empty()
}

test "an erasure that doesn't wait lets a new value be stored, and removes it at the next run" {
  var fields = [address_with_backstop(), location_with_backstop()]
  var record = new_customer([("erasure", 100)])
  for edit field in fields {
    for edit limit in field.stages[1].limits {
      if limit.after == "erasure" { limit.waits = false }
    }
  }

  store(policy_of(fields), edit record, "address", 200)
  expect record.fields["address"] == kept("exact", 200)
  _ = run(policy_of(fields), edit record, day(200))
  expect record.fields.is_empty()
}

test "an empty field can be filled under a hold, and its clocks are paused and restarted" {
  var record = new_customer([("delivered", 0), ("delivered", 402), ("complaint", 401)])
  record.holds.push(hold("dispute", 390, 410))
  store(shop_with_backstops(), edit record, "address", 400)
  expect run(shop_with_backstops(), edit record, day(400)) == nothing_until(440)

  record.events.push(event("complaint", 420))
  expect run(shop_with_backstops(), edit record, day(400)) == nothing_until(450)
}

test "a held value can't be replaced until its release" {
  var record = new_customer([("delivered", 0)])
  record.fields["address"] = kept("exact", 0)
  record.holds.push(hold(each("lawsuit", "dispute"), 10, 50))
  expect try_store(shop_with_backstops(), record, "address", each(9, 10, 49))
    == "record a: can't store address, since "
      + "its present value is held then or later, by a hold or a grace"

  store(shop_with_backstops(), edit record, "address", 50)
  expect run(shop_with_backstops(), edit record, day(50)) == nothing_until(140)
  expect record.fields["address"] == kept("exact", 50)
}

// The address is dated day 0, and the delivery is on day 2.
fn delivered_to() -> Record<Text> {
  var record = new_customer([("delivered", 2)])
  record.fields["address"] = kept("exact", 0)
  record
}

test "a copy takes its source's date, however late it's stored" {
  (stored, coarsened) = each((15, 22), (31, 31))
  var record = delivered_to()
  store(shop_with_backstops(), edit record, "location", stored)
  expect record.fields["location"] == kept("point", 0)
  expect run(shop_with_backstops(), edit record, day(21)) == nothing_until(22)
  _ = run(shop_with_backstops(), edit record, day(coarsened))
  expect record.fields["location"] == kept("region", 0)
}

test "a copy of an undated value is undated" {
  var record = delivered_to()
  record.fields["address"].date = none
  store(shop_with_backstops(), edit record, "location", 15)
  expect record.fields["location"] == kept("point", none)
}

test "a copy can't be made once its source's time is up, even if a hold keeps the source" {
  var record = delivered_to()
  if each(false, true) { record.holds.push(hold("lawsuit", 10)) }
  expect try_store(shop_with_backstops(), record, "location", 32)
    == "record a: can't store location, since the time is up for its source address (exact)"
}

test "a copy can't be made of detail that the record doesn't have" {
  var record = new_customer([("delivered", 2)])
  expect try_store(shop_with_backstops(), record, "location", 15)
    == "record a: can't store location, since the record doesn't have its source address"

  record.fields["address"] = kept("town", 0)
  expect try_store(shop_with_backstops(), record, "location", 15)
    == "record a: can't store location, since its source address is past the stage exact"
}

test "a stuck copy goes with the value that it was made from, though that has been replaced" {
  var record = new_customer([("delivered", 0)])
  record.fields["address"] = kept("exact", 0)
  record.fields["location"] = kept("point", 0)
  store(shop_with_backstops(), edit record, "address", 25)
  expect run(shop_with_backstops(), edit record, day(29), ["town", "region"]) fails CannotMake {
    ..,
  }

  expect record.fields.values() == [kept("exact", 25), kept("point", 0)]
  expect run(shop_with_backstops(), edit record, day(30), ["town", "region"]) fails CannotMake {
    ..,
  }

  expect record.fields.values() == [kept("exact", 25)]
  expect run(shop_with_backstops(), edit record, day(31), ["town", "region"]) == nothing_until(115)
}

test "a source can't be given a date before its copy's" {
  var record = new_customer()
  record.fields["location"] = kept("point", 5)
  if each(false, true) { record.fields["address"] = kept("exact", 5) }
  expect try_store(shop_with_backstops(), record, "address", 3)
    == "record a: can't store address, since its copy location would be dated later"
  expect try_store(shop_with_backstops(), record, "address", 5) == "dated day 5"
}

test "a field has to be in the policy" {
  expect try_store(shop_with_backstops(), new_customer(), "email", 0)
    == "record a: can't store email, since the policy has no such field"
}

test "a copy of several sources takes the earliest date" {
  phone = plain_field("phone", [backstop()])
  var derived = location_with_backstop(), record = new_customer()
  derived.stages[0].reveals.insert(each(0, 1), Source { field: "phone", stage: "full" })
  record.fields["address"] = kept("exact", 5)
  record.fields["phone"] = kept("full", 3)
  store(policy_of([address_with_backstop(), derived, phone]), edit record, "location", 10)
  expect record.fields["location"] == kept("point", 3)
}

test "fields that reveal each other, or themselves, are set by hand" {
  var source = address_with_backstop(), record = new_customer()
  twin = twin_of(source)
  revealed = each("twin", "address")
  source.stages[0].reveals = [Source { field: revealed, stage: "exact" }]
  policy = policy_of([source, twin])
  expect try_store(policy, record, "address", 5)
    == "record a: can't store address, since the record doesn't have its source {revealed}"
  expect try_store(policy, record, "twin", 5)
    == "record a: can't store twin, since the record doesn't have its source address"

  for name in ["address", "twin"] { record.fields[name] = kept("exact", 5) }
  store(policy, edit record, "address", 10)
  expect record.fields["address"] == kept("exact", 5)
  expect run(policy, edit record, day(10)) == nothing_until(95)
}

test "they can be stored if only the one that's made from the other says what it reveals" {
  policy = policy_of([address_with_backstop(), twin_of(address_with_backstop())])
  var record = new_customer()
  for name in ["address", "twin"] { store(policy, edit record, name, 5) }
  expect record.fields.values() == [kept("exact", 5), kept("exact", 5)]
}

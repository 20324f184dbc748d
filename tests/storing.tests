// Storing a new value: how it ages, what it may replace, and how a copy is dated or refused.
import ageout { CannotStore, Field, Plan, Record, Reduction, Source }
import /src/examples { day, event, exact, hold, plain_field, policy_of, town }
import ./shop {
  address_with_backstop, address_with_grace, backstop, customer, expect_no_change, kept, label,
  location_with_backstop, new_customer, nothing_until, removal, run, shop, shop_with_backstops,
  shop_with_erasures, shop_with_grace, shop_with_limit_on_name, store, try_store, twin_of,
  waiting_address,
}

const held = "record a: can't store address, since its present value is held then or later, by a hold or a grace"
const newer = "record a: can't store address, since its present value has a later date"

// An address and a phone from day 0, and a hold that begins on day 10.
fn held_until(until: Int?, kind: Str = "lawsuit") -> Record<Text> {
  customer([("address", 0), ("phone", 0)], [hold(kind, 10, until)])
}

// The address is dated day 0, and the delivery is on day 2.
fn delivered_to() -> Record<Text> {
  var record = new_customer([("delivered", 2)])
  record.fields["address"] = kept("exact", 0)
  record
}

// A customer who gave a new address on day 400, and had a delivery there on day 402.
fn moved(name_dated: Int? = 0) -> Record<Text> {
  var record = customer([("name", name_dated), ("address", 400)])
  record.events.push(event("delivered", 402))
  record
}

test "a field has to be in the policy" {
  expect try_store(shop_with_backstops(), new_customer(), "email", 0)
    == "record a: can't store email, since the policy has no such field"
}

// How a new value ages.

test "a new address waits for its own delivery" {
  var record = new_customer([("delivered", 0), ("delivered", 402)])
  store(shop_with_backstops(), edit record, "address", 400)
  expect run(shop_with_backstops(), edit record, day(400)) == nothing_until(432)
  expect record.fields["address"] == kept("exact", 400)
  expect run(shop_with_backstops(), edit record, day(432)).next == day(767)
  expect record.fields["address"] == kept("town", 400)

  record.fields["address"] = kept("exact", none)
  _ = run(shop_with_backstops(), edit record, day(400))
  expect record.fields.is_empty()
}

test "without a new delivery, only the backstop ends a stage" {
  var record = new_customer([("delivered", 0)])
  store(shop_with_backstops(), edit record, "address", 400)
  expect run(shop_with_backstops(), edit record, day(400)) == nothing_until(490)
  expect run(shop_with_backstops(), edit record, day(490)).next is none
  expect record.fields["address"] == kept("town", 400)
}

test "a customer can come back after an erasure, and be erased again at that very moment" {
  var record = new_customer([("erasure", 100)])
  store(shop_with_backstops(), edit record, "address", 200)
  expect run(shop_with_backstops(), edit record, day(200)) == nothing_until(290)

  record.events.push(event("erasure", 200))
  _ = run(shop_with_backstops(), edit record, day(200))
  expect record.fields.is_empty()
}

test "storing the same value again gives it a fresh clock, and undoes an erasure that waits" {
  var record = customer([("address", 0)])
  record.events.push(event("erasure", 5))
  var stored_again = copy record
  _ = run(shop_with_erasures(), edit record, day(6))
  expect record.fields.is_empty()

  store(shop_with_erasures(), edit stored_again, "address", 6)
  expect_no_change(shop_with_erasures(), stored_again, 6, next: 36)
}

test "an erasure that doesn't wait lets a new value be stored, and removes it at the next run" {
  var fields = [address_with_backstop(), location_with_backstop()]
  var record = new_customer([("erasure", 100)])
  for edit field in fields {
    for edit limit in field.stages[1].limits {
      if limit.after == "erasure" { limit.waits = false }
    }
  }

  store(policy_of(fields), edit record, "address", 200)
  expect record.fields["address"] == kept("exact", 200)
  _ = run(policy_of(fields), edit record, day(200))
  expect record.fields.is_empty()
}

// Storing under a hold or a grace.

test "a held value can't be replaced until its release" {
  var record = new_customer([("delivered", 0)])
  record.fields["address"] = kept("exact", 0)
  record.holds.push(hold(each("lawsuit", "dispute"), 10, 50))
  expect try_store(shop_with_backstops(), record, "address", each(9, 10, 49)) == held

  store(shop_with_backstops(), edit record, "address", 50)
  expect run(shop_with_backstops(), edit record, day(50)) == nothing_until(140)
  expect record.fields["address"] == kept("exact", 50)
}

test "a hold keeps a value from being replaced, even at a moment before it began" {
  expect try_store(shop(), held_until(none, each("lawsuit", "dispute")), "address", each(9, 12))
    == held
}

test "a value can't be replaced until its grace ends" {
  var record = customer([("address", 0)], [hold("lawsuit", 10, 50)])
  before = record
  expect shop_with_grace()
    .store(edit record, "address", "new", day(each(50, 63))) fails CannotStore {
      problem: :held,
      ..,
    }

  expect record == before
  shop_with_grace().store(edit record, "address", "exact", day(64))
  expect record.fields.values() == [kept("exact", 64)]
}

test "a value can be replaced once the last grace has ended, and at no moment before" {
  expect try_store(shop(), held_until(20), "address", each(9, 33)) == held
  expect try_store(shop(), held_until(20), "address", 34) == "dated day 34"
}

test "a later hold of no length protects a value only by its grace" {
  expect try_store(shop(), held_until(10), "address", 9) == held

  no_grace = shop([Field { ..waiting_address(), grace: 0s }])
  expect try_store(no_grace, held_until(10), "address", 9) == "dated day 9"
}

test "a later hold doesn't keep a field empty, or protect one that doesn't name it" {
  var record = held_until(none, each("lawsuit", "dispute"))
  expect try_store(shop(), record, "phone", 9) == "dated day 9"

  record.fields.clear()
  expect try_store(shop(), record, "address", 9) == "dated day 9"
}

test "an empty field can be filled under a hold, and its clocks are paused and restarted" {
  var record = new_customer([("delivered", 0), ("delivered", 402), ("complaint", 401)])
  record.holds.push(hold("dispute", 390, 410))
  store(shop_with_backstops(), edit record, "address", 400)
  expect run(shop_with_backstops(), edit record, day(400)) == nothing_until(440)

  record.events.push(event("complaint", 420))
  expect run(shop_with_backstops(), edit record, day(400)) == nothing_until(450)
}

test "an empty field may be filled, and the new value has the rest of the grace" {
  var record = customer([("address", 0)], [hold("lawsuit", 10, 50)])
  record.fields.clear()
  shop_with_grace().store(edit record, "address", "exact", day(55))
  expect record.fields.values() == [kept("exact", 55)]

  record.events.push(event("erasure", 56))
  expect_no_change(shop_with_grace(), record, 56, next: 64)
  _ = run(shop_with_grace(), edit record, day(64))
  expect record.fields.is_empty()
}

// Replacing a newer value.

test "a value can't be replaced by an older one, though it can by one of the same date" {
  record = customer([("address", 12)])
  expect try_store(shop(), record, "address", 9) == newer
  expect try_store(shop(), record, "address", 12) == "dated day 12"
  expect try_store(shop(), record, "address", 13) == "dated day 13"
}

test "an undated value is older than any other" {
  expect try_store(shop(), customer([("address", none)]), "address", 9) == "dated day 9"
}

test "any other reason comes before that of a newer value" {
  expect try_store(shop(), held_until(none), "address", -1) == held
  expect try_store(shop(), customer([("address", 5), ("location", 5)]), "address", 3)
    == "record a: can't store address, since its copy location would be dated later"
  expect try_store(shop(), customer([("location", 5)]), "location", 3)
    == "record a: can't store location, since the record doesn't have its source address"
}

test "a copy is compared by the date that it would get, and not by the moment of storing" {
  expect try_store(shop(), customer([("address", 5), ("location", 5)]), "location", 3)
    == "dated day 5"
}

test "a mistaken future date blocks new values and every limit, until it's corrected by hand" {
  var record = customer([("address", 36_500)])
  expect try_store(shop(), record, "address", 400) == newer
  expect shop().plan_record(record, day(400)).reductions == []

  record.fields["address"].date = day(0)
  expect try_store(shop(), record, "address", 400) == "dated day 400"
  expect shop().plan_record(record, day(400)).reductions.size == 1
}

// A copy's date.

test "a copy takes its source's date, however late it's stored" {
  (stored, coarsened) = each((15, 22), (31, 31))
  var record = delivered_to()
  store(shop_with_backstops(), edit record, "location", stored)
  expect record.fields["location"] == kept("point", 0)
  expect run(shop_with_backstops(), edit record, day(21)) == nothing_until(22)
  _ = run(shop_with_backstops(), edit record, day(coarsened))
  expect record.fields["location"] == kept("region", 0)
}

test "a copy of an undated value is undated" {
  var record = delivered_to()
  record.fields["address"].date = none
  store(shop_with_backstops(), edit record, "location", 15)
  expect record.fields["location"] == kept("point", none)
}

test "a copy of several sources takes the earliest date" {
  phone = plain_field("phone", [backstop()])
  var derived = location_with_backstop(), record = new_customer()
  derived.stages[0].reveals.insert(each(0, 1), Source { field: "phone", stage: "full" })
  record.fields["address"] = kept("exact", 5)
  record.fields["phone"] = kept("full", 3)
  store(policy_of([address_with_backstop(), derived, phone]), edit record, "location", 10)
  expect record.fields["location"] == kept("point", 3)
}

test "a name that's kept for good doesn't make a new label old" {
  var record = moved(each(some(0), none))
  shop().store(edit record, "label", "new", day(401))
  expect record.fields["label"].date == day(400)

  before = record
  expect run(shop(), edit record, day(401)) == Plan { reductions: [], next: day(432) }
  expect record == before
  expect run(shop(), edit record, day(432)) == Plan {
    reductions: [
      Reduction { record: "a", field: "address", from: "exact", to: "town" },
      removal("label", "full"),
    ],
    next: day(492),
  }

  expect record.fields.keys() == ["name", "address"] and record.fields["address"].stage == "town"
}

test "a copy is dated at the moment of storing if no source counts" {
  var name_tag = label()
  name_tag.stages[0].reveals.retain(source => source.field == "name")
  expect try_store(shop([name_tag]), moved(each(0, 500)), "label", 401) == "dated day 401"
}

test "an old source with any limit counts, and can make a new copy due at once" {
  policy = shop_with_limit_on_name()
  var record = moved()
  policy.store(edit record, "label", "new", day(401))
  expect record.fields["label"].date == day(0)
  _ = run(policy, edit record, day(401))
  expect record.fields.keys() == ["name", "address"]
}

test "a source counts if any stage that the copy reveals has a limit, or a later one does" {
  var source = waiting_address(), derived = label()
  source.stages[1].limits = []
  derived.stages[0].reveals = [town]
  expect try_store(shop([source, derived]), moved(), "label", 401) == "dated day 400"

  source.stages[2].limits = []
  expect try_store(shop([source, derived]), moved(), "label", 401) == "dated day 401"

  derived.stages[0].reveals.insert(each(0, 1), exact)
  expect try_store(shop([source, derived]), moved(), "label", 401) == "dated day 400"
}

test "a source can't be given a date before its copy's" {
  var record = new_customer()
  record.fields["location"] = kept("point", 5)
  if each(false, true) { record.fields["address"] = kept("exact", 5) }
  expect try_store(shop_with_backstops(), record, "address", 3)
    == "record a: can't store address, since its copy location would be dated later"
  expect try_store(shop_with_backstops(), record, "address", 5) == "dated day 5"
}

test "a source that doesn't count may be given a date before its copy's" {
  expect try_store(shop(), customer([("address", 400), ("label", 400)]), "name", 5) == "dated day 5"
}

// What a copy needs of its sources.

test "a copy can't be made once its source's time is up, even if a hold keeps the source" {
  var record = delivered_to()
  if each(false, true) { record.holds.push(hold("lawsuit", 10)) }
  expect try_store(shop_with_backstops(), record, "location", 32)
    == "record a: can't store location, since the time is up for its source address (exact)"
}

test "a source whose time is up can't be copied, though its grace keeps it" {
  policy = policy_of([address_with_grace(), twin_of(address_with_grace())])
  var record = customer([("address", 0)], [hold("lawsuit", 10, 50)])
  expect policy.store(edit record, "twin", "exact", day(55)) fails CannotStore {
    problem: :source_expired(_),
    ..,
  }
}

test "a copy can't be made of detail that the record doesn't have" {
  var record = new_customer([("delivered", 2)])
  expect try_store(shop_with_backstops(), record, "location", 15)
    == "record a: can't store location, since the record doesn't have its source address"

  record.fields["address"] = kept("town", 0)
  expect try_store(shop_with_backstops(), record, "location", 15)
    == "record a: can't store location, since its source address is past the stage exact"
}

test "a source that doesn't count still has to be there" {
  expect try_store(shop(), customer([("address", 400)]), "label", 401)
    == "record a: can't store label, since the record doesn't have its source name"
}

test "a source that doesn't count can't be past what the copy reveals" {
  var source = waiting_address(), derived = label(), record = moved()
  for edit stage in source.stages[1..] { stage.limits = [] }
  derived.stages[0].reveals = [town]
  record.fields["address"].stage = "county"
  expect try_store(shop([source, derived]), record, "label", 401)
    == "record a: can't store label, since its source address is past the stage town"
}

test "fields that reveal each other, or themselves, are set by hand" {
  var source = address_with_backstop(), record = new_customer()
  twin = twin_of(source)
  revealed = each("twin", "address")
  source.stages[0].reveals = [Source { field: revealed, stage: "exact" }]
  policy = policy_of([source, twin])
  expect try_store(policy, record, "address", 5)
    == "record a: can't store address, since the record doesn't have its source {revealed}"
  expect try_store(policy, record, "twin", 5)
    == "record a: can't store twin, since the record doesn't have its source address"

  for name in ["address", "twin"] { record.fields[name] = kept("exact", 5) }
  store(policy, edit record, "address", 10)
  expect record.fields["address"] == kept("exact", 5)
  expect run(policy, edit record, day(10)) == nothing_until(95)
}

test "they can be stored if only the one that's made from the other says what it reveals" {
  policy = policy_of([address_with_backstop(), twin_of(address_with_backstop())])
  var record = new_customer()
  for name in ["address", "twin"] { store(policy, edit record, name, 5) }
  expect record.fields.values() == [kept("exact", 5), kept("exact", 5)]
}

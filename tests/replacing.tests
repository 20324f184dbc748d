// When a new value may take the place of the one that a field has.
import ageout { Field, Record }
import /src/examples { day, hold }
import ./shop { customer, shop, try_store, waiting_address }

const held = "record a: can't store address, since its present value is held then or later, by a hold or a grace"
const newer = "record a: can't store address, since its present value has a later date"

// An address and a phone from day 0, and a hold that begins on day 10.
fn held_until(until: Int?, kind: Str = "lawsuit") -> Record<Text> {
  customer([("address", 0), ("phone", 0)], [hold(kind, 10, until)])
}

test "a hold keeps a value from being replaced, even at a moment before it began" {
  expect try_store(shop(), held_until(none, each("lawsuit", "dispute")), "address", each(9, 12))
    == held
}

test "a later hold doesn't keep a field empty, or protect one that doesn't name it" {
  var record = held_until(none, each("lawsuit", "dispute"))
  expect try_store(shop(), record, "phone", 9) == "dated day 9"

  record.fields.clear()
  expect try_store(shop(), record, "address", 9) == "dated day 9"
}

test "a value can be replaced once the last grace has ended, and at no moment before" {
  expect try_store(shop(), held_until(20), "address", each(9, 33)) == held
  expect try_store(shop(), held_until(20), "address", 34) == "dated day 34"
}

test "a later hold of no length protects a value only by its grace" {
  expect try_store(shop(), held_until(10), "address", 9) == held

  no_grace = shop([Field { ..waiting_address(), grace: 0s }])
  expect try_store(no_grace, held_until(10), "address", 9) == "dated day 9"
}

test "a value can't be replaced by an older one, though it can by one of the same date" {
  record = customer([("address", 12)])
  expect try_store(shop(), record, "address", 9) == newer
  expect try_store(shop(), record, "address", 12) == "dated day 12"
  expect try_store(shop(), record, "address", 13) == "dated day 13"
}

test "an undated value is older than any other" {
  expect try_store(shop(), customer([("address", none)]), "address", 9) == "dated day 9"
}

test "any other reason comes before that of a newer value" {
  expect try_store(shop(), held_until(none), "address", -1) == held
  expect try_store(shop(), customer([("address", 5), ("location", 5)]), "address", 3)
    == "record a: can't store address, since its copy location would be dated later"
  expect try_store(shop(), customer([("location", 5)]), "location", 3)
    == "record a: can't store location, since the record doesn't have its source address"
}

test "a copy is compared by the date that it would get, and not by the moment of storing" {
  expect try_store(shop(), customer([("address", 5), ("location", 5)]), "location", 3)
    == "dated day 5"
}

test "a mistaken future date blocks new values and every limit, until it's corrected by hand" {
  var record = customer([("address", 36_500)])
  expect try_store(shop(), record, "address", 400) == newer
  expect shop().plan_record(record, day(400)).reductions == []

  record.fields["address"].date = day(0)
  expect try_store(shop(), record, "address", 400) == "dated day 400"
  expect shop().plan_record(record, day(400)).reductions.size == 1
}

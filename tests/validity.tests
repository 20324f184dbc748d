// Which records are refused for their dates. src/plans.tests has the other problems.
import ageout { InvalidRecord }
import /src/examples { day }
import ./shop {
  customer, kept, new_customer, run, shop, shop_with_backstops, shop_with_limit_on_name, try_store,
}

test "a copy that's dated later than its source makes a record invalid, in whatever stage" {
  var record = new_customer()
  record.fields["address"] = kept(each("exact", "town"), each(some(0), some(4), none))
  record.fields["location"] = kept(each("point", "region"), 5)
  before = record
  expect try_store(shop_with_backstops(), record, each("address", "location"), 10)
    == "record a: location is dated later than its source address"
  expect shop_with_backstops().plan([record], day(10)) fails InvalidRecord {
    problem: :later_than_source("location", "address"),
    ..,
  }

  expect run(shop_with_backstops(), edit record, day(1000)) fails InvalidRecord {
    problem: :later_than_source("location", "address"),
    ..,
  }

  expect record == before
}

test "a copy is valid alone, or beside a source that's no older" {
  var record = new_customer()
  record.fields["location"] = kept("point", each(some(5), some(0), none))
  if each(false, true) { record.fields["address"] = kept("exact", 5) }
  expect run(shop_with_backstops(), edit record, day(10)).reductions == []
}

test "a copy may be dated later only than a source that doesn't count" {
  var record = customer([("name", 0), ("address", 400), ("label", 400)])
  expect shop().plan_record(record, day(401)).reductions == []
  expect shop_with_limit_on_name().plan_record(record, day(401)) fails InvalidRecord {
    problem: :later_than_source("label", "name"),
    ..,
  }

  record.fields["address"].date = day(399)
  expect shop().plan_record(record, day(401)) fails InvalidRecord {
    problem: :later_than_source("label", "address"),
    ..,
  }
}

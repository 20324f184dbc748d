// What comes of deleting part of a record by hand.
import ageout { Plan }
import /src/examples { contents, day }
import ./shop { customer, expect_no_change, run, shop_with_erasures }

test "deleting a value leaves its copies to their own schedules" {
  var record = customer([("address", 0), ("location", 0)])
  _ = record.fields.swap_remove("address")
  expect_no_change(shop_with_erasures(), record, 2, next: 30)
  _ = run(shop_with_erasures(), edit record, day(30))
  expect contents(record) == ["location (region): region"]
}

test "deleting the events keeps a value for good, with no failure" {
  var record = customer([("address", 0)])
  record.events.clear()
  expect run(shop_with_erasures(), edit record, day(800)) == Plan { reductions: [], next: none }
  expect contents(record) == ["address (exact): exact"]
}

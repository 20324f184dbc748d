// How a grace after each hold puts off a field's reductions.
import ageout { Field, Hold, Plan, Record, days }
import /src/examples { day, event, hold, policy_of }
import ./shop {
  address_with_grace, customer, expect_no_change, kept, phone_for_lawsuits, removal, run,
  shop_with_grace,
}

// A record with an exact address from day 0.
fn under(holds: [Hold]) -> Record<Text> { customer([("address", 0)], holds) }

fn next_time(holds: [Hold], today: Int) -> Moment? {
  shop_with_grace().plan_record(under(holds), day(today)).next
}

test "a release frees a field with no grace at once, and the other when its grace ends" {
  var record = under([hold("lawsuit", 10, 50)])
  record.fields["phone"] = kept("full", 0)
  expect_no_change(shop_with_grace(), record, 49, next: 50)

  expect run(shop_with_grace(), edit record, day(50))
    == Plan { reductions: [removal("phone", "full")], next: day(64) }
  expect record.fields.values() == [kept("exact", 0)]
  expect_no_change(shop_with_grace(), record, 63, next: 64)

  expect run(shop_with_grace(), edit record, day(64)).next == day(365)
  expect record.fields.values() == [kept("town", 0)]
}

test "a grace puts off what falls due during it, even after a hold of no length" {
  expect next_time([hold("lawsuit", each(10, 20), 20)], 0) == day(34)
  expect next_time([hold("lawsuit", 10, 16)], 0) == day(30)
  expect next_time([], 0) == day(30)
}

test "the clocks run during the grace after a pause" {
  expect next_time([hold("dispute", 10, 20)], 0) == day(40)
  expect next_time([hold("dispute", 25, 35)], 0) == day(49)
}

test "a new hold carries the protection on, if it begins by the end of the grace" {
  expect next_time([hold("lawsuit", 10, 50), hold("lawsuit", each(60, 64), 70)], 50) == day(84)
  expect next_time([hold("lawsuit", 10, 50), hold("lawsuit", 65, 70)], 50) == day(64)
  expect next_time([hold("lawsuit", 10, 50), hold("lawsuit", 60)], 50) is none
}

test "an erasure waits for the grace to end" {
  var record = under([hold("lawsuit", 10, 50)])
  record.events.push(event("erasure", 55))
  expect_no_change(shop_with_grace(), record, 55, next: 64)
  _ = run(shop_with_grace(), edit record, day(64))
  expect record.fields.is_empty()
}

test "so does a removal that fell due under the hold" {
  var record = under([hold("lawsuit", 10, 400)])
  expect_no_change(shop_with_grace(), record, 400, next: 414)
  _ = run(shop_with_grace(), edit record, day(414))
  expect record.fields.is_empty()
}

test "no grace follows a hold that doesn't protect the field" {
  policy = policy_of([address_with_grace(), Field { ..phone_for_lawsuits(), grace: days(14) }])
  var record = under([hold("dispute", 10, 25)])
  record.fields = Map.of_pairs([("phone", kept("full", 0))])
  expect_no_change(policy, record, 29, next: 30)
  _ = run(policy, edit record, day(30))
  expect record.fields.is_empty()
}

import ./examples { address, day, event, hold }
import ./holds { Hold }

const exact = 0
const town = 1
const removed = 2

fn delivered(holds: [Hold] = []) -> History { History([event("delivered", 0)], holds) }

test "a field goes through its stages, each of which ends on the dot" {
  expect address().review(exact, delivered(), none, day(30) - 1us)
    == Review { stage: exact, next: day(30) }
  expect address().review(exact, delivered(), none, day(30))
    == Review { stage: town, next: day(365) }
  expect address().review(town, delivered(), none, day(365))
    == Review { stage: removed, next: none }
}

test "a field that's ahead of its schedule stays there" {
  expect address().review(town, delivered(), none, day(1)) == Review { stage: town, next: day(365) }
}

test "a later stage's limit ends the earlier stages too" {
  history = History([event("erasure", 5)], [])
  expect address().review(exact, history, none, day(4)) == Review { stage: exact, next: day(5) }
  expect address().review(exact, history, none, day(5)) == Review { stage: removed, next: none }
}

test "a stage with no limits is kept for good" {
  var field = address()
  field.stages[town].limits = []
  expect field.review(exact, delivered(), none, day(1_000_000))
    == Review { stage: town, next: none }
}

test "a hold puts off one reduction, and a pause puts off all the later ones too" {
  held = delivered([hold("lawsuit", 20, 50)])
  expect address().review(exact, held, none, day(0)) == Review { stage: exact, next: day(50) }
  expect address().review(exact, held, none, day(50)) == Review { stage: town, next: day(365) }

  paused = delivered([hold("dispute", 20, 50)])
  expect address().review(exact, paused, none, day(50)) == Review { stage: exact, next: day(60) }
  expect address().review(exact, paused, none, day(60)) == Review { stage: town, next: day(395) }
}

test "a hold protects a field that was already overdue" {
  kind = each("lawsuit", "dispute")
  expect address().review(exact, delivered([hold(kind, 35, 50)]), none, day(40))
    == Review { stage: exact, next: day(50) }
  expect address().review(exact, delivered([hold(kind, 35)]), none, day(400))
    == Review { stage: exact, next: none }
}

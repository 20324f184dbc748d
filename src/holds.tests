import ./examples { day, hold, last_moment }

const lawsuit: List<Text> = ["lawsuit"]

test "a hold covers its first moment, and not the moment of its release" {
  holds = [hold("lawsuit", 10, 20)]
  expect first_free(holds, lawsuit, 0s, day(10) - 1us) == day(10) - 1us
  expect first_free(holds, lawsuit, 0s, day(10)) == day(20)
  expect first_free(holds, lawsuit, 0s, day(20)) == day(20)
}

test "holds that overlap, nest or touch act as one" {
  holds = [
    hold("lawsuit", 0, 10),
    hold("lawsuit", 2, 4),
    hold("lawsuit", 8, 15),
    hold("lawsuit", 15, 20),
  ]
  expect first_free(holds, lawsuit, 0s, day(1)) == day(20)
  expect after_free_time(holds, lawsuit, day(-1), 48h) == day(21)
}

test "a hold of another kind makes no difference" {
  holds = [hold("audit", 0)]
  expect first_free(holds, lawsuit, 0s, day(5)) == day(5)
  expect after_free_time(holds, lawsuit, day(5), 24h) == day(6)
}

test "a hold that hasn't been released lasts forever" {
  holds = [hold("lawsuit", 10)]
  expect first_free(holds, lawsuit, 0s, day(11)) is none
  expect after_free_time(holds, lawsuit, day(9), 24h + 1us) is none
}

test "time that's up just as a hold begins isn't extended" {
  holds = [hold("lawsuit", 10)]
  expect after_free_time(holds, lawsuit, day(9), 24h) == day(10)
  expect after_free_time(holds, lawsuit, day(12), 0s) == day(12)
}

test "a deadline after the last Moment never comes" {
  expect after_free_time([], lawsuit, last_moment() - 1s, 1s) == last_moment()
  expect after_free_time([], lawsuit, last_moment() - 1s, 2s) is none
}

test "a grace covers the moment of release, and not the moment when it ends" {
  holds = [hold("lawsuit", each(10, 20), 20)]
  expect first_free(holds, lawsuit, 1us, day(20)) == day(20) + 1us
  expect first_free(holds, lawsuit, 48h, day(22) - 1us) == day(22)
  expect first_free(holds, lawsuit, 48h, day(22)) == day(22)
}

test "a hold within another doesn't shorten its grace" {
  holds = [hold("lawsuit", 0, 10), hold("lawsuit", 2, 4)]
  expect first_free(holds, lawsuit, 48h, day(each(1, 5, 11))) == day(12)
}

test "a grace that would end after the last Moment never ends" {
  holds = [Hold { kind: "lawsuit", from: day(0), until: last_moment() - 1s }]
  expect first_free(holds, lawsuit, 1s, day(0)) == last_moment()
  expect first_free(holds, lawsuit, each(1s + 1us, 24h * Int.max_value()), last_moment()) is none
}

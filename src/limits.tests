import ./examples { day, event, hold, last_moment }
import ./history { Event }
import ./holds { Hold }

// Thirty days after delivery. A complaint restarts the clock, and a dispute pauses it.
fn expiry(
  events: [Event],
  holds: [Hold] = [],
  keep: Duration = 24h * 30,
  date: Moment? = none,
) -> Moment? {
  limit = Limit { keep, after: "delivered", restarted_by: ["complaint"] }
  limit.expiry(History(events, holds), date, ["dispute"])
}

test "a clock starts at its first event, in whatever order they're listed" {
  expect expiry([]) is none
  expect expiry([event("delivered", 20), event("delivered", 5), event("ordered", 0)]) == day(35)
}

test "a restart doesn't start a clock" {
  expect expiry([event("complaint", 0)]) is none
  expect expiry([event("complaint", 0), event("delivered", 10)]) == day(40)
}

test "each restart that comes in time sets the clock back" {
  expect expiry([event("delivered", 0), event("complaint", 58), event("complaint", 29)]) == day(88)
}

test "a restart at or after the expiry is too late" {
  expect expiry([event("delivered", 0), event("complaint", each(30, 31, 1_000_000))]) == day(30)
  expect expiry([event("delivered", 0), event("complaint", 0)], keep: 0s) == day(0)
}

test "a pause adds its length, and so lets a later restart count" {
  holds = [hold("dispute", 10, 20)]
  expect expiry([event("delivered", 0)], holds) == day(40)
  expect expiry([event("delivered", 0), event("complaint", 35)], holds) == day(65)
}

test "a clock that's started or restarted during a pause waits at zero" {
  holds = [hold("dispute", 10, 20)]
  expect expiry([event("delivered", 15)], holds) == day(50)
  expect expiry([event("delivered", 0), event("complaint", 15)], holds) == day(50)
}

test "one event can both start and restart a clock" {
  limit = Limit { keep: 48h, after: "login", restarted_by: ["login"] }
  history = History([event("login", 0), event("login", 1), event("login", 9)], [])
  expect limit.expiry(history, none, []) == day(3)
}

test "a dated value's clock starts at the first event or at the date, whichever is later" {
  deliveries = [event("delivered", 10), event("delivered", 25)]
  expect expiry(deliveries, date: day(each(-1_000_000, 9, 10))) == day(40)
  expect expiry(deliveries, date: day(10) + 1us) == day(40) + 1us
  expect expiry(deliveries, date: day(20)) == day(50)
  expect expiry(deliveries, date: day(1_000_000)) == day(1_000_030)
  expect expiry(deliveries, date: last_moment()) is none
}

test "a date alone doesn't start a clock" {
  expect expiry([event("complaint", 10)], date: day(5)) is none
}

test "restarts and pauses count only from the date on" {
  events = [event("delivered", 0), event("complaint", 95)]
  expect expiry(events, date: day(100)) == day(130)
  expect expiry(events, date: day(90)) == day(125)
  expect expiry(events, [hold("dispute", 90, 110)], date: day(100)) == day(140)
}

test "a limit that waits starts at the first event at or after the date, if there is one" {
  limit = Limit { keep: 48h, after: "login", waits: true }
  history = History([event("login", 20), event("login", 0), event("login", 10)], [])
  expect limit.expiry(history, none, []) == day(2)
  expect limit.expiry(history, day(each(1, 10)), []) == day(12)
  expect limit.expiry(history, day(10) + 1us, []) == day(22)
  expect limit.expiry(history, day(20) + 1us, []) is none
}

test "a long history is handled quickly" {
  complaints = List.filled_by(100_000, number => event("complaint", number))
  disputes = List.filled_by(10_000, number => hold("dispute", number * 10, number * 10 + 1))
  expect expiry([event("delivered", 0)] + complaints, disputes) == day(99_999 + 30)
}

test "a limit is shown in days only if it's a whole number of them" {
  expect "{Limit { keep: 48h, after: "login" }}" == "2 days after login"
  expect "{Limit { keep: 25h, after: "login" }}" == "90000s after login"
}

test "a limit that waits says so" {
  expect "{Limit { keep: 48h, after: "login", restarted_by: ["call"], waits: true }}"
    == "2 days after login (waiting for a new one), restarted by call"
}

test "a long history is handled quickly, even if each restart is only in time because of a pause" {
  complaints = List.filled_by(200_000, number => event("complaint", number * 4))
  disputes = List.filled_by(200_000, number => hold("dispute", number * 4, number * 4 + 2))
  expect expiry([event("delivered", 0)] + complaints, disputes, keep: 72h) == day(199_999 * 4 + 5)
}

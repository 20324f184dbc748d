// Stores five dated values in each of a million records, and plans them all.
import ageout { Event, Field, Hold, Limit, Policy, Record, Source, Stage, days }

const count = 1_000_000
const names: List<Text> = ["address", "location", "label", "phone", "email"]

fn day(number: Int) -> Moment { Moment.epoch() + days(number) }

// The location and the label are copies of the address.
fn field(name: Text) -> Field {
  month = Limit { keep: days(30), after: "delivered", restarted_by: ["complaint"], waits: true }
  var exact = Stage { name: "exact", limits: [month] }
  if name == "location" or name == "label" {
    exact.reveals.push(Source { field: "address", stage: "exact" })
  }

  rough = Stage { name: "rough", limits: [Limit { keep: days(365), after: "created" }] }
  Field { name, stages: [exact, rough], held_by: [], paused_by: ["audit"], grace: days(35) }
}

fn main() -> u8 {
  policy = Policy(["created", "delivered", "complaint"], ["audit"], names.map(name => field(name)))
  var blank = Record<Int> {
    id: "",
    fields: Map(),
    events: List.filled_by(8, number => Event { name: "delivered", at: day(10 * number) }),
    holds: [Hold { kind: "audit", from: day(20), until: day(25) }],
  }

  blank.events.append([
    Event { name: "created", at: day(0) },
    Event { name: "complaint", at: day(15) },
  ])

  // The time is up for the values of day 5 on day 50, and for those of day 55 on day 90. The
  // audit's grace ends on day 60.
  records = List.filled_by(count, number => {
    var record = Record { ..blank, id: "{number}" }
    for name in names {
      policy.store(edit record, name, number, day(5 + 50 * (number % 2)))
    }

    record
  })

  early = policy.plan(records, day(59))
  if not early.reductions.is_empty() or early.next != day(60) { return 1 }

  started = Clock.monotonic()
  plan = policy.plan(records, day(60))
  elapsed = Clock.monotonic() - started
  Console.print("planned {plan.reductions.size} reductions in {elapsed}")
  if plan.reductions.size == names.size * count / 2 and plan.next == day(90) and elapsed < 1m {
    0
  } else {
    1
  }
}

// Gives the package inputs that are large in each way that they can be. Any work that grows with
// the square of their size takes longer than a test is allowed.
import ageout {
  CannotStore, Event, Field, Hold, Kept, Limit, Plan, Policy, Record, Reduction, Source, Stage,
}

const many = 200_000

fn hour(number: Int) -> Moment { Moment.epoch() + 1h * number }

// Exact until three hours after the last login, and rough until nine hours after it.
fn field(name: Str) -> Field {
  limit = Limit { keep: 3h, after: "login", restarted_by: ["login"] }
  Field {
    name,
    stages: [
      Stage { name: "exact", limits: [limit] },
      Stage { name: "rough", limits: [Limit { ..limit, keep: 9h }] },
    ],
    held_by: ["lawsuit"],
    paused_by: ["dispute"],
  }
}

fn login_policy(names: [Text]) -> Policy {
  Policy(["login"], ["lawsuit", "dispute"], names.map(name => field(name)))
}

fn record_of(id: Str, names: [Text]) -> Record<Int> {
  Record {
    id,
    fields: Map.of(names, name => (name, Kept { stage: "exact", value: 0 })),
    events: [Event { name: "login", at: hour(0) }],
  }
}

test "many events and holds, whether the holds are apart, touch, overlap or nest" {
  length = each(2h, 4h - 1us, 4h, 1h * many)
  last_login = hour(4 * (many - 1))
  var record = record_of("r", ["place"])
  for number in reverse 0..many {
    from = hour(4 * number)
    record.events.push(Event { name: "login", at: from })
    record.holds.push(Hold { kind: "dispute", from, until: from + length })
    record.holds.push(Hold { kind: "lawsuit", from, until: from + 1h })
  }

  if each(false, true) {
    record.holds.push(Hold { kind: "dispute", from: hour(0), until: last_login })
  }

  expect login_policy(["place"]).age(edit record, last_login, (_, _, value) => value)
    == Plan { reductions: [], next: last_login + length + 3h }
}

test "many holds, whether their graces just reach the next hold or cover them all" {
  grace = each(3h, 4h * many)
  policy = Policy(["login"], ["lawsuit", "dispute"], [Field { ..field("place"), grace }])
  var record = record_of("r", ["place"])
  for number in reverse 0..many {
    from = hour(4 * number)
    record.holds.push(Hold { kind: ["lawsuit", "dispute"][number % 2], from, until: from + 1h })
  }

  last_release = hour(4 * (many - 1) + 1)
  expect policy.age(edit record, each(hour(0), last_release), (_, _, value) => value)
    == Plan { reductions: [], next: last_release + grace }
}

test "storing looks through many holds for one that's still to come" {
  var record = record_of("r", ["place"])
  for number in reverse 0..many {
    record.holds.push(Hold { kind: "lawsuit", from: hour(4 * number), until: hour(4 * number + 1) })
  }

  policy = login_policy(["place"])
  last_hold = hour(4 * (many - 1))
  expect policy.store(edit record, "place", 1, last_hold - 1h) fails CannotStore {
    problem: :held,
    ..,
  }

  policy.store(edit record, "place", 1, last_hold + 1h)
  expect record.fields["place"].value == 1
}

test "many fields, whether they're kept, coarsened or removed" {
  (now, reduced, left) = each((2, 0, many), (3, many, many), (9, many, 0))
  names = List.filled_by(many, number => "field {number}")
  var record = record_of("r", names)
  plan = login_policy(names).age(edit record, hour(now), (_, _, value) => value)
  expect plan.reductions.size == reduced
  expect record.fields.size == left
}

data Stuck {}

test "many copies that can't be coarsened" {
  names = List.filled_by(many, number => "copy {number}")
  var fields = names.map(name => field(name)), record = record_of("r", names)
  for edit derived in fields {
    derived.stages[0].reveals = [Source { field: "place", stage: "exact" }]
  }

  policy = Policy(["login"], ["lawsuit", "dispute"], fields + [field("place")])
  var twin = copy record, made = List<Reduction>()
  expect policy.age(edit record, hour(3), (_, _, _) => fail Stuck {}) fails Stuck {}
  expect record.fields.is_empty()
  expect policy.age_and_report(
    edit twin,
    hour(3),
    (_, _, _) => fail Stuck {},
    edit made,
  ) fails Stuck {}
  expect made.size == many
}

test "many records" {
  records = List.filled_by(many, number => record_of("record {number}", ["place"]))
  expect login_policy(["place"]).plan(records, hour(3)).reductions.size == many
}

test "storing a copy of many sources, or a source of many copies" {
  names = List.filled_by(many, number => "field {number}")
  var fields = names.map(name => field(name)), record = record_of("r", names)
  var place = field("place")
  is_copy = each(false, true)
  for edit other in fields {
    if is_copy {
      place.stages[0].reveals.push(Source { field: other.name, stage: "exact" })
    } else {
      other.stages[0].reveals.push(Source { field: "place", stage: "exact" })
    }
  }

  for name in names { record.fields[name].date = hour(1) }
  Policy(["login"], ["lawsuit", "dispute"], fields + [place])
    .store(edit record, "place", 0, hour(2))
  expect record.fields["place"].date == hour(if is_copy { 1 } else { 2 })
}

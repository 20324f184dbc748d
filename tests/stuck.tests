// What becomes of a copy that can't be coarsened.
import ageout {
  Event, Field, Hold, Kept, Limit, Plan, Policy, Record, Reduction, Source, Stage, days,
}

const exact = Source { field: "address", stage: "exact" }

fn day(number: Int) -> Moment { Moment.epoch() + days(number) }

fn for_days(count: Int) -> List<Limit> { [Limit { keep: days(count), after: "delivered" }] }

fn address() -> Field {
  Field {
    name: "address",
    stages: [
      Stage { name: "exact", limits: for_days(30) },
      Stage { name: "town", limits: for_days(365) },
    ],
    held_by: ["lawsuit", "audit"],
  }
}

fn location() -> Field {
  Field {
    name: "location",
    stages: [
      Stage { name: "point", limits: for_days(20), reveals: [exact] },
      Stage { name: "region", limits: [] },
    ],
    held_by: ["audit"],
  }
}

fn policy_of(fields: [Field]) -> Policy { Policy(["delivered"], ["lawsuit", "audit"], fields) }

fn shop() -> Policy { policy_of([address(), location()]) }

// Every field is in its first stage.
fn fresh(policy: Policy) -> Record<Text> {
  fields = policy.fields.map((name, field) => {
    (name, Kept<Text> { stage: field.stages[0].name, value: field.stages[0].name })
  })

  Record {
    id: "a",
    fields: Map.of_pairs(fields),
    events: [Event { name: "delivered", at: day(0) }],
  }
}

data CannotMake { stage: Text }

// Runs `age` with a `coarsen` that can't make the given stages. A value is the name of its stage.
fn run(policy: Policy, edit record: Record<Text>, now: Moment, bad: [Text] = ["region"]) -> Plan {
  policy.age(edit record, now, (_, stage, _) => {
    if bad.any(name => name == stage) { fail CannotMake { stage } }
    "{stage}"
  })
}

fn contents(record: Record<Text>) -> List<Text> {
  record.fields.map((name, kept) => "{name} ({kept.stage}): {kept.value}")
}

test "a stuck copy stays until its source's time is up, and then goes" {
  var record = fresh(shop())
  for now in [day(20), day(29), day(30) - 1us] {
    expect run(shop(), edit record, now) fails CannotMake { stage: "region" }
    expect record == fresh(shop())
  }

  expect shop().plan([record], day(30)).reductions == [
    Reduction { record: "a", field: "address", from: "exact", to: "town" },
    Reduction { record: "a", field: "location", from: "point", to: "region" },
  ]

  expect run(shop(), edit record, day(30)) fails CannotMake { stage: "region" }
  expect contents(record) == ["address (town): town"]
  expect run(shop(), edit record, day(31)) == Plan { reductions: [], next: day(365) }

  // A late run leaves the same record, though it fails where that last one succeeded.
  var late = fresh(shop())
  expect run(shop(), edit late, day(31)) fails CannotMake { stage: "region" }
  expect late == record
}

test "a stuck copy goes even if its source has been removed" {
  var record = fresh(shop())
  expect run(shop(), edit record, day(4000)) fails CannotMake { stage: "region" }
  expect record.fields.is_empty()
}

test "a hold that keeps only the source doesn't keep a stuck copy" {
  var record = Record { ..fresh(shop()), holds: [Hold { kind: "lawsuit", from: day(10) }] }
  expect run(shop(), edit record, day(30)) fails CannotMake { stage: "region" }
  expect contents(record) == ["address (exact): exact"]
}

test "a held copy stays until its release" {
  start = Record { ..fresh(shop()), holds: [Hold { kind: "audit", from: day(25), until: day(50) }] }
  var record = copy start
  expect run(shop(), edit record, day(30)) == Plan { reductions: [], next: day(50) }
  expect record == start
  expect run(shop(), edit record, day(50)) fails CannotMake { stage: "region" }
  expect contents(record) == ["address (town): town"]
}

test "a stuck copy goes on time in a record that doesn't have its source" {
  var record = fresh(shop())
  _ = record.fields.swap_remove("address")
  expect run(shop(), edit record, day(29)) fails CannotMake { stage: "region" }
  expect contents(record) == ["location (point): point"]
  expect run(shop(), edit record, day(30)) fails CannotMake { stage: "region" }
  expect record.fields.is_empty()
}

test "a stuck field that reveals nothing stays, and its copy doesn't wait" {
  var record = fresh(shop())
  expect run(shop(), edit record, day(30), ["town"]) fails CannotMake { stage: "town" }
  expect contents(record) == ["address (exact): exact", "location (region): region"]
  _ = run(shop(), edit record, day(365), ["town"])
  expect contents(record) == ["location (region): region"]
}

test "a copy that's stuck before the stage that reveals its source goes too" {
  stages: List<Stage> = [
    Stage { name: "point", limits: for_days(10) },
    Stage { name: "street", limits: for_days(20), reveals: [exact] },
    Stage { name: "region", limits: [] },
  ]

  policy = policy_of([address(), Field { ..location(), stages }])
  var record = fresh(policy)
  expect run(policy, edit record, day(29), ["street"]) fails CannotMake { stage: "street" }
  expect record == fresh(policy)
  expect run(policy, edit record, day(30), ["street"]) fails CannotMake { stage: "street" }
  expect contents(record) == ["address (town): town"]
}

test "it's the source's clock that counts, with restarts and pauses that the copy doesn't heed" {
  var source = Field { ..address(), paused_by: ["lawsuit"] }
  source.stages[0].limits[0].restarted_by = ["delivered"]
  policy = policy_of([source, location()])
  var record = fresh(policy)
  record.events.push(Event { name: "delivered", at: day(5) })
  record.holds.push(Hold { kind: "lawsuit", from: day(10), until: day(17) })
  expect run(policy, edit record, day(42) - 1us) fails CannotMake { stage: "region" }
  expect record.fields.has("location")
  expect run(policy, edit record, day(42)) fails CannotMake { stage: "region" }
  expect contents(record) == ["address (town): town"]
}

test "a copy of a removed copy keeps to its own schedule" {
  region = Source { field: "location", stage: "region" }
  zone = Stage { name: "zone", limits: for_days(100), reveals: [region] }
  policy = policy_of([address(), location(), Field { name: "tax", stages: [zone], held_by: [] }])
  var record = fresh(policy)
  expect run(policy, edit record, day(30)) fails CannotMake { stage: "region" }
  expect contents(record) == ["address (town): town", "tax (zone): zone"]
  expect run(policy, edit record, day(31)) == Plan { reductions: [], next: day(100) }
}

test "a copy that gets past the stage that reveals its source may be stuck later, and stay" {
  var derived = location()
  derived.stages.insert(1, Stage { name: "district", limits: for_days(25) })
  policy = policy_of([address(), derived])
  var record = fresh(policy)
  expect run(policy, edit record, day(4000)) fails CannotMake { stage: "region" }
  expect contents(record) == ["location (district): district"]
}

test "a copy is removed even if the failure that's passed on is another field's" {
  var record = fresh(shop())
  expect run(shop(), edit record, day(30), ["town", "region"]) fails CannotMake { stage: "town" }
  expect contents(record) == ["address (exact): exact"]
}

test "a caller who makes a plan's reductions can have age remove the stuck copies" {
  var record = fresh(shop())
  record.fields["address"] = Kept { stage: "town", value: "town" }
  expect shop()
    .age(edit record, day(30), (_, stage, _) => fail CannotMake { stage }) fails CannotMake { .. }
  expect contents(record) == ["address (town): town"]
}

test "a source's time is judged from the stuck copy's date" {
  var record = fresh(shop())
  record.fields["location"].date = day(5)
  record.fields["address"].date = day(25)
  expect run(shop(), edit record, day(35) - 1us) fails CannotMake { stage: "region" }
  expect record.fields.has("location")
  expect run(shop(), edit record, day(35)) fails CannotMake { stage: "region" }
  expect contents(record) == ["address (exact): exact"]
}

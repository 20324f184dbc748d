// A shop that several files of tests share. Every limit counts from a delivery, and waits for one.
import ageout { Event, Field, Kept, Limit, Policy, Record, Source, Stage, days }
import /src/examples { day, exact, waiting_limit }

pub fn address() -> Field {
  Field {
    name: "address",
    stages: [
      Stage { name: "exact", limits: [waiting_limit(30)] },
      Stage { name: "town", limits: [waiting_limit(90)] },
      Stage { name: "county", limits: [waiting_limit(365)] },
    ],
    held_by: ["lawsuit"],
    paused_by: ["audit"],
    grace: days(14),
  }
}

fn unheld(name: Str, stages: [Stage]) -> Field { Field { name, stages, held_by: [] } }

pub fn name() -> Field { unheld("name", [Stage { name: "full", limits: [] }]) }

pub fn label() -> Field {
  reveals: List<Source> = [Source { field: "name", stage: "full" }, exact]
  unheld("label", [Stage { name: "printed", limits: [waiting_limit(30)], reveals }])
}

// Each field in `changed` takes the place of the usual one with its name.
pub fn shop(changed: [Field] = []) -> Policy {
  phone = unheld("phone", [Stage { name: "full", limits: [waiting_limit(30)] }])
  location = unheld("location", [
    Stage { name: "point", limits: [waiting_limit(30)], reveals: [exact] },
    Stage { name: "region", limits: [] },
  ])

  fields = [address(), phone, name(), label(), location] + changed
  Policy(["delivered"], ["lawsuit", "audit"], Map.of(fields, field => (field.name, field)).values())
}

// A record that was delivered on day 0. Each of the given fields has a value in its first stage,
// which is dated on the given day.
pub fn customer(values: [(Str, Int?)]) -> Record<Text> {
  var record = Record<Text> {
    id: "a",
    fields: Map(),
    events: [Event { name: "delivered", at: day(0) }],
  }

  for (field, dated) in values {
    stage = shop().fields[field].stages[0].name
    record.fields[field] = Kept { stage, value: "old", date: dated.map(number => day(number)) }
  }

  record
}

// Returns the date that a new value gets, or the reason that it's refused, having checked what
// became of the record.
pub fn try_store(record: Record<Text>, field: Str, today: Int, policy: Policy = shop()) -> Text {
  var tried = copy record
  policy.store(edit tried, field, "new", day(today)) catch e {
    expect tried == record
    return "{e}"
  }

  expect tried.fields[field].value == "new"
  date = tried.fields[field].date else return "undated"
  "dated day {(date - day(0)) / days(1)}"
}

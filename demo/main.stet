// Follows one order until nothing is left of it, waking only at the times that the package asks
// for.
import ageout { Event, Field, Hold, Kept, Limit, Policy, Record, Source, Stage, days }
import time

const month = Limit { keep: days(30), after: "delivered", restarted_by: ["complaint"] }
const year = Limit { keep: days(365), after: "delivered" }

fn shop_policy(label_limit: Limit) -> Policy {
  address = Field {
    name: "address",
    stages: [Stage { name: "exact", limits: [month] }, Stage { name: "town", limits: [year] }],
    held_by: ["lawsuit"],
  }

  // The shipping label has the exact address printed on it.
  printed = Stage {
    name: "printed",
    limits: [label_limit],
    reveals: [Source { field: "address", stage: "exact" }],
  }

  label = Field { name: "label", stages: [printed], held_by: [] }

  Policy(events: ["delivered", "complaint"], holds: ["lawsuit"], fields: [address, label])
}

data NoTown {}

// The address is the only field with a second stage, so this always makes a town from an address.
fn coarsen(_field: Str, _stage: Str, address: Text) -> Text {
  (_, town) = address.cut_last(',')
  (town else fail NoTown {}).trim()
}

fn on(date: Str) -> Moment {
  (time.Date.parse(date) else panic("not a date")).start_of_day()
}

fn main() {
  policy = shop_policy(Limit { keep: days(7), after: "delivered" })
  var order = Record<Text> {
    id: "order 1042",
    fields: Map.of_pairs([
      ("address", Kept<Text> { stage: "exact", value: "4 Mill Lane, Ely" }),
      ("label", Kept<Text> { stage: "printed", value: "A. Reed / 4 Mill Lane / Ely" }),
    ]),
    events: [
      Event { name: "delivered", at: on("2027-01-01") },
      Event { name: "complaint", at: on("2027-01-20") },
    ],
    holds: [Hold { kind: "lawsuit", from: on("2027-12-01"), until: on("2028-03-01") }],
  }

  var now = on("2027-01-01")
  loop {
    plan = policy.age(edit order, now, coarsen)
    kept = order.fields.map((name, field) => "{name}: {field.value}")
    Console.print(
      "{time.date(now)}  {if kept.is_empty() { "nothing is left" } else { kept.join("; ") }}"
    )
    now = plan.next else break
  }

  _ = shop_policy(Limit { keep: days(90), after: "delivered" }) catch e {
    Console.print("Keeping the label for 90 days is refused: {e}")
  }
}

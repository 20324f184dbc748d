// Shorthand for all the other tests, here and in tests/. The policies that only those in tests/ use
// are in tests/shop.tests.
//
// Each kind of hold has one meaning: a lawsuit or an audit keeps a field, and a dispute pauses it.
import ./fields { Field, Source, Stage }
import ./history { Event }
import ./holds { Hold }
import ./limits { Limit }
import ./policy { Policy }
import ./records { Kept, Record }

const event_names: List<Text> = ["created", "delivered", "complaint", "erasure"]

pub const exact = Source { field: "address", stage: "exact" }
pub const town = Source { field: "address", stage: "town" }

pub fn day(number: Int) -> Moment { Moment.epoch() + 24h * number }

pub fn last_moment() -> Moment { Moment.epoch() + 24h * Int.max_value() }

pub fn event(name: Str, at: Int) -> Event { Event { name, at: day(at) } }

pub fn hold(kind: Str, from: Int, until: Int? = none) -> Hold {
  Hold { kind, from: day(from), until: until.map(number => day(number)) }
}

pub fn limit(days: Int, after: Str = "delivered") -> Limit { Limit { keep: 24h * days, after } }

pub fn waiting_limit(days: Int, after: Str = "delivered") -> Limit {
  Limit { ..limit(days, after), waits: true }
}

// The exact address for a month, only the town for a year, and nothing afterward.
pub fn address() -> Field {
  Field {
    name: "address",
    stages: [
      Stage { name: "exact", limits: [limit(30)] },
      Stage { name: "town", limits: [limit(365), limit(0, after: "erasure")] },
    ],
    held_by: ["lawsuit"],
    paused_by: ["dispute"],
  }
}

// The address, with a last stage that lasts for two years.
pub fn address_with_country() -> Field {
  var field = address()
  field.stages.push(Stage { name: "country", limits: [limit(730), limit(0, after: "erasure")] })
  field
}

// A field with one stage, which no hold protects.
pub fn plain_field(name: Str, limits: [Limit]) -> Field {
  Field { name, stages: [Stage { name: "full", limits }], held_by: [] }
}

// It declares just the kinds of hold that the fields name.
pub fn policy_of(fields: [Field]) -> Policy {
  kinds = Set.of(fields.flat_map(field => field.held_by + field.paused_by))
  Policy(event_names, kinds.keys(), fields)
}

// Returns the message with which a policy that declares these holds is refused, or "accepted".
pub fn verdict(fields: [Field], holds: [Text] = ["lawsuit", "dispute"]) -> Text {
  _ = Policy(event_names, holds, fields) catch e { return "{e}" }
  "accepted"
}

// An order with an exact address and a phone number.
pub fn order(id: Str, delivered: Int) -> Record<Text> {
  Record {
    id,
    fields: Map.of_pairs([
      ("address", Kept<Text> { stage: "exact", value: "4 Mill Lane, Ely, England" }),
      ("phone", Kept<Text> { stage: "full", value: "555 0100" }),
    ]),
    events: [event("delivered", delivered)],
  }
}

pub fn order_policy() -> Policy {
  policy_of([address_with_country(), plain_field("phone", [limit(90)])])
}

pub fn contents(record: Record<Text>) -> List<Text> {
  record.fields.map((name, kept) => "{name} ({kept.stage}): {kept.value}")
}

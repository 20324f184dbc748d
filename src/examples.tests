// Shorthand for the other tests.
import ./fields { Field, Stage }
import ./history { Event }
import ./holds { Hold }
import ./limits { Limit }
import ./policy { Policy }
import ./records { Kept, Record }

pub fn day(number: Int) -> Moment { Moment.epoch() + 24h * number }

pub fn last_moment() -> Moment { Moment.epoch() + 24h * Int.max_value() }

pub fn event(name: Str, at: Int) -> Event { Event { name, at: day(at) } }

pub fn hold(kind: Str, from: Int, until: Int? = none) -> Hold {
  Hold { kind, from: day(from), until: until.map(number => day(number)) }
}

pub fn limit(days: Int, after: Str = "delivered") -> Limit { Limit { keep: 24h * days, after } }

// The exact address for a month, only the town for a year, and nothing afterward.
pub fn address() -> Field {
  Field {
    name: "address",
    stages: [
      Stage { name: "exact", limits: [limit(30)] },
      Stage { name: "town", limits: [limit(365), limit(0, after: "erasure")] },
    ],
    held_by: ["lawsuit"],
    paused_by: ["dispute"],
  }
}

pub fn policy_of(fields: [Field]) -> Policy {
  Policy(
    events: ["delivered", "complaint", "erasure"],
    holds: ["lawsuit", "dispute"],
    fields: fields,
  )
}

// Returns the message with which a policy is refused, or "accepted".
pub fn verdict(fields: [Field]) -> Text {
  _ = policy_of(fields) catch e { return "{e}" }
  "accepted"
}

pub fn phone() -> Field {
  Field { name: "phone", stages: [Stage { name: "full", limits: [limit(90)] }], held_by: [] }
}

// An order with an exact address and a phone number.
pub fn order(id: Str, delivered: Int) -> Record<Text> {
  Record {
    id,
    fields: Map.of_pairs([
      ("address", Kept<Text> { stage: "exact", value: "4 Mill Lane, Ely, England" }),
      ("phone", Kept<Text> { stage: "full", value: "555 0100" }),
    ]),
    events: [event("delivered", delivered)],
  }
}

// The address, with a last stage that lasts for two years.
pub fn address_with_country() -> Field {
  var field = address()
  field.stages.push(Stage { name: "country", limits: [limit(730), limit(0, after: "erasure")] })
  field
}

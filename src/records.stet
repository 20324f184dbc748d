import ./history { Event }
import ./holds { Hold }

// A field's value, and the name of the stage that it's been reduced to.
pub data Kept<Value: Owned> { stage: Text, value: Value }

// A field that has been removed, or was never collected, is left out of `fields`. The events and
// holds are the record's whole history, including holds that were released, in any order.
pub data Record<Value: Owned> {
  id: Text,
  fields: Map<Text, Kept<Value>>,
  events: List<Event> = [],
  holds: List<Hold> = [],
}

// A record, as its owner stores it between runs.
import ./fields { Field }
import ./history { Event, History }
import ./holds { Hold }

// A field's value, and the name of the stage that it's been reduced to.
//
// `date` is when the value was collected, and no limit counts time from before it. Coarsening keeps
// the date. An undated value counts as older than any dated one.
pub data Kept<Value: Owned> { stage: Text, value: Value, date: Moment? = none }

// A field that has been removed, or was never collected, is left out of `fields`. The events and
// holds are the record's whole history, including holds that were released, in any order.
pub data Record<Value: Owned> {
  id: Text,
  fields: Map<Text, Kept<Value>>,
  events: List<Event> = [],
  holds: List<Hold> = [],
}

internal fn Record.history(self) -> History {
  claim is_permutation(result.events, @events) and is_permutation(result.holds, @holds)

  History(@events, @holds)
}

// Returns the stage of each field, in the record's order.
internal fn Record.stages(self) -> Map<Text, Text> {
  claim every name: Text { result.get(name) == @fields.get(name)?.stage }

  Map.of_pairs(@fields.map((name, kept) => (name, kept.stage)))
}

// The position of a field's stage in this record, or the number of its stages if it's absent.
internal spec fn Record.stage_of(self, field: Field) -> Size {
  if @fields.get(field.name) is some(kept) { field.position(kept.stage) } else { field.stages.size }
}

// The date of a field's value in this record, which is none if it's undated or absent.
internal spec fn Record.date_of(self, field: Field) -> Moment? {
  if @fields.get(field.name) is some(kept) { kept.date } else { none }
}

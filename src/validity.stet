// Decides whether a record is valid, and refuses it if it isn't.
part of policy

import ./problems { InvalidRecord, RecordProblem }
import ./records { Kept, Record }

// Fails with the record's first problem, if it has any.
fn Policy.validate<Value: Owned>(self, record: Record<Value>) fails InvalidRecord {
  claim succeeds == @fits(record)

  @validate_history(record)
  for name, kept in record.fields { _ = @validate_field(record, name, kept) }
}

fn Policy.validate_history<Value: Owned>(self, record: Record<Value>) fails InvalidRecord {
  claim succeeds == @fits_history(record)

  for event in record.events {
    if not @events.has(event.name) { refuse(record.id, :unknown_event(event.name)) }
  }

  for hold in record.holds {
    if not @holds.has(hold.kind) { refuse(record.id, :unknown_hold(hold.kind)) }
    if hold.until is some(until) and until < hold.from {
      refuse(record.id, :backward_hold(hold.kind))
    }
  }
}

// Returns the policy's field for one of a record's values, and the position of the value's stage.
fn Policy.validate_field<Value: Owned>(
  self,
  record: Record<Value>,
  name: Text,
  kept: Kept<Value>,
) -> (read Field, Size) fails InvalidRecord {
  claim succeeds == @fits_field(record, name, kept)
  claim if succeeds {
    result.0 == @fields[name] and result.1 == @fields[name].position(kept.stage)
  }

  field = @fields.get(name) else refuse(record.id, :unknown_field(name))
  stage = field.find_stage(kept.stage) else refuse(record.id, :unknown_stage(name, kept.stage))
  if @older_source(field, kept.date, record) is some(source) {
    refuse(record.id, :later_than_source(name, source))
  }

  (field, stage)
}

fn refuse(record: Str, take problem: RecordProblem) -> never {
  fail InvalidRecord { record, problem }
}

// The claims are written in these terms.

// Whether the policy knows every name in a record, its holds make sense, and no copy in it is dated
// later than a source that counts.
internal spec fn Policy.fits<Value: Owned>(self, record: Record<Value>) -> Bool {
  @fits_history(record) and every name, kept in record.fields { @fits_field(record, name, kept) }
}

spec fn Policy.fits_field<Value: Owned>(
  self,
  record: Record<Value>,
  name: Text,
  kept: Kept<Value>,
) -> Bool {
  @has_stage(name, kept.stage) and @is_as_old_as_its_sources(@fields[name], kept.date, record)
}

spec fn Policy.fits_history<Value: Owned>(self, record: Record<Value>) -> Bool {
  (every event in record.events { @events.has(event.name) }) and every hold in record.holds {
    @holds.has(hold.kind) and hold.from <= (hold.until else hold.from)
  }
}

spec fn Policy.has_stage(self, name: Text, stage: Text) -> Bool {
  @fields.get(name) is some(field) and field.position(stage) < field.stages.size
}

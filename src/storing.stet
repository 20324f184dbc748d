// Puts a new value in a field of a record, unless that would lose or leak something.
// dating.stet works out the date from which it ages.
part of policy

import ./fields { Source }
import ./moments { is_as_old, is_later }
import ./problems { CannotStore, StoreProblem }

// Stores a value in the first stage of the named field, in place of whatever was there, and dates
// it `now`. A copy takes the earliest of its sources' dates instead, so it may be undated. But a
// source doesn't count if all that the copy reveals of it is kept for good.
//
// It reduces nothing, even if the value is due at once, so run the record afterward. It's refused
// if it would replace a value that's held at `now` or later, replace a newer value, leave the
// record invalid, or copy detail that's gone or whose time is up. A refusal changes nothing.
pub fn Policy.store<Value: Owned>(
  self,
  edit record: Record<Value>,
  name: Str,
  take value: Value,
  now: Moment,
) fails InvalidRecord | CannotStore {
  spec before = old record

  claim never panics
  claim terminates
  claim succeeds == (@fields.get(name) is some(field) and @may_store(field, before, now))
  claim (fails InvalidRecord) == (@fields.has(name) and not @fits(before))
  claim if fails { identical(record, before) } else { @fits(record) }
  claim identical(record, Record { ..before, fields: record.fields })
  claim every other: Text {
    other == name or identical(record.fields.get(other), before.fields.get(other))
  }

  claim if succeeds {
    record.fields.get(name) is some(kept)
      and kept.stage == @fields[name].stages[0].name
      and identical(kept.value, old value)
      and @is_date_for(@fields[name], before, now, kept.date)
  }

  field = @fields.get(name) else decline(record.id, name, :unknown_field)
  @validate(record)

  // The caller may give a past moment, so a hold that has begun since then has to count too.
  if record.fields.has(name) and field.check_held_from(record.history(), now) {
    decline(record.id, name, :held)
  }

  if @copying_problem(field, record, now) is some(problem) { decline(record.id, name, problem) }

  date = @date_for(field, record, now)
  if @later_copy(field, date, record) is some(other) {
    decline(record.id, name, :later_copy(other))
  }

  if record.fields.get(name) is some(kept) and is_later(kept.date, date) {
    decline(record.id, name, :newer_value)
  }

  record.fields[name] = Kept { stage: field.stages[0].name, value, date }
}

// If the field is a copy that can't be made now, returns what's wrong with the first source at
// fault.
fn Policy.copying_problem<Value: Owned>(
  self,
  field: Field,
  record: Record<Value>,
  now: Moment,
) -> StoreProblem? {
  proved require @fits(record) and follows_its_sources(@fields, field)
  claim (result is none) == @has_its_sources(field, record, now)

  history = record.history()
  for source in field.sources() {
    kept = record.fields.get(source.field) else return :source_absent(source)
    origin = @fields[source.field]
    revealed = origin.position_of(source.stage)
    if origin.position_of(kept.stage) > revealed { return :source_reduced(source) }
    if origin.check_time_up(revealed, history, kept.date, now) { return :source_expired(source) }
  }

  none
}

fn decline(record: Str, field: Str, take problem: StoreProblem) -> never {
  fail CannotStore { record, field, problem }
}

// The claims are written in these terms.

spec fn Policy.may_store<Value: Owned>(
  self,
  field: Field,
  record: Record<Value>,
  now: Moment,
) -> Bool {
  @fits(record)
    and not (record.fields.has(field.name) and field.is_held_from(record.history(), now))
    and @has_its_sources(field, record, now)
    and every name, kept in record.fields {
      // Neither the value that's replaced nor a copy that it dates may be later than the new one.
      if name == field.name or @is_dated_by(@fields[name], field) {
        if @is_dated_by_a_source(field) {
          @is_as_old_as_its_sources(field, kept.date, record)
        } else {
          is_as_old(kept.date, now)
        }
      }
    }
}

spec fn Policy.has_its_sources<Value: Owned>(
  self,
  field: Field,
  record: Record<Value>,
  now: Moment,
) -> Bool {
  every stage in field.stages {
    every source in stage.reveals { @can_copy(source, record, now) }
  }
}

// Whether the record still has a source's detail, and its time isn't up by its own date.
spec fn Policy.can_copy<Value: Owned>(
  self,
  source: Source,
  record: Record<Value>,
  now: Moment,
) -> Bool {
  origin = @fields.get(source.field) else return false
  kept = record.fields.get(source.field) else return false
  origin.position(kept.stage) <= origin.position(source.stage)
    and not source.is_time_up(@fields, record.history(), kept.date, now)
}

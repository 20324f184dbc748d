// Puts a new value in a field of a record, with the date from which it ages.
part of policy

import ./copies { is_dated_by, is_dated_by_a_source, is_kept_for_good, is_time_up }
import ./fields { Source }
import ./moments { is_as_old, is_later }
import ./problems { CannotStore, StoreProblem }

// Stores a value in the first stage of the named field, in place of whatever was there, and dates
// it `now`. A copy takes the earliest of its sources' dates instead, so it may be undated. But a
// source doesn't count if all that the copy reveals of it is kept for good.
//
// It reduces nothing, even if the value is due at once, so run the record afterward. It's refused
// if it would replace a value that's held at `now` or later, replace a newer value, leave the
// record invalid, or copy detail that's gone or whose time is up. A refusal changes nothing.
pub fn Policy.store<Value: Owned>(
  self,
  edit record: Record<Value>,
  name: Str,
  take value: Value,
  now: Moment,
) fails InvalidRecord | CannotStore {
  spec before = old record

  claim never panics
  claim terminates
  claim succeeds == (@fields.get(name) is some(field) and @may_store(field, before, now))
  claim (fails InvalidRecord) == (@fields.has(name) and not @fits(before))
  claim if fails { identical(record, before) } else { @fits(record) }
  claim identical(record, Record { ..before, fields: record.fields })
  claim every other: Text {
    other == name or identical(record.fields.get(other), before.fields.get(other))
  }

  claim if succeeds {
    record.fields.get(name) is some(kept)
      and kept.stage == @fields[name].stages[0].name
      and identical(kept.value, old value)
      and @is_date_for(@fields[name], before, now, kept.date)
  }

  field = @fields.get(name) else decline(record.id, name, :unknown_field)
  @validate(record)

  // The caller may give a past moment, so a hold that has begun since then has to count too.
  if record.fields.has(name) and field.check_held_from(record.history(), now) {
    decline(record.id, name, :held)
  }

  date = @date_for(field, record, now)
  if @later_copy(field, date, record) is some(other) {
    decline(record.id, name, :later_copy(other))
  }

  if record.fields.get(name) is some(kept) and is_later(kept.date, date) {
    decline(record.id, name, :newer_value)
  }

  record.fields[name] = Kept { stage: field.stages[0].name, value, date }
}

// Returns the date for a value that's stored now. Fails if it's a copy that can't be made.
fn Policy.date_for<Value: Owned>(self, field: Field, record: Record<Value>, now: Moment) -> Moment?
    fails CannotStore {
  proved require @fits(record) and follows_its_sources(@fields, field)
  claim succeeds == @has_its_sources(field, record, now)
  claim if succeeds { @is_date_for(field, record, now, result) }

  sources = field.sources()
  history = record.history()
  var date: Moment? = now, is_inherited = false
  for index, source in sources {
    invariant every i in 0..index {
      @can_copy(sources[i], record, now)
        and if not is_kept_for_good(@fields, sources[i]) {
          is_inherited and is_as_old(date, record.fields[sources[i].field].date)
        }
    }

    invariant if is_inherited {
      any i in 0..index {
        not is_kept_for_good(@fields, sources[i]) and date == record.fields[sources[i].field].date
      }
    } else {
      date == now
    }

    kept =
      record.fields.get(source.field) else decline(record.id, field.name, :source_absent(source))
    origin = @fields[source.field]
    revealed = origin.position_of(source.stage)
    if origin.position_of(kept.stage) > revealed {
      decline(record.id, field.name, :source_reduced(source))
    }

    if origin.check_time_up(revealed, history, kept.date, now) {
      decline(record.id, field.name, :source_expired(source))
    }

    if origin.check_kept_for_good(revealed) { continue }
    if not is_inherited or is_later(date, kept.date) { date = kept.date }
    is_inherited = true
  }

  date
}

// Returns another field of the record that takes its date from this one, and is dated later than
// `date`.
fn Policy.later_copy<Value: Owned>(
  self,
  field: Field,
  date: Moment?,
  record: Record<Value>,
) -> Text? {
  proved require @fits(record) and @fields.get(field.name) == field
  claim (result is none) == every name, kept in record.fields {
    if name != field.name and is_dated_by(@fields, @fields[name], field) {
      is_as_old(kept.date, date)
    }
  }

  for name, kept in record.fields {
    if name == field.name or not is_later(kept.date, date) { continue }
    for source in @fields[name].sources() {
      if source.field == field.name
          and not field.check_kept_for_good(field.position_of(source.stage)) {
        return name
      }
    }
  }

  none
}

fn decline(record: Str, field: Str, take problem: StoreProblem) -> never {
  fail CannotStore { record, field, problem }
}

// The claims are written in these terms.

spec fn Policy.may_store<Value: Owned>(
  self,
  field: Field,
  record: Record<Value>,
  now: Moment,
) -> Bool {
  @fits(record)
    and not (record.fields.has(field.name) and field.is_held_from(record.history(), now))
    and @has_its_sources(field, record, now)
    and every name, kept in record.fields {
      // Neither the value that's replaced nor a copy that it dates may be later than the new one.
      if name == field.name or is_dated_by(@fields, @fields[name], field) {
        if is_dated_by_a_source(@fields, field) {
          is_as_old_as_its_sources(@fields, field, kept.date, record)
        } else {
          is_as_old(kept.date, now)
        }
      }
    }
}

spec fn Policy.has_its_sources<Value: Owned>(
  self,
  field: Field,
  record: Record<Value>,
  now: Moment,
) -> Bool {
  every stage in field.stages {
    every source in stage.reveals { @can_copy(source, record, now) }
  }
}

// Whether the record still has a source's detail, and its time isn't up by its own date.
spec fn Policy.can_copy<Value: Owned>(
  self,
  source: Source,
  record: Record<Value>,
  now: Moment,
) -> Bool {
  origin = @fields.get(source.field) else return false
  kept = record.fields.get(source.field) else return false
  origin.position(kept.stage) <= origin.position(source.stage)
    and not is_time_up(@fields, source, record.history(), kept.date, now)
}

// Whether a date is the earliest among the sources that count, or the moment of storing if none
// does.
spec fn Policy.is_date_for<Value: Owned>(
  self,
  field: Field,
  record: Record<Value>,
  now: Moment,
  date: Moment?,
) -> Bool {
  if not is_dated_by_a_source(@fields, field) { return date == now }
  is_as_old_as_its_sources(@fields, field, date, record) and any stage in field.stages {
    any source in stage.reveals {
      not is_kept_for_good(@fields, source)
        and record.fields.get(source.field) is some(kept)
        and kept.date == date
    }
  }
}

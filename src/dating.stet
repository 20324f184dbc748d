// Decides what date a copy has. It's as old as the oldest of its sources that count, and a source
// counts unless its detail is kept for good, since nothing can outlive that.
part of policy

import ./moments { is_as_old, is_later, oldest }

// Returns the date for a value that's stored now, in a record that has all its sources.
fn Policy.date_for<Value: Owned>(
  self,
  field: Field,
  record: Record<Value>,
  now: Moment,
) -> Moment? {
  proved require follows_its_sources(@fields, field)
  proved require every stage in field.stages {
    every source in stage.reveals { record.fields.has(source.field) }
  }

  claim @is_date_for(field, record, now, result)

  sources = field.sources()
  var dates = List<Moment?>()
  for index, source in sources {
    invariant every i in 0..index {
      sources[i].is_kept_for_good(@fields) or dates.has(record.fields[sources[i].field].date)
    }

    invariant every date in dates {
      any i in 0..index {
        not sources[i].is_kept_for_good(@fields) and date == record.fields[sources[i].field].date
      }
    }

    if not source.check_kept_for_good(@fields) { dates.push(record.fields[source.field].date) }
  }

  if dates.is_empty() { now } else { oldest(dates) }
}

// Returns a source of `derived` that counts toward its date, and that's older than `date` in this
// record. A copy with that date would outlive it.
fn Policy.older_source<Value: Owned>(
  self,
  derived: Field,
  date: Moment?,
  record: Record<Value>,
) -> Text? {
  proved require follows_its_sources(@fields, derived)
  claim (result is none) == @is_as_old_as_its_sources(derived, date, record)

  if date is none { return none }
  for stage in derived.stages {
    for source in stage.reveals {
      kept = record.fields.get(source.field) else continue
      if is_later(date, kept.date) and not source.check_kept_for_good(@fields) {
        return source.field
      }
    }
  }

  none
}

// Returns another field of the record that takes its date from this one, and is dated later than
// `date`.
fn Policy.later_copy<Value: Owned>(
  self,
  field: Field,
  date: Moment?,
  record: Record<Value>,
) -> Text? {
  proved require @fits(record) and @fields.get(field.name) == field
  claim (result is none) == every name, kept in record.fields {
    if name != field.name and @is_dated_by(@fields[name], field) { is_as_old(kept.date, date) }
  }

  for name, kept in record.fields {
    if name == field.name or not is_later(kept.date, date) { continue }
    for source in @fields[name].sources() {
      if source.field == field.name and not source.check_kept_for_good(@fields) { return name }
    }
  }

  none
}

// The claims are written in these terms.

// Whether any source counts toward a field's date.
spec fn Policy.is_dated_by_a_source(self, derived: Field) -> Bool {
  any stage in derived.stages {
    any source in stage.reveals { not source.is_kept_for_good(@fields) }
  }
}

// Whether `origin` is one that does.
spec fn Policy.is_dated_by(self, derived: Field, origin: Field) -> Bool {
  any stage in derived.stages {
    any source in stage.reveals {
      source.field == origin.name and not source.is_kept_for_good(@fields)
    }
  }
}

// Whether a date is no later than that of any source that counts, and that the record has.
spec fn Policy.is_as_old_as_its_sources<Value: Owned>(
  self,
  derived: Field,
  date: Moment?,
  record: Record<Value>,
) -> Bool {
  every stage in derived.stages {
    every source in stage.reveals {
      if not source.is_kept_for_good(@fields) and record.fields.get(source.field) is some(kept) {
        is_as_old(date, kept.date)
      }
    }
  }
}

// Whether a date is the earliest among the sources that count, or the moment of storing if none
// does.
spec fn Policy.is_date_for<Value: Owned>(
  self,
  field: Field,
  record: Record<Value>,
  now: Moment,
  date: Moment?,
) -> Bool {
  if not @is_dated_by_a_source(field) { return date == now }
  @is_as_old_as_its_sources(field, date, record) and any stage in field.stages {
    any source in stage.reveals {
      not source.is_kept_for_good(@fields)
        and record.fields.get(source.field) is some(kept)
        and kept.date == date
    }
  }
}

// Rule 8: storing never loses a value that's held, or newer than its replacement.
part of laws

// Storing never loses a value that's held at the moment that it's given or at any later one,
// whichever field it's asked to fill.
pub fn storing_spares_held_values(
  policy: Policy,
  edit record: Record<Text>,
  name: Text,
  value: Text,
  now: Moment,
) {
  claim every other, field in policy.fields {
    every at: Moment {
      if now <= at and (old record).fields.has(other) and is_held_in(field, old record, at) {
        record.fields.get(other) == (old record).fields.get(other)
      }
    }
  }

  policy.store(edit record, name, value, now)
}

// Storing never loses a value to an older one, whatever moment it's given.
pub fn storing_spares_newer_values(
  policy: Policy,
  edit record: Record<Text>,
  name: Text,
  value: Text,
  now: Moment,
) {
  claim every other, was in (old record).fields {
    record.fields.get(other) is some(kept)
      and if was.date is some(date) { kept.date is some(new_date) and date <= new_date }
  }

  policy.store(edit record, name, value, now)
}

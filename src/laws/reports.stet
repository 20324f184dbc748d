// Rule 9: what a run reports is exactly what it changed.
part of laws

import ../policy { Reduction }

// No change goes unreported, and nothing is reported that didn't happen, even if the run fails.
pub fn report_tells_all(
  policy: Policy,
  edit record: Record<Text>,
  now: Moment,
  coarsen: fn(Str, Str, Text) -> Text fails Failed,
) -> List<Reduction> {
  claim succeeds
  claim every name: Text {
    (record.fields.get(name) != (old record).fields.get(name))
      == any each in result { each.field == name }
  }

  claim every each in result {
    each.record == record.id
      and (old record).fields.get(each.field)?.stage == each.from
      and record.fields.get(each.field)?.stage == each.to
  }

  var made = List<Reduction>()
  _ = policy.age_and_report(edit record, now, coarsen, edit made) catch _ {}
  prove every name: Text {
    if record.fields.get(name)?.stage == (old record).fields.get(name)?.stage {
      record.fields.get(name) == (old record).fields.get(name)
    }
  }

  made
}

// Asking for a report makes no difference to a run, so these laws hold for both calls.
pub fn reporting_changes_nothing(
  policy: Policy,
  edit reported: Record<Text>,
  edit plain: Record<Text>,
  now: Moment,
  coarsen: fn(Str, Str, Text) -> Text fails Failed,
) -> Bool {
  proved require identical(reported, plain)
  claim result and reported == plain

  var made = List<Reduction>()
  with_report: Plan? = policy.age_and_report(edit reported, now, coarsen, edit made) catch _ {
    none
  }

  without: Plan? = policy.age(edit plain, now, coarsen) catch _ { none }
  with_report == without
}

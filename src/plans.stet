// Works out what's due for records, without changing them.
part of policy

import ./history { History }
import ./moments { earlier, is_reached }
import ./problems { InvalidRecord }
import ./records { Record }

// Takes one field of one record from the stage `from` to the stage `to`, or removes it if `to` is
// none. A late run may coarsen a field by several stages, and `via` then lists those in between.
pub data Reduction { record: Text, field: Text, from: Text, via: List<Text> = [], to: Text? }

// `next` is the first moment when anything more will be due, once the reductions have been made.
// It's none if nothing ever will. It only holds until the policy, or a record's fields, events or
// holds, are changed.
pub data Plan { reductions: List<Reduction>, next: Moment? }

// Returns what's due at `now`, in the order of the records and their fields.
//
// A reduction names its record only by id, so one that was meant for a record could be applied to
// another with the same id, which may be held. A repeated id is therefore refused.
pub fn Policy.plan<Value: Owned>(self, records: [Record<Value>], now: Moment) -> Plan
    fails InvalidRecord {
  claim never panics
  claim terminates
  claim succeeds
    == (records.all_distinct(record => record.id) and every record in records { @fits(record) })
  claim if succeeds {
    every each in result.reductions {
      any record in records { @is_called_for(each, record, record.history(), now) }
    }
  }

  // Each reduction is listed once for each record that calls for it.
  claim if succeeds {
    every each: Reduction {
      result.reductions.count_of(each)
        == records.count(record => @is_called_for(each, record, record.history(), now))
    }
  }

  claim if succeeds { result.has_no_repeats() }
  claim if succeeds {
    every record in records {
      every _, field in @fields { result.attends_to(field, record, record.history(), now) }
    }
  }

  claim if succeeds and result.next is some(next) {
    now < next and any record in records {
      any _, field in @fields { is_due_again(field, record, record.history(), now, next) }
    }
  }

  var all = Plan { reductions: [], next: none }, ids = Set<Str>()
  for index, record in records {
    invariant every id: Str {
      ids.has(id) == any i in 0..index { records[i].id == id }
    }

    invariant records[..index].all_distinct(each => each.id)
    invariant every i in 0..index { @fits(records[i]) }
    invariant every each in all.reductions {
      any i in 0..index { @is_called_for(each, records[i], records[i].history(), now) }
    }

    invariant every i in 0..index {
      every _, field in @fields { all.attends_to(field, records[i], records[i].history(), now) }
    }

    invariant every each: Reduction {
      all.reductions.count_of(each)
        == records[..index].count(done => @is_called_for(each, done, done.history(), now))
    }

    invariant all.has_no_repeats()

    if not ids.add(record.id) { refuse(record.id, :repeated_id) }
    plan = @plan_record(record, now)
    all.next = earlier(all.next, plan.next)
    all.reductions.append(plan.reductions)
  }

  all
}

// Like `plan`, for one record. Use it to carry on past a record that's refused.
pub fn Policy.plan_record<Value: Owned>(self, record: Record<Value>, now: Moment) -> Plan
    fails InvalidRecord {
  spec past = record.history()

  claim never panics
  claim terminates
  claim fails == not @fits(record)
  claim if succeeds {
    every each in result.reductions { @is_called_for(each, record, past, now) }
  }

  claim if succeeds {
    every each: Reduction {
      result.reductions.count_of(each)
        == if @is_called_for(each, record, past, now) { 1 } else { 0 }
    }
  }

  claim if succeeds { result.has_no_repeats() }
  claim if succeeds {
    every _, field in @fields { result.attends_to(field, record, past, now) }
  }

  claim if succeeds and result.next is some(next) {
    now < next and any _, field in @fields { is_due_again(field, record, past, now, next) }
  }

  // These are the checks of `validate`, with each field's made in its turn, so that it's only
  // looked up once.
  @validate_history(record)

  history = record.history()
  var plan = Plan { reductions: [], next: none }
  for name, kept in record.fields {
    invariant every done, each in record.fields {
      _rest.has(done) or @fits_field(record, done, each)
    }

    invariant every each in plan.reductions { @is_called_for(each, record, history, now) }
    invariant plan.has_no_repeats() and every each in plan.reductions { not _rest.has(each.field) }
    invariant every each: Reduction {
      plan.reductions.count_of(each)
        == if not _rest.has(each.field) and @is_called_for(each, record, history, now) {
          1
        } else {
          0
        }
    }

    invariant every done, field in @fields {
      _rest.has(done) or plan.attends_to(field, record, history, now)
    }

    invariant if plan.next is some(next) {
      now < next and any _, field in @fields { is_due_again(field, record, history, now, next) }
    }

    (field, current) = @validate_field(record, name, kept)
    review = field.review(current, history, kept.date, now)
    plan.next = earlier(plan.next, review.next)
    if review.stage > current {
      plan.reductions.push(reduction(record.id, field, current, review.stage))
    }
  }

  plan
}

fn reduction(record: Str, field: Field, from: Size, to: Size) -> Reduction {
  require from < to <= field.stages.size

  removal = Reduction { record, field: field.name, from: field.stages[from].name, to: none }
  target = field.stages.get(to) else return removal
  Reduction { ..removal, via: field.stages[from + 1..to].map(stage => stage.name), to: target.name }
}

// The claims are written in these terms.

// Whether a reduction takes a field from its present stage to the later one that's due.
internal spec fn Policy.is_called_for<Value: Owned>(
  self,
  reduction: Reduction,
  record: Record<Value>,
  history: History,
  now: Moment,
) -> Bool {
  field = @fields.get(reduction.field) else return false
  (from, to) = (field.position(reduction.from), field.position(reduction.to))
  reduction.record == record.id
    and from == record.stage_of(field)
    and from < to
    and to == field.stage_due(from, history, record.date_of(field), now)
    and (reduction.to is none) == (to == field.stages.size)
    and if reduction.to is none {
      reduction.via.is_empty()
    } else {
      reduction.via == field.stages[from + 1..to].map(stage => stage.name)
    }
}

// A field that was listed twice would be coarsened twice.
internal spec fn Plan.has_no_repeats(self) -> Bool {
  every j in 0..@reductions.size {
    every i in 0..j {
      @reductions[i].record != @reductions[j].record or @reductions[i].field != @reductions[j].field
    }
  }
}

// Whether a plan has any reduction that a field is due, and looks again in time for the one after.
internal spec fn Plan.attends_to<Value: Owned>(
  self,
  field: Field,
  record: Record<Value>,
  history: History,
  now: Moment,
) -> Bool {
  (not field.is_due(record.stage_of(field), history, record.date_of(field), now)
      or any each in @reductions { each.record == record.id and each.field == field.name })
    and every later: Moment {
      if now <= later and is_due_again(field, record, history, now, later) {
        is_reached(@next, later)
      }
    }
}

// Whether a field that's brought up to date at `now` is due another reduction at `later`.
internal spec fn is_due_again<Value: Owned>(
  field: Field,
  record: Record<Value>,
  history: History,
  now: Moment,
  later: Moment,
) -> Bool {
  date = record.date_of(field)
  field.is_due(field.stage_due(record.stage_of(field), history, date, now), history, date, later)
}

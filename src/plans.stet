// Works out what's due for records, without changing them.
part of policy

import ./fields { earlier }
import ./history { History }
import ./problems { InvalidRecord, RecordProblem }
import ./records { Record }

// Takes one field of one record from the stage `from` to the stage `to`, or removes it if `to` is
// none. A late run may coarsen a field by several stages, and `via` then lists those in between.
pub data Reduction { record: Text, field: Text, from: Text, via: List<Text> = [], to: Text? }

// `next` is the first moment when anything more will be due, once the reductions have been made.
// It's none if nothing ever will. It only holds until a record's fields, events or holds are
// changed.
pub data Plan { reductions: List<Reduction>, next: Moment? }

// Returns what's due at `now`, in the order of the records and their fields.
pub fn Policy.plan<Value: Owned>(self, records: [Record<Value>], now: Moment) -> Plan
    fails InvalidRecord {
  var all = Plan { reductions: [], next: none }
  for record in records {
    plan = @plan_record(record, now)
    all.next = earlier(all.next, plan.next)
    all.reductions.append(plan.reductions)
  }

  all
}

// Like `plan`, for one record. Use it to carry on past a record that's refused.
pub fn Policy.plan_record<Value: Owned>(self, record: Record<Value>, now: Moment) -> Plan
    fails InvalidRecord {
  if history_problem(self, record) is some(problem) { refuse(record.id, problem) }

  history = History(record.events, record.holds)
  var plan = Plan { reductions: [], next: none }
  for name, kept in record.fields {
    field = @fields.get(name) else refuse(record.id, :unknown_field(name))
    current = field.find_stage(kept.stage) else refuse(record.id, :unknown_stage(name, kept.stage))
    review = field.review(current, history, now)
    plan.next = earlier(plan.next, review.next)
    if review.stage > current {
      plan.reductions.push(reduction(record.id, field, current, review.stage))
    }
  }

  plan
}

fn reduction(record: Str, field: Field, from: Size, to: Size) -> Reduction {
  require from < to <= field.stages.size

  removal = Reduction { record, field: field.name, from: field.stages[from].name, to: none }
  target = field.stages.get(to) else return removal
  Reduction { ..removal, via: field.stages[from + 1..to].map(stage => stage.name), to: target.name }
}

fn history_problem<Value: Owned>(policy: Policy, record: Record<Value>) -> RecordProblem? {
  for event in record.events {
    if not policy.events.has(event.name) { return :unknown_event(event.name) }
  }

  for hold in record.holds {
    if not policy.holds.has(hold.kind) { return :unknown_hold(hold.kind) }
    if hold.until is some(until) and until < hold.from { return :backward_hold(hold.kind) }
  }

  none
}

fn refuse(record: Str, take problem: RecordProblem) -> never {
  fail InvalidRecord { record, problem }
}

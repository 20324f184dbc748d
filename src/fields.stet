// A field's stages, and the decision about which of them it should be in.
//
// Where both the code and the claims ask a question, it has one name. The spec function, such as
// `is_time_up`, defines the answer, and the code's `check_time_up` is proved to give it. Keep the
// two apart, or one slip could change both.
import ./history { History }
import ./holds { check_held_from, first_free, is_held }
import ./limits { Limit }
import ./moments { earlier, is_as_old, is_reached }

// One level of detail. It ends when any of its limits expires, or any limit of a later stage does,
// since finer detail gives away the coarser. With no such limits, it lasts forever.
//
// If the field is derived from others, `reveals` says which of their detail can be learned from it
// at this stage.
pub data Stage { name: Text, limits: List<Limit>, reveals: List<Source> = [] }

// The detail that another field has at one of its stages.
pub data Source { field: Text, stage: Text }

Source is Shown {
  fn text(self) -> Text { "{@field} ({@stage})" }
}

// The stages go from the most detailed to the least, and the field is removed when the last ends.
//
// Both lists name kinds of hold, during which the field isn't reduced. Its clocks keep running
// under those in `held_by`, and stop under those in `paused_by`. `held_by` has no default, so that
// a new field isn't left out of a legal hold by accident.
//
// The field still counts as held for `grace` after each of those holds is released, but its clocks
// run during that time.
pub data Field {
  name: Text,
  stages: List<Stage>,
  held_by: List<Text>,
  paused_by: List<Text> = [],
  grace: Duration = 0s,
}

internal fn Field.find_stage(self, name: Str) -> Size? {
  claim if result is some(stage) { stage < @stages.size }

  @stages.find_where(stage => stage.name == name)
}

// Returns the position of a stage that's named in a policy or a record which has been checked.
internal fn Field.position_of(self, name: Text) -> Size {
  claim result == @position(name) and result < @stages.size

  @find_stage(name) else panic("the policy and the record were checked")
}

internal fn Field.heeds(self, kind: Text) -> Bool { @held_by.has(kind) or @paused_by.has(kind) }

// Whether the field is held at `from`, or at any later moment.
internal fn Field.check_held_from(self, history: History, from: Moment) -> Bool {
  claim result == @is_held_from(history, from)

  check_held_from(history.holds, @held_by + @paused_by, @grace, from)
}

// Returns all that any of the field's stages reveals.
internal fn Field.sources(self) -> List<Source> {
  claim every source in result {
    any stage in @stages { stage.reveals.has(source) }
  }

  claim every stage in @stages {
    every source in stage.reveals { result.has(source) }
  }

  @stages.flat_map(stage => stage.reveals)
}

// Returns all the limits that can end a stage.
internal fn Field.limits_on(self, stage: Size) -> List<Limit> {
  require stage <= @stages.size
  claim every limit in result {
    any i in stage..@stages.size { @stages[i].limits.has(limit) }
  }

  claim every i in stage..@stages.size {
    every limit in @stages[i].limits { result.has(limit) }
  }

  @stages[stage..].flat_map(each => each.limits)
}

// `stage` is a position among the field's stages, or their number if it's to be removed.
internal data Review { stage: Size, next: Moment? }

// Decides which stage a field that's in `current` should be in now, and when it's to leave that
// one.
internal fn Field.review(
  self,
  current: Size,
  history: History,
  date: Moment?,
  now: Moment,
) -> Review {
  require current <= @stages.size
  claim result.stage == @stage_due(current, history, date, now)
  claim if result.next is some(next) { now < next and @is_due(result.stage, history, date, next) }
  claim every later: Moment {
    if now <= later and @is_due(result.stage, history, date, later) {
      is_reached(result.next, later)
    }
  }

  kinds = @held_by + @paused_by
  is_free = first_free(history.holds, kinds, @grace, now) == now

  // `end` is the earliest expiry among the stages from `stage` on.
  var stage = @stages.size, end: Moment? = none
  while stage > current {
    invariant every at: Moment { is_reached(end, at) == @is_time_up(stage, history, date, at) }
    invariant not (is_free and is_reached(end, now))

    expiry = @stages[stage - 1].expiry(history, date, @paused_by)
    if is_free and expiry is some(moment) and moment <= now { break }
    end = earlier(end, expiry)
    stage -= 1
  }

  deadline = end else return Review { stage, next: none }
  Review { stage, next: first_free(history.holds, kinds, @grace, max(deadline, now)) }
}

// Whether no limit can ever end a stage.
internal fn Field.check_kept_for_good(self, stage: Size) -> Bool {
  require stage <= @stages.size
  claim result == @is_kept_for_good(stage)

  @stages[stage..].all(each => each.limits.is_empty())
}

// The same, for the stage that a source names among a policy's fields.
internal fn Source.check_kept_for_good(self, fields: Map<Text, Field>) -> Bool {
  proved require fields.get(@field) is some(origin) and origin.position(@stage) < origin.stages.size
  claim result == @is_kept_for_good(fields)

  origin = fields[@field]
  origin.check_kept_for_good(origin.position_of(@stage))
}

// Whether a limit that ends a stage has expired, even if a hold keeps the field there.
internal fn Field.check_time_up(
  self,
  stage: Size,
  history: History,
  date: Moment?,
  now: Moment,
) -> Bool {
  require stage <= @stages.size
  claim result == @is_time_up(stage, history, date, now)

  for each in @stages[stage..] {
    if each.expiry(history, date, @paused_by) is some(end) and end <= now { return true }
  }

  false
}

fn Stage.expiry(self, history: History, date: Moment?, paused_by: [Text]) -> Moment? {
  claim every at: Moment {
    is_reached(result, at) == @has_expired(history, date, paused_by, at)
  }

  var end: Moment? = none
  for limit in @limits { end = earlier(end, limit.expiry(history, date, paused_by)) }

  end
}

// The claims are written in these terms.

// Whether one of the stage's own limits has expired.
internal spec fn Stage.has_expired(
  self,
  history: History,
  date: Moment?,
  paused_by: [Text],
  at: Moment,
) -> Bool {
  any limit in @limits { limit.has_expired(history, date, paused_by, at) }
}

// Whether the field is under a hold, or in its grace after one.
internal spec fn Field.is_held(self, history: History, at: Moment) -> Bool {
  is_held(history.holds, @held_by, @grace, at) or is_held(history.holds, @paused_by, @grace, at)
}

// Whether the field is held at `from`, or at any later moment.
internal spec fn Field.is_held_from(self, history: History, from: Moment) -> Bool {
  any at: Moment { from <= at and @is_held(history, at) }
}

// Whether a limit on a stage, or on a later one, has expired, whatever holds are in force.
internal spec fn Field.is_time_up(
  self,
  stage: Size,
  history: History,
  date: Moment?,
  at: Moment,
) -> Bool {
  any i in stage..@stages.size { @stages[i].has_expired(history, date, @paused_by, at) }
}

internal spec fn Field.is_due(
  self,
  stage: Size,
  history: History,
  date: Moment?,
  at: Moment,
) -> Bool {
  @is_time_up(stage, history, date, at) and not @is_held(history, at)
}

// The stage that a field should be in at a given time, if it was in `current`.
internal spec fn Field.stage_due(
  self,
  current: Size,
  history: History,
  date: Moment?,
  at: Moment,
) -> Size {
  decreases @stages.size - current
  claim current <= result <= max(current, @stages.size)
  claim if @is_held(history, at) {
    result == current
  } else {
    every stage in current..@stages.size {
      (stage < result) == @is_time_up(stage, history, date, at)
    }
  }

  if @is_due(current, history, date, at) {
    @stage_due(current + 1, history, date, at)
  } else {
    current
  }
}

// Whether there's no limit on a stage, or on a later one.
internal spec fn Field.is_kept_for_good(self, stage: Size) -> Bool {
  every i in stage..@stages.size { @stages[i].limits.size == 0 }
}

// These two ask the same of the stage that a source names among a policy's fields.
internal spec fn Source.is_kept_for_good(self, fields: Map<Text, Field>) -> Bool {
  origin = fields.get(@field) else return true
  origin.is_kept_for_good(origin.position(@stage))
}

internal spec fn Source.is_time_up(
  self,
  fields: Map<Text, Field>,
  history: History,
  date: Moment?,
  at: Moment,
) -> Bool {
  fields.get(@field) is some(origin)
    and origin.is_time_up(origin.position(@stage), history, date, at)
}

// The position of a stage, where none stands for removal and comes last.
internal spec fn Field.position(self, name: Text?) -> Size {
  @stages.find_where(stage => name == stage.name) else @stages.size
}

internal spec fn Field.has_distinct_stages(self) -> Bool {
  every i in 0..@stages.size {
    every j in i + 1..@stages.size { @stages[i].name != @stages[j].name }
  }
}

// A value's time is never up later than a younger one's.
internal proof fn older_is_up_first(
  field: Field,
  stage: Size,
  history: History,
  date: Moment?,
  younger: Moment?,
  at: Moment,
) {
  claim if is_as_old(date, younger) and field.is_time_up(stage, history, younger, at) {
    field.is_time_up(stage, history, date, at)
  }
}

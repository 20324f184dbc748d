// Why a policy, a record or a new value is refused.
import ./fields { Source }
import ./limits { Limit }

pub data InvalidPolicy { problems: List<PolicyProblem> }

pub type PolicyProblem =
  | repeated_field(field: Text)
  | no_stages(field: Text)
  | repeated_stage(field: Text, stage: Text)
  | negative_limit(field: Text, stage: Text)
  | undeclared_event(field: Text, event: Text)
  | undeclared_hold(field: Text, kind: Text)
  | unused_hold(kind: Text)
  | cut_short(field: Text, stage: Text, later_stage: Text)
  | unknown_source(field: Text, source: Source)
  | outlives_source(field: Text, stage: Text, source: Source, limit: Limit)
  | held_without_source(field: Text, source: Text, kind: Text)
  | paused_without_source(field: Text, source: Text, kind: Text)
  | negative_grace(field: Text)
  | longer_grace(field: Text, source: Text)

InvalidPolicy is Shown {
  fn text(self) -> Text { @problems.map(problem => "{problem}").join("; ") }
}

PolicyProblem is Shown {
  fn text(self) -> Text {
    match self {
      :repeated_field(field) => "there's more than one field named {field}"
      :no_stages(field) => "{field} has no stages"
      :repeated_stage(field, stage) => "{field} has more than one stage named {stage}"
      :negative_limit(field, stage) => "{field} ({stage}) has a negative limit"
      :undeclared_event(field, event) => "{field} names the undeclared event {event}"
      :undeclared_hold(field, kind) => "{field} names the undeclared hold {kind}"
      :unused_hold(kind) => "no field names the hold {kind}, so it would protect nothing"
      :cut_short(field, stage, later_stage) => "{field} ({stage}) can't last as long as it says, since the later stage {later_stage} ends sooner"
      :unknown_source(field, source) => "{field} reveals {source}, which isn't in the policy"
      :outlives_source(field, stage, source, limit) =>
        "{field} ({stage}) can outlive {source}, which ends {limit}"
      :held_without_source(field, source, kind) =>
        "the hold {kind} keeps {field}, but not its source {source}"
      :paused_without_source(field, source, kind) =>
        "the hold {kind} pauses {field}, but not its source {source}"
      :negative_grace(field) => "{field} has a negative grace"
      :longer_grace(field, source) => "{field} has a longer grace than its source {source}"
    }
  }
}

// It names the record, and never holds a field's value, so that a log doesn't become another copy.
pub data InvalidRecord { record: Text, problem: RecordProblem }

pub type RecordProblem =
  | unknown_field(field: Text)
  | unknown_stage(field: Text, stage: Text)
  | unknown_event(event: Text)
  | unknown_hold(kind: Text)
  | backward_hold(kind: Text)
  | repeated_id
  | later_than_source(field: Text, source: Text)

InvalidRecord is Shown {
  fn text(self) -> Text { "record {@record}: {@problem}" }
}

RecordProblem is Shown {
  fn text(self) -> Text {
    match self {
      :unknown_field(field) => "the policy has no field {field}"
      :unknown_stage(field, stage) => "{field} has no stage {stage}"
      :unknown_event(event) => "the policy doesn't declare the event {event}"
      :unknown_hold(kind) => "the policy doesn't declare the hold {kind}"
      :backward_hold(kind) => "the hold {kind} ends before it begins"
      :repeated_id => "the id is repeated"
      :later_than_source(field, source) => "{field} is dated later than its source {source}"
    }
  }
}

// Like InvalidRecord, it never holds a value.
pub data CannotStore { record: Text, field: Text, problem: StoreProblem }

pub type StoreProblem =
  | unknown_field
  | held
  | source_absent(source: Source)
  | source_reduced(source: Source)
  | source_expired(source: Source)
  | later_copy(field: Text)
  | newer_value

CannotStore is Shown {
  fn text(self) -> Text { "record {@record}: can't store {@field}, since {@problem}" }
}

StoreProblem is Shown {
  fn text(self) -> Text {
    match self {
      :unknown_field => "the policy has no such field"
      :held => "its present value is held then or later, by a hold or a grace"
      :source_absent(source) => "the record doesn't have its source {source.field}"
      :source_reduced(source) => "its source {source.field} is past the stage {source.stage}"
      :source_expired(source) => "the time is up for its source {source}"
      :later_copy(field) => "its copy {field} would be dated later"
      :newer_value => "its present value has a later date"
    }
  }
}

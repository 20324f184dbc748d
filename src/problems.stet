// Why a policy is refused.

pub data InvalidPolicy { problems: List<PolicyProblem> }

pub type PolicyProblem =
  | repeated_field(field: Text)
  | no_stages(field: Text)
  | repeated_stage(field: Text, stage: Text)
  | negative_limit(field: Text, stage: Text)
  | undeclared_event(field: Text, event: Text)
  | undeclared_hold(field: Text, kind: Text)
  | unused_hold(kind: Text)
  | cut_short(field: Text, stage: Text, later_stage: Text)

InvalidPolicy is Shown {
  fn text(self) -> Text { @problems.map(problem => "{problem}").join("; ") }
}

PolicyProblem is Shown {
  fn text(self) -> Text {
    match self {
      :repeated_field(field) => "there's more than one field named {field}"
      :no_stages(field) => "{field} has no stages"
      :repeated_stage(field, stage) => "{field} has more than one stage named {stage}"
      :negative_limit(field, stage) => "{field} ({stage}) has a negative limit"
      :undeclared_event(field, event) => "{field} names the undeclared event {event}"
      :undeclared_hold(field, kind) => "{field} names the undeclared hold {kind}"
      :unused_hold(kind) => "no field names the hold {kind}, so it would protect nothing"
      :cut_short(field, stage, later_stage) => "{field} ({stage}) can't last as long as it says, since the later stage {later_stage} ends sooner"
    }
  }
}

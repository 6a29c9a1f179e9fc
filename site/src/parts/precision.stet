// An ingredient's step and tolerance, as the planner and the sheet show them.
import fields
import ../rules/recipe { Portion }
import ../words { grams }

pub data Precision { step: Int, is_small: Bool, slack: Int, is_widened: Bool }
pub Precision is fields.Fields

pub fn precision_of(portion: Portion) -> Precision {
  Precision {
    step: portion.scale.step(),
    is_small: portion.scale is :small(_),
    slack: portion.slack,
    is_widened: portion.is_widened,
  }
}

pub view StepCell(precision: Precision) {
  {grams(precision.step)}
  if precision.is_small { <small class="muted">" small scale"</small> }
}

pub view ToleranceCell(precision: Precision) {
  slack = grams(precision.slack)

  if precision.is_widened { <b>"±{slack}*"</b> } else { "±{slack}" }
}

pub view WidenedNote(portions: [Portion]) {
  if portions.any(portion => portion.is_widened) {
    <small class="widened-note muted">"* Widened to one step of its scale."</small>
  }
}

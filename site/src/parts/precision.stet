// An ingredient's step and tolerance, as the planner and the sheet show them.
import ../rules/recipe { Portion }
import ../words { grams }

pub view StepCell(step: Int, is_small: Bool) {
  {grams(step)}
  if is_small { <small class="muted">" small scale"</small> }
}

pub view ToleranceCell(slack: Int, is_widened: Bool) {
  if is_widened { <b>"±{grams(slack)}*"</b> } else { "±{grams(slack)}" }
}

pub view WidenedNote(portions: [Portion]) {
  if portions.any(portion => portion.is_widened) {
    <small class="widened-note muted">"* Widened to one step of its scale."</small>
  }
}

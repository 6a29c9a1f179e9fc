// What the cook is asked to pour, on which scale, and why if it isn't just what's due.
import icons { Icon }
import ../parts/swatch { Swatch }
import ../rules/batch { Batch }
import ../rules/pantry { Lot }
import ../rules/recipe { Portion }
import ../words { grams, scale_name }

pub view Ask(batch: Batch, line: Size, portion: Portion, lot: Lot?, ask: Size) {
  live entry = batch.recipe.lines[line]

  <div class="target" aria-live="polite">
    <h2>
      <Swatch color={@entry.color}/>
      if portion.poured > 0 { "Top up {@entry.ingredient}" } else { {@entry.ingredient} }
    </h2>
    <span>
      <strong class="ask">{grams(ask)}</strong>
      if ask < portion.due() { " of {grams(portion.due())}" }
    </span>
    if not batch.scales.is_plain() {
      <div class="which-scale">
        <Icon name={icons.scale}/>
        "On the {scale_name(portion.scale)}, in steps of {grams(portion.scale.step())}"
      </div>
    }
    <p class="muted">
      if batch.redo_for(line) is not none {
        "Type what really went in, and pour only if nothing did. "
      } else {
        "Zero the scale, then pour. "
      }
      {describe_ask(portion, lot, ask)}
    </p>
  </div>
}

fn describe_ask(portion: Portion, lot: Lot?, ask: Size) -> Text {
  (lowest, highest) = portion.on_target()
  range = "From {lowest.with_commas()} to {grams(highest)} is on target."
  if ask == portion.due() { return range }
  if ask > portion.due() {
    return "That uses up this lot, with {grams(ask - portion.due())} extra. {range}"
  }

  (why, whence) = match lot.map(source => source.left - ask) {
    some(0) => ("That empties this lot", "from another")
    some(left) if left < portion.scale.step() =>
      ("That leaves less than a step in this lot", "from another")
    else => ("That's the most that the small scale takes", "after it")
  }

  if not portion.is_short_after(ask) { return "{why}, and it's close enough. {range}" }
  "{why}, and the other {grams(portion.due() - ask)} will come {whence}."
}

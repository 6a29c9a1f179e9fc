// What the cook is told after an overpour, whether or not it can be rescued.
import icons { Icon }
import ../parts/swatch { Swatch }
import ../rules/batch { Batch, Pour }
import ../rules/weighing { Weighing }
import ../words { grams, kilos }

// Returns the latest pour, if it's the one that made the batch grow.
pub fn latest_overpour(batch: Batch) -> Pour? {
  pour = try batch.pours.last()
  if batch.size() > pour.size_before { pour } else { none }
}

fn describe(overpour: Pour, weighing: Weighing) -> Text {
  before = Weighing { ..weighing, size: overpour.size_before }.portions()[overpour.line]
  "{overpour.source.product.ingredient} went {grams(before.poured - before.target)} over."
}

pub view Rescue(overpour: Pour, weighing: Weighing) {
  <div class="rescue" role="status">
    <h2>
      <Icon name={icons.life_buoy}/>
      "Rescued: {kilos(overpour.size_before)} becomes {kilos(weighing.size)}"
    </h2>
    <p>
      "{describe(overpour, weighing)} This is the smallest batch that has everything in proportion."
    </p>
    <ul class="changes">
      for i, portion in weighing.portions() key i {
        if portion.due() == 0 { continue }
        line = weighing.recipe.lines[i]
        <li class.top-up={portion.poured > 0}>
          <Swatch color={line.color}/>
          if portion.poured > 0 {
            "Top up {line.ingredient} by {grams(portion.due())}"
          } else {
            "{line.ingredient} now {grams(portion.target)}"
          }
        </li>
      }
    </ul>
    <ul class="checks">
      <li><Icon name={icons.check}/>"Fits the {kilos(weighing.capacity)} kettle"</li>
      <li><Icon name={icons.check}/>"Approved stock covers it"</li>
    </ul>
  </div>
}

// A batch is held after an overpour or an unapproved lot, or when stock, an approval or the kettle
// has changed under it. `children` are the ways out that every hold has.
pub view Hold(overpour: Pour?, weighing: Weighing, children: view()) {
  <div class="work card hold" role="alert">
    <h2><Icon name={icons.hand}/>"Don't pour any more"</h2>
    if overpour is some(pour) and not weighing.has_unapproved {
      <p>
        "{describe(pour, weighing)} The smallest batch that has everything in proportion is {kilos(weighing.size)}."
      </p>
    }
    if weighing.has_unapproved {
      <p class="cause">
        "A lot that wasn't approved has gone in, so this batch can't be finished for bottling."
      </p>
    } else if weighing.advice() is :kettle_too_small {
      <p class="cause">
        "With its tolerance, the batch needs room for {kilos(weighing.room_needed())}. The kettle holds {kilos(weighing.capacity)}."
      </p>
    } else {
      <Shortfalls weighing={weighing}/>
    }
    <p class="muted">
      "If the last reading was mistyped, fix it. If the batch can't go on, stop it, and its sheet will still list what went in."
    </p>
    <div class="row">children()</div>
  </div>
}

view Shortfalls(weighing: Weighing) {
  for i, line in weighing.recipe.lines key i {
    if weighing.shortfall(i) == 0 { continue }
    step = weighing.scales[i].step()
    counted = if step == 1 { "" } else { " in whole steps of {grams(step)}" }
    <p class="cause">
      <Swatch color={line.color}/>
      "{line.ingredient} is {grams(weighing.shortfall(i))} short. It needs {grams(weighing.portions()[i].due())}, and approved lots have {grams(weighing.stock[i])}{counted}."
    </p>
  }
  <p>
    "The batch goes on as soon as you " <a href="/stock">"receive a lot"</a> " or "
    <a href="/halal">"update the halal list"</a> " to cover it."
  </p>
}

// Which lot a pour comes from.
import icons { Icon }
import locale
import ../clock
import ../rules/batch { Batch }
import ../rules/pantry { Lot }
import ../rules/scales { Step }
import ../store
import ../words { grams, standing_label }

// The lots that a line can be poured from, and the one that its form is on. That's the cook's
// choice, or else the lot of a struck reading, or else the one that's open, or else the oldest.
pub helper lots_for_pour(batch: Batch, line: Size, step: Step) {
  pub live ingredient = batch.recipe.lines[line].ingredient
  pub live offered = store.kitchen.pantry.weighable(@ingredient, clock.today, step)

  // This is settled when the form opens. If the lot then stops being offered, the cook has to
  // choose another, or the pour could be recorded against a lot that it didn't come from.
  var usual_id = open_or_oldest(batch, line, @offered)?.id

  live id = batch.chosen_lots.get(line) else batch.redo_for(line)?.source.lot_id else @usual_id
  pub live current = @offered.first_where(lot => lot.id == @id)
}

fn open_or_oldest(batch: Batch, line: Size, offered: [Lot]) -> Lot? {
  open_id = batch.pours.last_where(pour => pour.line == line)?.source.lot_id
  offered.first_where(lot => lot.id == open_id) else offered.first()
}

pub view LotChoice(lots: lots_for_pour, on.choose: Size) {
  live pantry = store.kitchen.pantry

  <fieldset class="tiles lots">
    <legend class="sr-only">"Lot"</legend>
    for lot in lots.offered key lot.id {
      approval = @pantry.approvals.get(lot.product) else continue
      <label class="tile">
        // Pressing the lot that the form started on is a choice too, but sends no change.
        <input
          type="radio"
          name="lot"
          aria-label="Lot {lot.code}"
          checked={lots.current?.id == lot.id}
          on.click={on.choose(lot.id)}
        />
        <span class="lot-line">
          <strong>{lot.code}</strong><span>"{grams(lot.left)} left"</span>
        </span>
        <small>
          <Icon name={icons.shield_check}/>
          "{lot.product.supplier}, halal to {locale.date(approval.valid_until)}"
        </small>
      </label>
    }
  </fieldset>
  for lot in @pantry.withheld(lots.ingredient, clock.today) key lot.id {
    <p class="withheld">
      <Icon name={icons.ban}/>
      "Don't use {lot.code} from {lot.product.supplier}. {standing_label(@pantry.lot_standing(lot, clock.today))}."
    </p>
  }
}

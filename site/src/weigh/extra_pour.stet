// A pour that the page didn't ask for, such as more of an ingredient that's done. It's in the
// kettle all the same, so it has to be on the sheet.
import time { Date }
import ./reading { RecountBeforePour, RecountButton, check_reading, recount_offer }
import ../clock
import ../parts/form_dialog { FormDialog }
import ../rules/batch { Batch }
import ../rules/kitchen { ReadingKind }
import ../rules/pantry { Lot, Pantry, Standing }
import ../store
import ../words { grams, read_grams, standing_label }

data Choice { line: Size, lot: Lot, standing: Standing }

fn Choice.is_approved(self) -> Bool { @standing == :approved }

pub view ExtraPourDialog(batch: Batch, on.close) {
  // If another tab records a reading while this is open, the form is refused.
  var seen = batch
  var lot_id: Size? = none
  var typed = ""

  live choices = choices_for(@seen, store.kitchen.pantry, clock.today, @lot_id)
  live chosen = @choices.first_where(choice => choice.lot.id == @lot_id)
  live recount = recount_offer(@chosen?.lot, read_grams(@typed))

  fn problem() -> Text? {
    _ = check_reading(@typed, @chosen?.lot) catch mistake { return mistake.message }
    none
  }

  fn save() {
    choice = @chosen else return
    reading = read_grams(@typed) else return
    kind: ReadingKind = if choice.is_approved() { :extra } else { :unapproved_extra }
    _ = store.record(@seen, choice.line, choice.lot.id, reading, kind)
    on.close()
  }

  // A recount marks its lot's readings, which mustn't pass for another tab's change to the batch.
  fn catch_up_with_recount() {
    now = store.kitchen.batch else return
    if (now.pours.size, now.struck.size) == (@seen.pours.size, @seen.struck.size) { @seen = now }
  }

  <FormDialog
    title="What else went in?"
    accept="Add to the batch"
    problem={problem()}
    on.save={save()}
    on.close={on.close()}
  >
    <p>"Pour nothing for this. It's for what's already in the kettle, but not yet recorded."</p>
    <label>
      "From"
      <select value={edit @lot_id}>
        <option value="">"Choose a lot"</option>
        <Options choices={@choices.filter(choice => choice.is_approved())}/>
        if @choices.any(choice => not choice.is_approved()) {
          <optgroup label="Not approved">
            <Options choices={@choices.filter(choice => not choice.is_approved())}/>
          </optgroup>
        }
      </select>
    </label>
    <label>"Grams that went in" <input inputmode="numeric" value={edit @typed}/></label>
    if @recount.short_lot is some(lot) {
      <div class="row">
        <span>"The list has only {grams(lot.left)} of it."</span>
        <RecountButton offer={@recount}/>
      </div>
    }
    if @chosen is some(choice) and not choice.is_approved() {
      <p class="alert warning">
        "{choice.lot.code} isn't approved. With this on its record, the batch can be stopped, but never finished."
      </p>
    }
    <p class="muted">
      "Only lots of this recipe's ingredients are listed. If anything else went in, stop the batch, and give that as the reason."
    </p>
  </FormDialog>
  <RecountBeforePour offer={@recount} on.close={catch_up_with_recount()}/>
}

view Options(choices: [Choice]) {
  for choice in choices key choice.lot.id {
    lot = choice.lot
    reason = if choice.is_approved() { "" } else { " ({standing_label(choice.standing)})" }
    <option value="{lot.id}">
      "{lot.product.ingredient}, lot {lot.code} from {lot.product.supplier}{reason}"
    </option>
  }
}

// An empty lot is listed if the batch has a reading from it, since more may have been scraped out,
// or if it's the chosen one, which a recount may just have emptied.
fn choices_for(batch: Batch, pantry: Pantry, day: Date, chosen_id: Size?) -> List<Choice> {
  read_from = Set.of((batch.pours + batch.struck).map(pour => pour.source.lot_id))
  var choices = List<Choice>()
  for line, entry in batch.recipe.lines {
    for lot in pantry.lots {
      if lot.product.ingredient != entry.ingredient { continue }
      if lot.left == 0 and not read_from.has(lot.id) and lot.id != chosen_id { continue }
      choices.push(Choice { line, lot, standing: pantry.lot_standing(lot, day) })
    }
  }

  choices
}

// A pour that the page didn't ask for, such as more of an ingredient that's done. It's in the
// kettle all the same, so it has to be on the sheet.
import time { Date }
import ../parts/form_dialog { FormDialog }
import ../rules/batch { Batch }
import ../rules/pantry { Lot, Pantry, Standing }
import ../store
import ../words { grams, read_grams, standing_label }

pub view ExtraPourButton(batch: Batch) {
  // The batch as it was when the form was opened.
  var asked_about: Batch? = none

  <button on.click={@asked_about = batch}>"More went in"</button>
  if @asked_about is some(seen) {
    <ExtraPourDialog batch={seen} on.close={@asked_about = none}/>
  }
}

data Choice { line: Size, lot: Lot, standing: Standing }

fn Choice.is_approved(self) -> Bool { @standing == :approved }

view ExtraPourDialog(batch: Batch, on.close) {
  var lot_id = ""
  var typed = ""

  live choices = choices_for(batch, store.kitchen.pantry, store.today)
  live chosen = @choices.first_where(choice => "{choice.lot.id}" == @lot_id)

  fn problem() -> Text? {
    choice = @chosen else return "Choose the lot that you poured from."
    reading = read_grams(@typed) else return "Enter whole grams, such as 4500."
    if reading <= choice.lot.left { return none }
    "{choice.lot.code} has only {grams(choice.lot.left)} left. Recount it under Stock."
  }

  fn save() {
    choice = @chosen else return
    reading = read_grams(@typed) else return
    _ = store.record_extra(batch, choice.line, choice.lot.id, reading, choice.is_approved())
    on.close()
  }

  <FormDialog
    title="What else went in?"
    accept="Add to the batch"
    problem={problem()}
    on.save={save()}
    on.close={on.close()}
  >
    <p>"Pour nothing for this. It's for what's already in the kettle, but not yet recorded."</p>
    <label>
      "From"
      <select value={edit @lot_id}>
        <option value="">"Choose a lot"</option>
        <Options choices={@choices.filter(choice => choice.is_approved())}/>
        if @choices.any(choice => not choice.is_approved()) {
          <optgroup label="Not approved">
            <Options choices={@choices.filter(choice => not choice.is_approved())}/>
          </optgroup>
        }
      </select>
    </label>
    <label>"Grams that went in" <input inputmode="numeric" value={edit @typed}/></label>
    if @chosen is some(choice) and not choice.is_approved() {
      <p class="alert warning">
        "{choice.lot.code} isn't approved. With this on its record, the batch can be stopped, but never finished."
      </p>
    }
    <p class="muted">
      "Only lots of this recipe's ingredients are listed. If anything else went in, stop the batch, and give that as the reason."
    </p>
  </FormDialog>
}

view Options(choices: [Choice]) {
  for choice in choices key choice.lot.id {
    lot = choice.lot
    reason = if choice.is_approved() { "" } else { " ({standing_label(choice.standing)})" }
    <option value="{lot.id}">
      "{lot.product.ingredient}, lot {lot.code} from {lot.product.supplier}{reason}"
    </option>
  }
}

fn choices_for(batch: Batch, pantry: Pantry, day: Date) -> List<Choice> {
  var choices = List<Choice>()
  for line, entry in batch.recipe.lines {
    for lot in pantry.offered(entry.ingredient, day) + pantry.withheld(entry.ingredient, day) {
      choices.push(Choice { line, lot, standing: pantry.lot_standing(lot, day) })
    }
  }

  choices
}

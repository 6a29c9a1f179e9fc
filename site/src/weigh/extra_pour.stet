// A pour that the page didn't ask for, such as more of an ingredient that's done. It's in the
// kettle all the same, so it has to be on the sheet.
import time { Date }
import ../parts/form_dialog { FormDialog }
import ../rules/batch { Batch }
import ../rules/pantry { Lot, Pantry }
import ../store
import ../words { grams, read_grams }

pub view ExtraPourButton(batch: Batch) {
  // The batch as it was when the form was opened.
  var asked_about: Batch? = none

  <button on.click={@asked_about = batch}>"More went in"</button>
  if @asked_about is some(seen) {
    <ExtraPourDialog batch={seen} on.close={@asked_about = none}/>
  }
}

data Offer { line: Size, lot: Lot }

view ExtraPourDialog(batch: Batch, on.close) {
  var lot_id = ""
  var typed = ""

  live offers = offers_for(batch, store.kitchen.pantry, store.today)
  live chosen = @offers.first_where(offer => "{offer.lot.id}" == @lot_id)

  fn problem() -> Text? {
    offer = @chosen else return "Choose the lot that you poured from."
    reading = read_grams(@typed) else return "Enter whole grams, such as 4500."
    if reading <= offer.lot.left { return none }
    "{offer.lot.code} has only {grams(offer.lot.left)} left. Recount it under Stock."
  }

  fn save() {
    offer = @chosen else return
    _ = store.record(batch, offer.line, offer.lot.id, read_grams(@typed) else return)
    on.close()
  }

  <FormDialog
    title="What else went in?"
    accept="Add to the batch"
    problem={problem()}
    on.save={save()}
    on.close={on.close()}
  >
    <p>"Pour nothing for this. It's for what's already in the kettle, but not yet recorded."</p>
    <label>
      "From"
      <select value={edit @lot_id}>
        <option value="">"Choose a lot"</option>
        for offer in @offers key offer.lot.id {
          <option value="{offer.lot.id}">
            "{offer.lot.product.ingredient}, lot {offer.lot.code} from {offer.lot.product.supplier}"
          </option>
        }
      </select>
    </label>
    <label>"Grams that went in" <input inputmode="numeric" value={edit @typed}/></label>
    <p class="muted">
      "Only approved lots of this recipe's ingredients are listed. If anything else went in, stop the batch, and give that as the reason."
    </p>
  </FormDialog>
}

fn offers_for(batch: Batch, pantry: Pantry, day: Date) -> List<Offer> {
  var offers = List<Offer>()
  for line, entry in batch.recipe.lines {
    for lot in pantry.offered(entry.ingredient, day) { offers.push(Offer { line, lot }) }
  }

  offers
}

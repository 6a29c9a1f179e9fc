// The dialogs for receiving a lot and for correcting its count.
import unicode
import ../clock
import ../parts/form_dialog { FormDialog }
import ../parts/name_field { NameField }
import ../rules/names
import ../rules/pantry { Lot }
import ../store
import ../words { grams, read_grams, read_kilos, standing_label }

pub view ReceiveDialog(on.close) {
  var ingredient = ""
  var supplier = ""
  var code = ""
  var weight = ""

  live product = names.product(store.kitchen, @ingredient, @supplier)
  live is_named = not @product.ingredient.is_empty() and not @product.supplier.is_empty()
  live standing = store.kitchen.pantry.standing(@product, clock.today)

  fn problem() -> Text? {
    if not @is_named { return "Name the ingredient and its supplier." }
    if unicode.trim(@code).is_empty() { return "Enter the lot number from the label." }
    lots = store.kitchen.pantry.lots
    if lots.any(lot => lot.product == @product and names.are_same(lot.code, @code)) {
      return "That lot is already in the list. Recount it instead."
    }

    if read_kilos(@weight) is none { return "Enter the weight in kg, up to 2,000." }
    none
  }

  fn save() {
    store.receive(unicode.trim(@code), @product, read_kilos(@weight) else return)
    on.close()
  }

  <FormDialog
    title="Receive a lot"
    accept="Add to stock"
    problem={problem()}
    on.save={save()}
    on.close={on.close()}
  >
    <ProductFields ingredient={edit @ingredient} supplier={edit @supplier}/>
    <div class="fields">
      <label>"Lot number" <input maxlength="40" value={edit @code}/></label>
      <label>"Weight in kg" <input inputmode="decimal" value={edit @weight}/></label>
    </div>
    if @is_named and @standing != :approved {
      <p class="alert warning">
        "{standing_label(@standing)}. You can stock this lot, but it won't be offered until the halal list approves it."
        if @standing == :withdrawn {
          " If it's under a new certificate, enter that first, or the lot will be withheld for good."
        }
      </p>
    }
  </FormDialog>
}

pub view ProductFields(edit ingredient: Text, edit supplier: Text) {
  <div class="fields">
    <label>
      "Ingredient"
      <NameField
        label="Ingredient"
        known={names.ingredients(store.kitchen)}
        text={edit @ingredient}
      />
    </label>
    <label>
      "Supplier"
      <NameField label="Supplier" known={names.suppliers(store.kitchen)} text={edit @supplier}/>
    </label>
  </div>
}

// `hint` says which weight is wanted, since that differs in the middle of a pour.
pub view RecountDialog(lot: Lot, hint: Str, on.close) {
  // If a pour is recorded while this is open, the count is refused.
  var seen = lot
  var typed = ""

  live count: Size? = if @typed.trim() == "0" { 0 } else { read_grams(@typed) }

  fn save() {
    store.recount(@seen, @count else return)
    on.close()
  }

  <FormDialog
    title="Recount {lot.code}"
    accept="Save the count"
    problem={if @count is none { "Enter whole grams, from 0 to 2,000,000." } else { none }}
    on.save={save()}
    on.close={on.close()}
  >
    <p>"The list has {grams(lot.left)} of this {lot.product.ingredient}. {hint}"</p>
    <label>"Grams in the lot" <input inputmode="numeric" value={edit @typed}/></label>
  </FormDialog>
}

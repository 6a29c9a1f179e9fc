import time { Date }
import unicode
import ./lot_forms { ProductFields }
import ../clock
import ../parts/form_dialog { FormDialog }
import ../rules/names
import ../rules/pantry { Approval, Product }
import ../store
import ../words { describe_product }

pub data Listing { product: Product, approval: Approval }

// Adds an approval, or changes the one that's `listed`. A product has only one, so that withdrawing
// it leaves no other in force.
pub view ApprovalDialog(listed: Listing?, on.close) {
  var ingredient = ""
  var supplier = ""
  var certificate = listed?.approval.certificate else ""
  var valid_from: Date? = listed?.approval.valid_from else clock.today
  var valid_until: Date? = listed?.approval.valid_until
  var is_withdrawn = listed?.approval.is_withdrawn else false

  live product = listed?.product else names.product(store.kitchen, @ingredient, @supplier)
  live has_lots = store.kitchen.pantry.lots.any(lot => lot.product == @product)

  fn problem() -> Text? {
    if @product.ingredient.is_empty() or @product.supplier.is_empty() {
      return "Name the ingredient and its supplier."
    }

    if listed is none and store.kitchen.pantry.approvals.has(@product) {
      return "That's already on the list. Edit its entry to renew it."
    }

    if unicode.trim(@certificate).is_empty() { return "Enter the certificate's number." }
    (some(from), some(until)) = (@valid_from, @valid_until) else return "Enter both dates."
    if until < from { return "The approval can't end before it starts." }
    none
  }

  fn replace_with(approval: Approval?) {
    store.set_approval(@product, listed?.approval, approval)
    on.close()
  }

  fn save() {
    replace_with(Approval {
      certificate: unicode.trim(@certificate),
      valid_from: @valid_from else return,
      valid_until: @valid_until else return,
      is_withdrawn: @is_withdrawn,
    })
  }

  <FormDialog
    title={if listed is none { "Add an approval" } else { describe_product(@product) }}
    accept="Save"
    problem={problem()}
    on.save={save()}
    on.close={on.close()}
  >
    if listed is none {
      <ProductFields ingredient={edit @ingredient} supplier={edit @supplier}/>
    }
    <label>"Certificate number" <input maxlength="60" value={edit @certificate}/></label>
    <div class="fields">
      <label>"Valid from" <input type="date" value={edit @valid_from}/></label>
      <label>"Last valid day" <input type="date" value={edit @valid_until}/></label>
    </div>
    if listed is not none {
      <label>
        <input type="checkbox" checked={edit @is_withdrawn}/>"Withdrawn, whatever its dates"
      </label>
      if @has_lots and (listed?.approval.is_withdrawn else false) {
        <p class="muted">
          "If you save this under a different number, the lots received so far stay withheld for good. To undo a withdrawal made by mistake, keep the number and untick it."
        </p>
      }
      // One that has had lots stays on the list, where it can be withdrawn.
      if not @has_lots {
        <button type="button" on.click={replace_with(none)}>"Remove from the list"</button>
      }
    }
  </FormDialog>
}

import ../rules/batch { Batch }
import ../rules/warnings { Warning, warnings_for }
import ../store
import ../words { describe_product }

// Warns of lots that weren't approved when they went in, or whose approval has been withdrawn.
// Whether the batch may still be sold is for the kitchen's halal supervisor to say.
pub view LotWarnings(batch: Batch) {
  for warning in warnings_for(store.kitchen.pantry, batch) key warning.source {
    place = if warning.is_in {
      "is in this batch"
    } else {
      "may be in this batch, since its reading was struck out"
    }
    <p class="alert danger" class.withdrawn={warning.is_withdrawn} role="alert">
      "Lot {warning.source.code} {place}, and {reason(warning)}. Ask your halal supervisor before you use the sauce."
    </p>
  }
}

fn reason(warning: Warning) -> Text {
  product = describe_product(warning.source.product)
  if warning.source.approval is not none {
    return "the approval of {product} has since been withdrawn"
  }

  unapproved = "this {product} wasn't approved when it was recorded"
  if warning.is_withdrawn { "{unapproved}. Its approval has been withdrawn" } else { unapproved }
}

import ../rules/batch { Batch }
import ../store

// Warns of lots that were approved when they went in, but whose approval has been withdrawn since.
// Whether the batch may still be sold is for the kitchen's halal supervisor to say.
pub view WithdrawnNotice(batch: Batch) {
  for warning in store.kitchen.warnings(batch) key warning.source {
    source = warning.source
    place = if warning.is_in {
      "is in this batch"
    } else {
      "may be in this batch, since its reading was struck out"
    }
    <p class="alert danger withdrawn" role="alert">
      "Lot {source.code} {place}, and the approval of {source.product.ingredient} from {source.product.supplier} has since been withdrawn. Ask your halal supervisor before you use the sauce."
    </p>
  }
}

// The lots in a batch that the halal supervisor should know of.
import ./batch { Batch, Source }
import ./pantry { Pantry }

// This can't just look the lot up and ask `Pantry.is_withdrawn`. A saved kitchen may have a pour
// from no lot, and withdrawing its product still has to warn. For any other pour, the two agree.
fn is_from_withdrawn_lot(pantry: Pantry, source: Source) -> Bool {
  claim if pantry.lots.get(source.lot_id) is some(lot) and lot.product == source.product {
    result == pantry.is_withdrawn(lot)
  }

  pantry.lots.get(source.lot_id)?.withdrawn_under is not none
    or (pantry.approvals.get(source.product)?.is_withdrawn else false)
}

// `is_in` is false if all the lot's readings were struck out. It may then still be in the batch,
// since a typing slip takes nothing out of the kettle.
pub data Warning { source: Source, is_in: Bool, is_withdrawn: Bool }

// Returns a warning for each of a batch's lots that went in without an approval, or whose approval
// has been withdrawn.
pub fn warnings_for(pantry: Pantry, batch: Batch) -> List<Warning> {
  claim every pour in batch.pours + batch.struck {
    (any warning in result { warning.source == pour.source })
      == (pour.source.approval is none or is_from_withdrawn_lot(pantry, pour.source))
  }

  claim every warning in result {
    (any pour in batch.pours + batch.struck { pour.source == warning.source })
      and warning.is_in == (any pour in batch.pours { pour.source == warning.source })
      and warning.is_withdrawn == is_from_withdrawn_lot(pantry, warning.source)
  }

  var warnings = List<Warning>()
  for pour in batch.pours + batch.struck {
    source = pour.source
    is_withdrawn = is_from_withdrawn_lot(pantry, source)
    if source.approval is not none and not is_withdrawn { continue }
    if warnings.any(it => it.source == source) { continue }
    warnings.push(Warning {
      source,
      is_in: batch.pours.any(it => it.source == source),
      is_withdrawn,
    })
  }

  warnings
}

// The rows that list a batch's lots, on its sheet, in the archive and in the CSV.
import fields
import time { Date }
import ./batch { Batch, Source, grams_from }
import ./pantry { Pantry }
import ./warnings { Warning, warnings_for }

// `position` is the order in which the lots were first used, and tells the rows apart.
pub data LotRow {
  position: Int,
  source: Source,
  ingredient: Text,
  lot: Text,
  supplier: Text,
  certificate: Text,
  valid_until: Date?,
  weight: Int,
}

pub LotRow is fields.Fields

// The row names this lot and its approval, and has all that the batch took from it.
spec fn is_row_for(row: LotRow, source: Source, batch: Batch) -> Bool {
  row.source == source
    and (row.ingredient, row.supplier) == (source.product.ingredient, source.product.supplier)
    and row.lot == source.code
    and (row.certificate, row.valid_until)
      == (source.approval?.certificate else "Not approved", source.approval?.valid_until)
    and row.weight == grams_from(batch.pours, source)
}

fn row_for(source: Source, position: Int, weight: Int) -> LotRow {
  LotRow {
    position,
    source,
    ingredient: source.product.ingredient,
    lot: source.code,
    supplier: source.product.supplier,
    certificate: source.approval?.certificate else "Not approved",
    valid_until: source.approval?.valid_until,
    weight,
  }
}

// Returns a row for each lot, in the recipe's order. A lot whose approval was edited between two of
// its pours has a row for each version.
pub fn lot_rows(batch: Batch) -> List<LotRow> {
  claim if batch.weight() returns weight { result.sum(row => row.weight) == weight }

  // Every lot that went in is listed, and no other.
  claim every pour in batch.pours {
    any row in result { is_row_for(row, pour.source, batch) }
  }

  claim every row in result {
    any pour in batch.pours { is_row_for(row, pour.source, batch) }
  }

  claim result.size == batch.grams_by_lot().size

  totals = batch.grams_by_lot()
  var rows = List<LotRow>()
  for source, weight in totals {
    invariant every listed, _ in totals {
      _rest.has(listed) or (any row in rows { is_row_for(row, listed, batch) })
    }

    rows.push(row_for(source, rows.size, weight))
  }

  prove rows.sum(row => row.weight) == totals.values().sum()
  rows.sort_by(
    row => batch.recipe.lines.find_where(line => line.ingredient == row.ingredient) else 0
  )
  rows
}

pub data CsvRow { row: LotRow, warning: Warning? }

// Returns a batch's rows for the CSV. A lot that only may be in the batch gets a row of 0 g if it
// has a warning, so that the warning has somewhere to go.
pub fn csv_rows(pantry: Pantry, batch: Batch) -> List<CsvRow> {
  claim result.map(it => it.row).starts_with(lot_rows(batch))
  claim if batch.weight() returns weight { result.sum(it => it.row.weight) == weight }

  // Every warning that the sheet has is on its own lot's row, and there are no others.
  claim every warning in warnings_for(pantry, batch) {
    any it in result { it.warning == warning }
  }

  claim every it in result {
    if it.warning is some(warning) {
      warnings_for(pantry, batch).has(warning) and is_row_for(it.row, warning.source, batch)
    }
  }

  warnings = warnings_for(pantry, batch)
  var rows = lot_rows(batch).map(row => CsvRow {
    row,
    warning: warnings.first_where(warning => warning.source == row.source),
  })

  for warning in warnings {
    if not warning.is_in {
      rows.push(CsvRow { row: row_for(warning.source, rows.size, 0), warning })
    }
  }

  rows
}

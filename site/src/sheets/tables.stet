// The three tables on a sheet.
import fields
import locale
import extra/data_table
import ../parts/plain_table { all_rows, fixed }
import ../parts/precision { Precision, StepCell, ToleranceCell, WidenedNote, precision_of }
import ../parts/swatch { Swatch }
import ../rules/batch { Batch }
import ../rules/lot_rows { lot_rows }
import ../rules/recipe { Color, Portion }
import ../rules/sheet { Sheet }
import ../words { grams, kilos }

pub view LotTable(batch: Batch) {
  live columns = [
    fixed("ingredient", "Ingredient"),
    fixed("lot", "Lot"),
    fixed("supplier", "Supplier"),
    fixed("certificate", "Halal certificate"),
    fixed("valid_until", "Valid until"),
    fixed("weight", "Weight"),
  ]
  live table = data_table.table(lot_rows(batch), row => "{row.position}", @columns, all_rows)

  <data_table.Table
    table={@table}
    label="Lots in the kettle"
    empty="Nothing went in."
    class="lot-table"
  >
    view cell(row, field) {
      match field {
        "valid_until" => if row.valid_until is some(day) { "{locale.date(day)}" }
        "weight" => "{grams(row.weight)}"
        else => "{@table.cell_text(row, field)}"
      }
    }
  </data_table.Table>
}

data ProportionRow {
  ingredient: Text,
  color: Color,
  wanted: F64,
  actual: F64,
  weight: Int,
  precision: Precision,
}

ProportionRow is fields.Fields

fn proportion_rows(batch: Batch, portions: [Portion]) -> List<ProportionRow> {
  (lines, poured) = (batch.recipe.lines, batch.poured())
  List.filled_by(lines.size, i => ProportionRow {
    ingredient: lines[i].ingredient,
    color: lines[i].color,
    wanted: percent(lines[i].part, batch.recipe.parts().sum()),
    actual: percent(poured[i], batch.weight()),
    weight: poured[i],
    precision: precision_of(portions[i]),
  })
}

fn percent(part: Int, whole: Int) -> F64 {
  if whole == 0 { 0.0 } else { 100.0 * F64(part) / F64(whole) }
}

pub view ProportionTable(sheet: Sheet) {
  live portions = sheet.portions()
  live rows = proportion_rows(sheet.batch, @portions)
  live columns = [
    fixed("ingredient", "Ingredient"),
    fixed("wanted", "Recipe"),
    fixed("actual", "Batch"),
    fixed("weight", "Weight"),
    fixed("precision.step", "Step"),
    fixed("precision.slack", "Tolerance"),
  ]
  live table = data_table.table(@rows, row => row.ingredient, @columns, all_rows)

  <data_table.Table
    table={@table}
    label="Proportions"
    cards={false}
    class="proportion-table two-lines"
  >
    view cell(row, field) {
      match field {
        "ingredient" => <span><Swatch color={row.color}/>{row.ingredient}</span>
        "wanted" => "{row.wanted.to_fixed(2)}%"
        "actual" => "{row.actual.to_fixed(2)}%"
        "precision.step" => <StepCell precision={row.precision}/>
        "precision.slack" => <ToleranceCell precision={row.precision}/>
        else => "{grams(row.weight)}"
      }
    }
  </data_table.Table>
  <WidenedNote portions={@portions}/>
}

data ReadingRow { position: Int, ingredient: Text, lot: Text, time: Text, note: Text, weight: Int }
ReadingRow is fields.Fields

fn note_on(sheet: Sheet, index: Size) -> Text {
  batch = sheet.batch
  pour = batch.pours[index]
  size = sheet.size_after(index)
  if size > pour.size_before { return "Overpour, calls for {kilos(size)}" }
  if batch.pours[..index].any(earlier => earlier.line == pour.line) { "Top-up" } else { "" }
}

pub view ReadingTable(sheet: Sheet) {
  live pours = sheet.batch.pours
  live rows = List.filled_by(@pours.size, i => ReadingRow {
    position: i,
    ingredient: @pours[i].source.product.ingredient,
    lot: @pours[i].source.code,
    time: locale.moment_time(@pours[i].stamp.at),
    note: note_on(sheet, i),
    weight: @pours[i].grams,
  })

  live columns = [
    fixed("ingredient", "Ingredient"),
    fixed("lot", "Lot"),
    fixed("time", "Time"),
    fixed("note", "Note"),
    fixed("weight", "Reading"),
  ]
  live table = data_table.table(@rows, row => "{row.position}", @columns, all_rows)

  <data_table.Table
    table={@table}
    label="Scale readings"
    empty="There are none."
    class="reading-table"
  >
    view cell(row, field) {
      if field == "weight" { {grams(row.weight)} } else { {@table.cell_text(row, field)} }
    }
  </data_table.Table>
}

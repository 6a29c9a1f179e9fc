// Sheets as a spreadsheet, with a row for each lot in each batch.
import browser
import csv
import ../rules/kitchen { Kitchen }
import ../rules/lot_rows { csv_rows }
import ../words { short_warning }

const headings: List<Text> = [
  "Batch", "Date", "Recipe", "Outcome", "Ingredient", "Lot", "Supplier", "Halal certificate",
  "Valid until", "Grams", "Warning",
]

// What people typed is marked as words, or a spreadsheet would turn lot 0412 into 412.
const formats: List<csv.ColumnFormat> = [
  :general, :general, :words, :words, :words, :words, :words, :words, :general, :general, :words,
]

// Without this, Excel garbles any name that isn't in ASCII.
const byte_order_mark = "\u{feff}"

fn as_csv(kitchen: Kitchen) -> Text {
  var out = csv.Writer.for_people(',', formats)
  out.write_row(headings)
  for sheet in kitchen.sheets {
    outcome = if sheet.outcome is :bottled { "Bottled" } else { "Stopped" }
    for entry in csv_rows(kitchen.pantry, sheet.batch) {
      row = entry.row
      out.write_row([
        "{sheet.batch.number}",
        "{sheet.closed.day}",
        sheet.batch.recipe.name,
        "{outcome}",
        row.ingredient,
        row.lot,
        row.supplier,
        row.certificate,
        row.valid_until.map(day => "{day}") else "",
        "{row.weight}",
        entry.warning.map(warning => short_warning(warning)) else "",
      ])
    }
  }

  "{byte_order_mark}{out.take_text()}"
}

pub fn download_sheets(kitchen: Kitchen, name: Str) {
  Files.download(File([as_csv(kitchen)], name))
}

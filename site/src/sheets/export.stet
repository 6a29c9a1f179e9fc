// Sheets as a spreadsheet, with a row for each lot in each batch.
import browser
import csv
import ../rules/kitchen { Sheet }
import ../rules/lot_rows { lot_rows }

const headings: List<Text> = [
  "Batch", "Date", "Recipe", "Outcome", "Ingredient", "Lot", "Supplier", "Halal certificate",
  "Valid until", "Grams",
]

fn as_csv(sheets: [Sheet]) -> Text {
  var out = csv.Writer.for_people(',')
  out.write_row(headings)
  for sheet in sheets {
    outcome = if sheet.outcome is :bottled { "Bottled" } else { "Stopped" }
    for row in lot_rows(sheet.batch) {
      out.write_row([
        "{sheet.batch.number}",
        "{sheet.closed.day}",
        sheet.batch.recipe.name,
        "{outcome}",
        row.ingredient,
        row.lot,
        row.supplier,
        row.certificate,
        "{row.valid_until}",
        "{row.weight}",
      ])
    }
  }

  out.take_text()
}

pub fn download_sheets(sheets: [Sheet], name: Str) { Files.download(File([as_csv(sheets)], name)) }

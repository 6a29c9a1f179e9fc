// Every sheet, with a search that finds the batches that a lot went into.
import fields
import icons { Icon }
import locale
import time { Date }
import extra/data_table { DataTable }
import ./export { download_sheets }
import ../rules/kitchen { Kitchen }
import ../rules/lot_rows { lot_rows }
import ../rules/sheet { Sheet }
import ../rules/warnings { warnings_for }
import ../store
import ../words { grams, short_warning }

data Entry {
  number: Int,
  recipe: Text,
  day: Date,
  result: Text,
  weight: Int,
  bottles: Int,
  lots: Text,
  warnings: Text,
}

Entry is fields.Fields

fn entry_for(kitchen: Kitchen, sheet: Sheet) -> Entry {
  batch = sheet.batch
  is_bottled = sheet.outcome is :bottled
  Entry {
    number: batch.number,
    recipe: batch.recipe.name,
    day: sheet.closed.day,
    result: if not is_bottled {
      "Stopped"
    } else if sheet.is_rescued() {
      "Rescued"
    } else {
      "As planned"
    },
    weight: batch.weight(),
    bottles: if is_bottled { batch.bottles().count() } else { 0 },
    lots: lot_rows(batch).map(row => row.lot).join(", "),
    warnings: warnings_for(kitchen.pantry, batch).map(warning => short_warning(warning)).join("; "),
  }
}

pub view Archive() {
  live entries = store.kitchen.sheets.reversed().map(sheet => entry_for(store.kitchen, sheet))
  live columns = [
    data_table.column("recipe", "Batch", also_shows: ["number"]),
    data_table.column("day", "Date"),
    data_table.column("result", "Result", filter: true),
    data_table.column("lots", "Lots", sortable: false, cell_class: "wrap", also_shows: [
      "warnings",
    ]),
    data_table.column("weight", "Weight", searchable: false),
    data_table.column("bottles", "Bottles", searchable: false),
  ]
  live table = data_table.table(@entries, entry => "{entry.number}", @columns)

  <header>
    <hgroup>
      <h1>"Batch sheets"</h1>
      <p>"Search for a lot to find every batch that it went into."</p>
    </hgroup>
    if not @entries.is_empty() {
      <button on.click={download_sheets(store.kitchen, "batch-sheets.csv")}>
        <Icon name={icons.download}/>"Download all as CSV"
      </button>
    }
  </header>
  if @entries.is_empty() {
    <div class="empty">
      <h2>"No sheets yet"</h2>
      <p>"Each batch that you finish or stop leaves one here."</p>
      <a class="button primary" href="/">"Go to the kettle"</a>
    </div>
  } else {
    <div class="card">
      <DataTable table={@table} label="Batch sheets" class="archive">
        view cell(entry, field) {
          match field {
            "recipe" => <a class="row-link" href="/sheets/{entry.number}">
              "{entry.number} · {entry.recipe}"
            </a>
            "result" => <span
              class="badge"
              class.danger={entry.result == "Stopped"}
              class.warning={entry.result == "Rescued"}
            >
              {entry.result}
            </span>
            "lots" => {
              {entry.lots}
              if not entry.warnings.is_empty() {
                <strong class="lot-warning">{entry.warnings}</strong>
              }
            }
            "day" => "{locale.date(entry.day)}"
            "weight" => "{grams(entry.weight)}"
            else => "{@table.cell_text(entry, field)}"
          }
        }
      </DataTable>
    </div>
  }
}

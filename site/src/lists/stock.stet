// The lots on the shelf, and whether each may be used today.
import fields
import icons { Icon }
import extra/data_table { DataTable }
import ./lot_forms { ReceiveDialog, RecountDialog }
import ../clock
import ../parts/standing_badge { StandingBadge }
import ../rules/pantry { Lot, Standing }
import ../store
import ../words { grams, standing_label }

data Row { lot: Lot, standing: Standing, status: Text }
Row is fields.Fields

pub view Stock() {
  var is_receiving = false
  var recounting: Size? = none
  var shows_empty = false

  live pantry = store.kitchen.pantry
  live rows = @pantry.lots.filter(lot => lot.left > 0 or @shows_empty).map(lot => {
    standing = @pantry.lot_standing(lot, clock.today)
    Row { lot, standing, status: standing_label(standing) }
  })

  live columns = [
    data_table.column("lot.product.ingredient", "Ingredient"),
    data_table.column("lot.code", "Lot"),
    data_table.column("lot.product.supplier", "Supplier"),
    data_table.column("status", "Halal", filter: true),
    data_table.column("lot.left", "Left", searchable: false),
    data_table.actions_column("Actions", width: 110),
  ]
  live table =
    data_table.table(@rows, row => "{row.lot.id}", @columns, default_sort: "lot.product.ingredient")

  <header>
    <hgroup>
      <h1>"Stock"</h1>
      <p>"Each pour is taken off its lot. Only approved lots are offered at the kettle."</p>
    </hgroup>
    <button class="primary" on.click={@is_receiving = true}>
      <Icon name={icons.plus}/>"Receive a lot"
    </button>
  </header>
  <div class="card">
    <DataTable
      table={@table}
      label="Lots"
      empty="There's nothing in stock. Receive a lot to begin."
      class="stock"
    >
      view filters() {
        <label><input type="checkbox" checked={edit @shows_empty}/>"Show empty lots"</label>
      }
      view cell(row, field) {
        match field {
          "status" => <StandingBadge standing={row.standing}/>
          "lot.left" => "{grams(row.lot.left)}"
          "actions" => <button
            class="small"
            aria-label="Recount {row.lot.code}"
            on.click={@recounting = row.lot.id}
          >
            "Recount"
          </button>
          else => "{@table.cell_text(row, field)}"
        }
      }
    </DataTable>
  </div>
  if @is_receiving { <ReceiveDialog on.close={@is_receiving = false}/> }
  if @recounting is some(id) and @pantry.lots.get(id) is some(lot) {
    <RecountDialog
      lot={lot}
      hint="Enter what's really there, or 0 to write it off."
      on.close={@recounting = none}
    />
  }
}

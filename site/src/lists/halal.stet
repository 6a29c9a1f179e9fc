// The kitchen's own list of approved ingredients and suppliers.
import fields
import icons { Icon }
import locale
import time
import extra/data_table { DataTable }
import ./approval_form { ApprovalDialog, Listing }
import ../clock
import ../parts/standing_badge { StandingBadge }
import ../rules/pantry { Standing }
import ../store
import ../words { describe_product, standing_label }

// An approval is pointed out this long before it ends, to leave time for a new certificate.
const warning_days = 30

data Row { listing: Listing, standing: Standing, status: Text }
Row is fields.Fields

pub view HalalList() {
  var is_adding = false
  var editing: Listing? = none

  live pantry = store.kitchen.pantry
  live rows = @pantry.approvals.map((product, approval) => {
    standing = @pantry.standing(product, clock.today)
    Row { listing: Listing { product, approval }, standing, status: standing_label(standing) }
  })

  live columns = [
    data_table.column("listing.product.ingredient", "Ingredient"),
    data_table.column("listing.product.supplier", "Supplier"),
    data_table.column("listing.approval.certificate", "Certificate"),
    data_table.column("listing.approval.valid_until", "Valid until"),
    data_table.column("status", "Today", filter: true),
    data_table.actions_column("Actions", width: 80),
  ]
  live table = data_table.table(
    @rows,
    row => describe_product(row.listing.product),
    @columns,
    default_sort: "listing.approval.valid_until",
  )

  <header>
    <hgroup>
      <h1>"Halal list"</h1>
      <p>"The kitchen's own list. Nothing here is checked with JAKIM or any other certifier."</p>
    </hgroup>
    <button class="primary" on.click={@is_adding = true}>
      <Icon name={icons.plus}/>"Add an approval"
    </button>
  </header>
  <div class="card">
    <DataTable
      table={@table}
      label="Approvals"
      empty="Nothing is approved yet, so no lot can be used."
      class="approvals"
    >
      view cell(row, field) {
        match field {
          "listing.approval.valid_until" => "{locale.date(row.listing.approval.valid_until)}"
          "status" => <Status row={row}/>
          "actions" => <button
            class="small"
            aria-label="Edit {describe_product(row.listing.product)}"
            on.click={@editing = row.listing}
          >
            "Edit"
          </button>
          else => "{@table.cell_text(row, field)}"
        }
      }
    </DataTable>
  </div>
  if @is_adding {
    <ApprovalDialog listed={none} on.close={@is_adding = false}/>
  }
  if @editing is some(listing) {
    <ApprovalDialog listed={listing} on.close={@editing = none}/>
  }
}

view Status(row: Row) {
  live days_left = time.days_between(clock.today, row.listing.approval.valid_until)

  if row.standing == :approved and @days_left <= warning_days {
    <span class="badge warning">
      if @days_left == 0 { "Ends today" } else { "Ends in {@days_left.with_noun("day", "days")}" }
    </span>
  } else {
    <StandingBadge standing={row.standing}/>
  }
}

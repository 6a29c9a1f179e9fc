// The records are only in this browser, so they can be saved to a file and brought back.
import browser
import icons { Icon }
import json
import locale
import time { Date }
import uploads
import widgets/dialog
import widgets/toasts
import ../clock
import ../rules/backup { Losses, ScaleChange, losses, read_backup }
import ../rules/kitchen { Kitchen }
import ../store
import ../words { describe_product, grams }

pub view Backups() {
  var cutoff: Date? = none
  var opened: Kitchen? = none

  live old_count = if @cutoff is some(day) {
    store.kitchen.sheets.count(sheet => sheet.closed.day < day)
  } else {
    0
  }

  action open(file: File) {
    skip if running

    text = await Files.read_text(file) else ""
    @opened = read_backup(text)
    if @opened is none {
      toasts.show("That file isn't a backup from this page. Nothing was changed.", kind: :error)
    }
  }

  // A question is dropped when the control that led to it goes, and a file field is replaced after
  // each choice. So this is asked from a task, and not from `open`.
  task offer_to_restore {
    run while @opened is not none

    other = copy (@opened else return)
    lost = losses(store.kitchen, other)
    if await confirm_restore(other, lost) and store.restore(other, lost) {
      toasts.show("The backup has been restored.", kind: :success)
    }

    @opened = none
  }

  <section class="card stack">
    <h2>"Backups"</h2>
    <p>
      "Everything is kept in this browser alone. Clearing its data erases your records, so download a backup often."
    </p>
    <div class="row">
      <button on.click={download()}><Icon name={icons.download}/>"Download a backup"</button>
      <uploads.FileButton
        accept=".json"
        multiple={false}
        on.files={for file in value { open(file) }}
      >
        <Icon name={icons.upload}/>"Restore a backup"
      </uploads.FileButton>
    </div>
    <p>
      "A browser has room for roughly a thousand sheets. Once old ones are backed up, you can clear them out."
    </p>
    <div class="fields clear-out">
      <label>"Sheets from before" <input type="date" value={edit @cutoff}/></label>
      <button disabled={@old_count == 0} on.click={delete_sheets(@cutoff else return)}>
        "Delete {@old_count.with_noun("sheet", "sheets")}"
      </button>
    </div>
  </section>
}

fn download() {
  Files.download(File([json.encode(store.kitchen)], "kitchen-{clock.today}.json"))
}

fn describe(lost: Losses) -> Text {
  sheets = if lost.sheets == 0 { "No sheets" } else { lost.sheets.with_noun("sheet", "sheets") }
  var text = "{sheets} would be lost."
  if lost.open_batch is some(number) {
    text.add(" Batch {number}, as it is now in the kettle, would be lost.")
  }

  for change in lost.scales { text.add(" {describe_scale(change)}") }

  names = lost.withdrawals.map(it => "{describe_product(it.product)}, certificate {it.certificate}")
  if names.is_empty() { return text }
  these = if names.size == 1 { "This withdrawal" } else { "These withdrawals" }
  "{text} {these} would be lost: {names.join("; ")}."
}

fn describe_scale(change: ScaleChange) -> Text {
  match change {
    :kettle_step(step) => "The kettle scale's step would become {grams(step)}."
    :small(some(small)) => "The small scale would be one that takes up to {grams(small.most)}, in steps of {grams(small.step)}."
    :small(none) => "There would no longer be a small scale."
  }
}

fn confirm_restore(other: Kitchen, lost: Losses) -> Bool {
  var detail = "The backup has {other.sheets.size.with_noun("sheet", "sheets")}. It replaces everything here, the stock and the halal list included. {describe(lost)}"
  if other.batch is some(open) and open.number < store.kitchen.next_number {
    detail.add(
      " The backup's open batch {open.number} would become batch {store.kitchen.next_number}, since its number has been used."
    )
  }

  await dialog.confirm(
    "Restore {other.name}?",
    detail: detail,
    accept: "Replace everything",
    is_destructive: true,
  )
}

action delete_sheets(cutoff: Date) {
  skip if running

  question = "Delete the sheets from before {locale.date(cutoff)}?"
  if await dialog.confirm(question, accept: "Delete", is_destructive: true) {
    store.delete_sheets_before(cutoff)
  }
}

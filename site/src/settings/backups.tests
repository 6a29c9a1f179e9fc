import test_tabs { BrowserTab, css, open_tab }
import ../steps {
  asked, make_plain_batch, pour, pour_each, rows, save_entry, start_batch, started_tab, strike_last,
  withdraw,
}

with test_tabs

fn back_up(tab: BrowserTab) -> Text {
  tab.click("Kitchen")
  tab.click("Download a backup")
  tab.downloads().last()?.text() else panic("nothing was downloaded")
}

fn open_backup(tab: BrowserTab, text: Str) {
  tab.click("Kitchen")
  tab.add_file("backup.json", "application/json", text.bytes)
  tab.type(css("input[type=file]"), "backup.json")
}

// Returns what the question says after its usual two sentences.
fn losses_told(tab: BrowserTab) -> Text {
  (_, rest) = tab.texts(css("dialog p"))[0].cut_text("the halal list included. ")
  rest else ""
}

test "a restore names the withdrawal and counts the sheet that it loses, and reuses no number" {
  tab = open_tab("/")
  backup = back_up(tab)
  make_plain_batch(tab)
  withdraw(tab, "Sugar from Gula Utara")
  if each(false, true) { save_entry(tab, "Sugar from Gula Utara", "NEW-1") }
  open_backup(tab, backup)
  expect losses_told(tab)
    == "1 sheet would be lost. This withdrawal would be lost: Sugar from Gula Utara, certificate SAMPLE-103."

  tab.click("Replace everything")
  tab.click("Halal list")
  expect rows(tab, ".approvals", [1, 3, 5]).has("Sugar | SAMPLE-103 | Approved")
  tab.click("Sheets")
  expect tab.is_visible("No sheets yet")
  start_batch(tab, "20")
  expect tab.is_visible("Batch 2 · 20 kg")
}

test "a restore speaks only of what the backup lacks" {
  tab = open_tab("/")
  make_plain_batch(tab)
  withdraw(tab, "Tamarind from Asam Kampung")
  backup = back_up(tab)
  open_backup(tab, backup)
  expect losses_told(tab) == "No sheets would be lost."
  tab.click("Cancel")

  start_batch(tab, "2")
  for product in ["Salt from Garam Pantai", "Garlic from Ladang Merah"] { withdraw(tab, product) }
  open_backup(tab, backup)
  expect losses_told(tab)
    == "No sheets would be lost. Batch 2, as it is now in the kettle, would be lost. These withdrawals would be lost: Garlic from Ladang Merah, certificate SAMPLE-106; Salt from Garam Pantai, certificate SAMPLE-107."
}

test "a backup's open batch gets a new number if its own is already on a sheet" {
  tab = started_tab()
  pour(tab, "9000")
  backup = back_up(tab)
  tab.click("Weigh")
  pour_each(tab, ["6000", "3000", "1600", "400"])
  tab.click("Finish the batch")
  open_backup(tab, backup)
  expect losses_told(tab)
    == "1 sheet would be lost. The backup's open batch 1 would become batch 2, since its number has been used."

  tab.click("Replace everything")
  tab.click("Weigh")
  expect tab.is_visible("Batch 2 · 20 kg") and asked(tab) == "Sugar 6,000 g"
  tab.click("Stop the batch")
  tab.click("Stop and file its sheet")
  start_batch(tab, "2")
  expect tab.is_visible("Batch 3 · 2 kg")
}

test "a question that was left open doesn't undo a withdrawal that it didn't name" {
  tab = open_tab("/")
  open_backup(tab, back_up(tab))
  withdraw(open_tab("/"), "Sugar from Gula Utara")
  tab.click("Replace everything")
  expect tab.is_visible("That has changed in another tab, so nothing was done.")
  expect not tab.is_visible("The backup has been restored.")
  tab.click("Halal list")
  expect rows(tab, ".approvals", [1, 5]).has("Sugar | Approval withdrawn")
}

test "a backup can be restored over a kitchen that can't be read" {
  tab = started_tab()
  backup = back_up(tab)
  tab.store(:unsent, "kitchen", "damaged")
  tab.reload()
  open_backup(tab, backup)
  tab.click("Replace everything")
  expect tab.is_visible("The backup has been restored.")
  tab.click("Weigh")
  expect tab.is_visible("Batch 1 · 20 kg") and tab.count(css(".storage-problem")) == 0
}

test "a backup with a pour from no lot, or from another lot than it names, is refused" {
  (id, place) = (each("77", "1"), each("in the kettle", "struck out", "on a sheet"))
  tab = started_tab()
  pour(tab, "9000")
  if place != "in the kettle" { strike_last(tab) }
  if place == "on a sheet" {
    tab.click("Stop the batch")
    tab.click("Stop and file its sheet")
  }

  backup = back_up(tab)
  open_backup(tab, backup.replace(`"lot_id":0`, `"lot_id":` + id))
  expect tab.is_visible("That file isn't a backup from this page. Nothing was changed.")
  expect tab.count(css("dialog")) == 0 and back_up(tab) == backup
  open_backup(tab, backup)
  expect tab.is_visible("Replace everything")
}

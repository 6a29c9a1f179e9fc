import test_tabs { BrowserTab, css, open_tab, wait }
import ../steps {
  asked, back_up, enter_small_scale, finished_tab, in_days, largest_scrap, make_plain_batch,
  open_backup, pour, pour_each, restore_backup, rows, save_entry, set_largest_scrap, set_step,
  start_batch, started_tab, stop_batch, strike_last, tab_with_scrap, tab_with_step,
  tab_with_two_scales, withdraw,
}

with test_tabs

// Returns what the question says after its usual two sentences.
fn losses_told(tab: BrowserTab) -> Text {
  (_, rest) = tab.texts(css("dialog p"))[0].cut_text("the halal list included. ")
  rest else ""
}

test "a restore names the withdrawal and counts the sheet that it loses, and reuses no number" {
  tab = open_tab("/")
  backup = back_up(tab)
  make_plain_batch(tab)
  withdraw(tab, "Sugar from Gula Utara")
  if each(false, true) { save_entry(tab, "Sugar from Gula Utara", "NEW-1") }
  open_backup(tab, backup)
  expect losses_told(tab)
    == "1 sheet would be lost. This withdrawal would be lost: Sugar from Gula Utara, certificate SAMPLE-103."

  tab.click("Replace everything")
  tab.click("Halal list")
  expect rows(tab, ".approvals", [1, 3, 5]).has("Sugar | SAMPLE-103 | Approved")
  tab.click("Sheets")
  expect tab.is_visible("No sheets yet")
  start_batch(tab, "20")
  expect tab.is_visible("Batch 2 · 20 kg")
}

test "a restore speaks only of what the backup lacks" {
  tab = open_tab("/")
  make_plain_batch(tab)
  withdraw(tab, "Tamarind from Asam Kampung")
  backup = back_up(tab)
  open_backup(tab, backup)
  expect losses_told(tab) == "No sheets would be lost."
  tab.click("Cancel")

  start_batch(tab, "2")
  for product in ["Salt from Garam Pantai", "Garlic from Ladang Merah"] { withdraw(tab, product) }
  open_backup(tab, backup)
  expect losses_told(tab)
    == "No sheets would be lost. Batch 2, as it is now in the kettle, would be lost. These withdrawals would be lost: Garlic from Ladang Merah, certificate SAMPLE-106; Salt from Garam Pantai, certificate SAMPLE-107."
}

test "a backup's open batch gets a new number if its own is already on a sheet" {
  tab = started_tab()
  pour(tab, "9000")
  backup = back_up(tab)
  tab.click("Weigh")
  pour_each(tab, ["6000", "3000", "1600", "400"])
  tab.click("Finish the batch")
  open_backup(tab, backup)
  expect losses_told(tab)
    == "1 sheet would be lost. The backup's open batch 1 would become batch 2, since its number has been used."

  tab.click("Replace everything")
  tab.click("Weigh")
  expect tab.is_visible("Batch 2 · 20 kg") and asked(tab) == "Sugar 6,000 g"
  stop_batch(tab)
  start_batch(tab, "2")
  expect tab.is_visible("Batch 3 · 2 kg")
}

test "a question that was left open doesn't undo a withdrawal that it didn't name" {
  tab = open_tab("/")
  open_backup(tab, back_up(tab))
  withdraw(open_tab("/"), "Sugar from Gula Utara")
  tab.click("Replace everything")
  expect tab.is_visible("That has changed in another tab, so nothing was done.")
  expect not tab.is_visible("The backup has been restored.")
  tab.click("Halal list")
  expect rows(tab, ".approvals", [1, 5]).has("Sugar | Approval withdrawn")
}

test "a backup can be restored over a kitchen that can't be read" {
  tab = started_tab()
  backup = back_up(tab)
  tab.store(:unsent, "kitchen", "damaged")
  tab.reload()
  restore_backup(tab, backup)
  expect tab.is_visible("The backup has been restored.")
  tab.click("Weigh")
  expect tab.is_visible("Batch 1 · 20 kg") and tab.count(css(".storage-problem")) == 0
}

test "a backup with a pour from no lot, or from another lot than it names, is refused" {
  (id, place) = (each("77", "1"), each("in the kettle", "struck out", "on a sheet"))
  tab = started_tab()
  pour(tab, "9000")
  if place != "in the kettle" { strike_last(tab) }
  if place == "on a sheet" { stop_batch(tab) }

  backup = back_up(tab)
  open_backup(tab, backup.replace(`"lot_id":0`, `"lot_id":` + id))
  expect tab.is_visible("That file isn't a backup from this page. Nothing was changed.")
  expect tab.count(css("dialog")) == 0 and back_up(tab) == backup
  open_backup(tab, backup)
  expect tab.is_visible("Replace everything")
}

test "an open batch keeps its scale through a change of scales, a backup and a restore" {
  tab = tab_with_step(10)
  start_batch(tab, "20")
  pour(tab, "9000")
  set_step(open_tab("/"), 1)
  restore_backup(tab, back_up(tab))
  tab.click("Weigh")
  tab.type("Scale reading", "6003")
  expect tab.is_disabled("Record") and tab.is_visible("On the kettle scale, in steps of 10 g")
  pour_each(tab, ["6000", "3000", "1600", "410"])
  tab.click("Finish the batch")
  expect rows(tab, ".proportion-table", [5]) == List.filled(5, "10 g")
  expect tab.texts(css(".figures dd"))[..2] == ["20,010 g", "Planned as 20 kg"]

  start_batch(tab, "2")
  tab.click("Lot CP-2618")
  pour(tab, "903")
  expect asked(tab) == "Sugar 600 g"
}

test "a backup carries both scales to another browser" {
  other = open_tab("/", browser: "phone")
  restore_backup(other, back_up(tab_with_two_scales()))
  expect ["Kettle scale's step", "Small scale's step", "Most it takes, in g"].map(
    it => other.value(it)
  ) == ["20", "1", "1600"]
}

// The page downloaded this before it had scales. It has a rescued sheet and an open batch.
const backup_before_scales: Str = embed "backup_before_scales.json"

test "a backup or a saved kitchen from before scales has a 1 g step, and keeps its figures" {
  tab = tab_with_two_scales()
  if each("restored", "saved") == "restored" {
    restore_backup(tab, backup_before_scales)
  } else {
    tab.store(:unsent, "kitchen", backup_before_scales)
  }

  expect tab.value("Kettle scale's step") == "1" and not tab.is_checked("There's a small scale too")
  set_step(tab, 20)
  tab.visit("/sheets/1")
  expect tab.texts(css(".figures dd"))[..3]
    == ["4,042 g", "Planned as 4 kg, and rescued at 4.044 kg", "12 × 340 g"]
  expect rows(tab, ".proportion-table", [4, 5, 6])
    == ["3,033 g | 1 g | ±15 g", "1,009 g | 1 g | ±5 g"]
  tab.click("Weigh")
  expect tab.has_text(css(".target p"), "From 1,493 to 1,507 g is on target.")
}

test "a backup keeps the largest scrap, and is refused if that couldn't be entered" {
  tab = tab_with_scrap(40)
  backup = back_up(tab)
  set_largest_scrap(tab, 0)
  open_backup(tab, backup.replace(`"largest_scrap":40`, `"largest_scrap":` + each("501", "-1")))
  expect tab.is_visible("That file isn't a backup from this page. Nothing was changed.")
  restore_backup(tab, backup)
  expect largest_scrap(tab) == "40"
}

test "a backup or a saved kitchen from before scraps has a largest scrap of 0" {
  tab = tab_with_scrap(40)
  older = each(back_up(tab).replace(`"largest_scrap":40,`, ""), Text(backup_before_scales))
  if each("restored", "saved") == "restored" {
    restore_backup(tab, older)
  } else {
    tab.store(:unsent, "kitchen", older)
  }

  expect largest_scrap(tab) == "0" and tab.count(css(".storage-problem")) == 0
}

test "a restore says what the kettle scale's step would become, unless that's no change" {
  tab = tab_with_scrap(40)
  backup = back_up(tab)
  set_largest_scrap(tab, 0)
  set_step(tab, 10)
  open_backup(tab, backup)
  expect losses_told(tab) == "No sheets would be lost. The kettle scale's step would become 1 g."
  tab.click("Replace everything")
  expect largest_scrap(tab) == "40" and tab.value("Kettle scale's step") == "1"
  open_backup(tab, backup)
  expect losses_told(tab) == "No sheets would be lost."
}

test "a restore says if the small scale would come, change or go" {
  (plain, two_scales) = (back_up(open_tab("/")), back_up(tab_with_two_scales()))
  small = "The small scale would be one that takes up to 1,600 g, in steps of 1 g."
  tab = open_tab("/kitchen")
  for (step, most) in [(1, "2000"), (5, "1600")] {
    enter_small_scale(tab, step, most)
    tab.click("Save the scales")
    open_backup(tab, two_scales)
    expect losses_told(tab) == "No sheets would be lost. {small}"
    tab.click("Cancel")
  }

  open_backup(tab, plain)
  expect losses_told(tab)
    == "No sheets would be lost. The kettle scale's step would become 1 g. There would no longer be a small scale."
  tab.click("Replace everything")
  open_backup(tab, two_scales)
  expect losses_told(tab)
    == "No sheets would be lost. The kettle scale's step would become 20 g. {small}"
}

test "a question that was left open doesn't change a scale that it didn't name" {
  tab = open_tab("/")
  open_backup(tab, back_up(tab))
  set_step(open_tab("/"), 10)
  tab.click("Replace everything")
  expect tab.is_visible("That has changed in another tab, so nothing was done.")
  expect tab.value("Kettle scale's step") == "10"
}

test "a backup carries a chosen lot and a struck reading to another browser" {
  tab = started_tab()
  tab.click("Lot CP-2618")
  tab.click("Weigh Sugar now")
  pour(tab, "600")
  strike_last(tab)

  other = open_tab("/", browser: "another")
  restore_backup(other, back_up(tab))
  other.click("Weigh")
  expect asked(other) == "Sugar 6,000 g"
  expect other.texts(css(".to-redo p"))[0] == "Struck out, and not entered again:"
  expect other.texts(css(".to-redo li span")) == ["600 g of Sugar, lot GU-0412"]
  pour(other, "6000")
  expect other.count(css(".to-redo")) == 0
  expect asked(other) == "Chili paste 9,000 g" and other.is_checked("Lot CP-2618")
}

test "a backup carries a batch to another browser, and a damaged one changes nothing" {
  tab = started_tab()
  pour_each(tab, ["9000", "6600"])
  backup = back_up(tab)
  other = open_tab("/kitchen", browser: "tablet")

  // This one has pours that were made under a withdrawn approval.
  forged = backup.replace(`"is_withdrawn":false`, `"is_withdrawn":true`)
  open_backup(other, forged)
  expect other.is_visible("That file isn't a backup from this page. Nothing was changed.")
  restore_backup(other, backup)
  other.click("Weigh")
  expect asked(other) == "Top up Chili paste 400 g"
}

test "clearing out old sheets keeps newer ones, and never reuses a number" {
  tab = finished_tab()
  tab.click("Kitchen")
  tab.type("Sheets from before", in_days(0))
  expect tab.is_disabled("Delete 0 sheets")
  tab.type("Sheets from before", in_days(1))
  tab.click("Delete 1 sheet")
  tab.click("Delete")
  tab.click("Sheets")
  expect tab.is_visible("No sheets yet")

  tab.click("Weigh")
  tab.type("Batch size in kg", "2")
  tab.click("Start weighing")
  expect tab.is_visible("Batch 2 · 2 kg")
}

test "a sheet from the cutoff's own day is kept" {
  tab = finished_tab()
  wait(24h)
  tab.click("Weigh")
  tab.type("Batch size in kg", "2")
  tab.click("Start weighing")
  pour_each(tab, ["900", "600", "300", "160", "40"])
  tab.click("Finish the batch")

  tab.click("Kitchen")
  tab.type("Sheets from before", in_days(0))
  tab.click("Delete 1 sheet")
  tab.click("Delete")
  tab.click("Sheets")
  expect tab.texts(css(".archive a")) == ["2 · Sos Cili"]
}

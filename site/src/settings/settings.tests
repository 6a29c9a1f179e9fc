import test_tabs { css, open_tab, wait }
import ../steps {
  add_approval, asked, back_up, finished_tab, in_days, open_backup, pour, pour_each, receive,
  restore_backup, started_tab, write_recipe,
}

with test_tabs

test "a kitchen is set up from nothing, and weighs its first batch" {
  tab = open_tab("/")
  tab.click("Set up your own")
  tab.click("Erase and start")
  tab.click("Check the kettle's size")
  tab.type("Kitchen's name", "Dapur Siti")
  tab.type("Kettle size in kg", "25")
  tab.click("Save")
  tab.click("Halal list")
  for name in ["Cili", "Gula"] { add_approval(tab, name, "Ali", "H-1", in_days(9)) }
  tab.click("Stock")
  for name in ["Cili", "Gula"] { receive(tab, name, "Ali", "L1", "25") }
  tab.click("Recipes")
  write_recipe(tab, "Sambal", [("cili", "3"), ("gula", "1")])

  tab.click("Weigh")
  tab.click("Start weighing")
  expect tab.count(css(".practice, .sample-note")) == 0
  expect tab.texts(css(".kettle .weight")) == ["25 kg", "20 kg"]
  pour_each(tab, ["15000", "5500", "1500"])
  tab.click("Finish the batch")
  expect tab.is_visible("Dapur Siti · Batch 1") and tab.texts(css(".total span"))[1] == "22,000 g"
}

test "a kettle that's made smaller holds a batch that no longer fits" {
  tab = started_tab()
  tab.click("Kitchen")
  tab.type("Kettle size in kg", "0")
  expect tab.is_disabled("Save")
  tab.type("Kettle size in kg", "20")
  tab.click("Save")
  tab.click("Weigh")
  expect tab.texts(css(".cause"))
    == ["With its tolerance, the batch needs room for 20.1 kg. The kettle holds 20 kg."]
}

test "a backup carries a batch to another browser, and a damaged one changes nothing" {
  tab = started_tab()
  pour_each(tab, ["9000", "6600"])
  backup = back_up(tab)
  other = open_tab("/kitchen", browser: "tablet")

  // This one has pours that were made under a withdrawn approval.
  forged = backup.replace(`"is_withdrawn":false`, `"is_withdrawn":true`)
  open_backup(other, forged)
  expect other.is_visible("That file isn't a backup from this page. Nothing was changed.")
  restore_backup(other, backup)
  other.click("Weigh")
  expect asked(other) == "Top up Chili paste 400 g"
}

test "clearing out old sheets keeps newer ones, and never reuses a number" {
  tab = finished_tab()
  tab.click("Kitchen")
  tab.type("Sheets from before", in_days(0))
  expect tab.is_disabled("Delete 0 sheets")
  tab.type("Sheets from before", in_days(1))
  tab.click("Delete 1 sheet")
  tab.click("Delete")
  tab.click("Sheets")
  expect tab.is_visible("No sheets yet")

  tab.click("Weigh")
  tab.type("Batch size in kg", "2")
  tab.click("Start weighing")
  expect tab.is_visible("Batch 2 · 2 kg")
}

test "the cook is told when a reading couldn't be saved" {
  tab = started_tab()
  expect tab.count(css(".storage-problem")) == 0
  tab.set_storage_full(true)
  pour(tab, "9000")
  expect tab.has_text(css(".storage-problem"), "couldn't save")
}

test "a sheet from the cutoff's own day is kept" {
  tab = finished_tab()
  wait(24h)
  tab.click("Weigh")
  tab.type("Batch size in kg", "2")
  tab.click("Start weighing")
  pour_each(tab, ["900", "600", "300", "160", "40"])
  tab.click("Finish the batch")

  tab.click("Kitchen")
  tab.type("Sheets from before", in_days(0))
  tab.click("Delete 1 sheet")
  tab.click("Delete")
  tab.click("Sheets")
  expect tab.texts(css(".archive a")) == ["2 · Sos Cili"]
}

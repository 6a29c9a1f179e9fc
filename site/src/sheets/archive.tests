import csv
import test_tabs { BrowserTab, css, open_tab }
import ../steps {
  finished_tab, make_plain_batch, pour, pour_each, receive, rows, save_entry, started_tab,
  stop_batch, strike_last, withdraw,
}

with test_tabs

// Follows the rescued batch with one that's stopped after its first pour.
fn two_sheets() -> BrowserTab {
  tab = finished_tab()
  tab.click("Back to the kettle")
  tab.click("Kuah Rojak")
  tab.click("Start weighing")
  pour(tab, "9000")
  stop_batch(tab)
  tab.click("All sheets")
  tab
}

test "the archive has the newest sheet first, and finds a batch by its lot" {
  tab = two_sheets()
  expect rows(tab, ".archive", [1, 3, 4, 5, 6]) == [
    "2 · Kuah Rojak | Stopped | GM-230 | 9,000 g | 0",
    "1 · Sos Cili | Rescued | CP-2611, CP-2618, GU-0412, CK-118, BW-905, GP-77 | 22,012 g | 65",
  ]
  tab.type("Search", "cp-2618")
  expect rows(tab, ".archive", [1]) == ["1 · Sos Cili"]
  tab.click("1 · Sos Cili")
  expect tab.is_visible("In proportion")
}

test "the download has a row for each lot, and they add up to the batches" {
  tab = two_sheets()
  tab.click("Download all as CSV")
  lines = tab.downloads()[0].text().lines().map(line => line.split(',').list())
  expect tab.downloads()[0].body.starts_with("\u{feff}")
  expect lines[0].join(",")
    == "Batch,Date,Recipe,Outcome,Ingredient,Lot,Supplier,Halal certificate,Valid until,Grams,Warning"
  expect lines[1].join(",")
    == "1,2027-03-01,Sos Cili,Bottled,Chili paste,CP-2611,Ladang Merah,SAMPLE-101,2027-10-27,9400,"
  expect lines[1..].map(cells => "{cells[0]} {cells[3]} {cells[5]} {cells[9]}") == [
    "1 Bottled CP-2611 9400",
    "1 Bottled CP-2618 520",
    "1 Bottled GU-0412 6600",
    "1 Bottled CK-118 3290",
    "1 Bottled BW-905 1760",
    "1 Bottled GP-77 442",
    "2 Stopped GM-230 9000",
  ]
}

test "the sheet and the archive count bottles by what was weighed, and not by the plan" {
  // 20 kg would be 59 bottles.
  tab = started_tab()
  pour_each(tab, ["9045", "6030", "3000", "1600", "400"])
  tab.click("Finish the batch")
  expect tab.texts(css(".figures dd"))[2..] == ["60 × 340 g", "59 full, and one with 15 g"]
  expect tab.count(css(".bottle")) == 60
  tab.click("All sheets")
  expect rows(tab, ".archive", [5, 6]) == ["20,075 g | 60"]
}

test "an empty archive says what will fill it" {
  expect open_tab("/sheets").is_visible("No sheets yet")
}

test "a lot's code reaches a spreadsheet as it was typed" {
  // A leading ' is how a spreadsheet is told not to turn 0412 into 412, or 3-4 into a date.
  (code, cell) = each((`A,"1"`, `A,"1"`), ("0412", "'0412"), ("3-4", "'3-4"), ("=1+1", "'=1+1"))
  tab = open_tab("/stock")
  receive(tab, "Chili paste", "Ladang Merah", code, "10")
  tab.click("Weigh")
  tab.click("Start weighing")
  tab.click("Lot {code}")
  pour(tab, "9000")
  stop_batch(tab)
  tab.click("All sheets")
  tab.click("Download all as CSV")
  cells = csv.rows(tab.downloads()[0].text(), ',')
  expect cells[1..].map(row => "{row[5]} {row[9]}") == ["{cell} 9000"]
}

// Returns the batch, the lot, the grams and the warning in each of the download's rows.
fn downloaded(tab: BrowserTab) -> List<Text> {
  tab.click("Download all as CSV")
  cells = csv.rows(tab.downloads()[0].text(), ',')
  cells[1..].map(row => "{row[0]} | {row[5]} | {row[9]} | {row[10]}")
}

test "the list and the download warn of a withdrawn lot, before and after a new certificate" {
  tab = open_tab("/")
  make_plain_batch(tab)
  withdraw(tab, "Sugar from Gula Utara")
  if each(false, true) { save_entry(tab, "Sugar from Gula Utara", "NEW-1") }
  tab.click("Sheets")
  warning = "GU-0412 is in this batch: approval withdrawn"
  expect tab.texts(css(".archive .lot-warning")) == [warning]
  expect downloaded(tab) == [
    "1 | CP-2611 | 9000 | ",
    "1 | GU-0412 | 6000 | {warning}",
    "1 | CK-118 | 3000 | ",
    "1 | BW-905 | 1600 | ",
    "1 | GP-77 | 400 | ",
  ]
}

test "the list and the download warn of a withdrawn lot whose only reading was struck out" {
  tab = started_tab()
  pour(tab, "9000")
  strike_last(tab)
  stop_batch(tab)
  withdraw(tab, "Chili paste from Ladang Merah")
  tab.click("Sheets")
  tab.type("Search", "CP-2611")
  warning = "CP-2611 may be in this batch: approval withdrawn"
  expect tab.texts(css(".archive .lot-warning")) == [warning]
  expect downloaded(tab) == ["1 | CP-2611 | 0 | {warning}"]
}

import test_tabs { BrowserTab, css, open_tab }
import ../steps { asked, pour, pour_each, record_extra, rows, started_tab, strike_last }

with test_tabs

fn listed(tab: BrowserTab) -> List<Text> { tab.texts(css(".to-redo li span")) }

test "entering a struck reading again leaves another lot's on the list" {
  tab = started_tab()
  pour(tab, "400")
  tab.click("Lot CP-2618")
  pour(tab, "5000")
  for _ in 0..2 { strike_last(tab) }
  tab.click("Lot CP-2618")
  pour(tab, "5000")
  expect listed(tab) == ["400 g of Chili paste, lot CP-2611"] and tab.is_checked("Lot CP-2611")
  pour(tab, "4000")
  expect tab.count(css(".to-redo")) == 0

  pour_each(tab, ["6000", "3000", "1600", "400"])
  tab.click("Finish the batch")
  expect rows(tab, ".lot-table", [2, 6])[..2] == ["CP-2618 | 5,000 g", "CP-2611 | 4,000 g"]
  expect tab.texts(css(".total span"))[1] == "20,000 g"
  tab.click("All sheets")
  tab.type("Search", "CP-2611")
  expect tab.texts(css(".archive a")) == ["1 · Sos Cili"]
}

test "a lot's struck readings leave the list in the order that they were poured" {
  tab = started_tab()
  pour_each(tab, ["400", "5000"])
  for _ in 0..2 { strike_last(tab) }

  // The 4,000 g is mistyped a second time.
  pour(tab, "40")
  strike_last(tab)
  pour(tab, "4000")
  expect listed(tab) == ["5,000 g of Chili paste, lot CP-2611"]
}

fn dismiss(tab: BrowserTab, reading: Str) {
  tab.click("None went in: {reading}")
  tab.click("None of it went in")
}

test "a reading that named the wrong lot is listed until the cook says that none of it went in" {
  tab = started_tab()
  pour(tab, "9000")
  strike_last(tab)
  tab.click("Lot CP-2618")
  pour(tab, "9000")
  tab.click("None went in: 9,000 g of Chili paste, lot CP-2611")
  tab.click("Keep it listed")
  expect asked(tab) == "Sugar 6,000 g" and listed(tab) == ["9,000 g of Chili paste, lot CP-2611"]
  dismiss(tab, "9,000 g of Chili paste, lot CP-2611")
  expect tab.count(css(".to-redo")) == 0
  tab.reload()
  expect tab.count(css(".to-redo")) == 0

  pour_each(tab, ["6000", "3000", "1600", "400"])
  tab.click("Finish the batch")
  expect rows(tab, ".lot-table", [2, 6]).filter(row => row.starts_with("CP"))
    == ["CP-2618 | 9,000 g"]
  expect tab.texts(css(".struck del")) == ["9,000 g of Chili paste, lot CP-2611"]
  tab.click("Stock")
  expect rows(tab, ".stock", [2, 5])[..2] == ["CP-2611 | 9,400 g", "CP-2618 | 31,000 g"]
}

test "any one reading can be taken off the list, and an unapproved lot keeps its warning" {
  readings: List<Text> = [
    "400 g of Chili paste, lot CP-2611",
    "3,000 g of Vinegar, lot PB-31",
    "5,000 g of Chili paste, lot CP-2611",
  ]

  tab = started_tab()
  pour(tab, "400")
  record_extra(tab, "Vinegar, lot PB-31 from Pasar Borong Jaya (Not on the list)", "3000")
  record_extra(tab, "Chili paste, lot CP-2611 from Ladang Merah", "5000")
  for _ in 0..3 { strike_last(tab) }
  dismissed = readings[each(0..3)]
  dismiss(tab, dismissed)
  expect listed(tab) == readings.filter(reading => reading != dismissed)
  expect tab.has_text(css("#work > .danger"), "Lot PB-31 may be in this batch")
}

test "the form leaves a lot that none went in from, unless the cook has chosen it" {
  (is_chosen, lot) = each((false, "Lot CP-2618"), (true, "Lot CP-2611"))
  tab = started_tab()
  pour(tab, "400")
  tab.click("Lot CP-2618")
  pour(tab, "5000")
  for _ in 0..2 { strike_last(tab) }
  if is_chosen { tab.click("Lot CP-2611") }
  dismiss(tab, "400 g of Chili paste, lot CP-2611")
  expect tab.is_checked(lot)
}

test "a yes doesn't take a reading off a list that another tab has changed meanwhile" {
  tab = started_tab()
  pour_each(tab, ["400", "5000"])
  for _ in 0..2 { strike_last(tab) }
  tab.click("None went in: 5,000 g of Chili paste, lot CP-2611")
  pour(open_tab("/"), "4000")
  tab.click("None of it went in")
  expect tab.is_visible("That has changed in another tab, so nothing was done.")
  expect listed(tab) == ["5,000 g of Chili paste, lot CP-2611"]
}

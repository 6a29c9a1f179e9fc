// The list of readings that were struck out, and not entered again.
import test_tabs { BrowserTab, css }
import ../steps { asked, pour, pour_each, rows, started_tab, strike_last }

with test_tabs

fn listed(tab: BrowserTab) -> List<Text> { tab.texts(css(".to-redo li")) }

test "entering a struck reading again leaves another lot's on the list" {
  tab = started_tab()
  pour(tab, "400")
  tab.click("Lot CP-2618")
  pour(tab, "5000")
  for _ in 0..2 { strike_last(tab) }
  tab.click("Lot CP-2618")
  pour(tab, "5000")
  expect listed(tab) == ["400 g of Chili paste, lot CP-2611"] and tab.is_checked("Lot CP-2611")
  pour(tab, "4000")
  expect tab.count(css(".to-redo")) == 0

  pour_each(tab, ["6000", "3000", "1600", "400"])
  tab.click("Finish the batch")
  expect rows(tab, ".lot-table", [2, 6])[..2] == ["CP-2618 | 5,000 g", "CP-2611 | 4,000 g"]
  expect tab.texts(css(".total span"))[1] == "20,000 g"
  tab.click("All sheets")
  tab.type("Search", "CP-2611")
  expect tab.texts(css(".archive a")) == ["1 · Sos Cili"]
}

test "a lot's struck readings leave the list in the order that they were poured" {
  tab = started_tab()
  pour_each(tab, ["400", "5000"])
  for _ in 0..2 { strike_last(tab) }

  // The 4,000 g is mistyped a second time.
  pour(tab, "40")
  strike_last(tab)
  pour(tab, "4000")
  expect listed(tab) == ["5,000 g of Chili paste, lot CP-2611"]
}

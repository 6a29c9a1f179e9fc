import test_tabs { open_tab }
import ../steps { asked, pour, started_tab, stop_batch }

with test_tabs

test "stopping a batch leaves its pours out of stock" {
  tab = started_tab()
  tab.click("Cancel the batch")
  tab.click("Start weighing")
  pour(tab, "9000")
  tab.click("Stop the batch")
  tab.click("Keep it")
  expect asked(tab) == "Sugar 6,000 g"

  stop_batch(tab)
  expect tab.address().ends_with("/sheets/1")
  tab.click("Weigh")
  expect tab.is_visible("40,400 g")
}

test "a stop that was left open doesn't close a batch that another tab has moved on" {
  tab = started_tab()
  pour(tab, "9000")
  tab.click("Stop the batch")
  pour(open_tab("/"), "6000")
  tab.click("Stop and file its sheet")
  expect tab.is_visible("That has changed in another tab, so nothing was done.")
  expect asked(tab) == "Vinegar 3,000 g"
}

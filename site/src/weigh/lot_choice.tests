// The lot that the cook has chosen for a pour.
import test_tabs { BrowserTab, css }
import ../steps { asked, pour, recount, rows, started_tab }

with test_tabs

// Returns the lot that the form is on, or nothing if it's on none.
fn checked_lots(tab: BrowserTab) -> List<Text> {
  tab.texts(css(".lots strong")).filter(code => tab.is_checked("Lot {code}"))
}

test "a chosen lot outlasts a reload, a look at Stock and another ingredient, but not its batch" {
  tab = started_tab()
  tab.click("Lot CP-2618")
  tab.reload()
  expect checked_lots(tab) == ["CP-2618"]
  for screen in ["Stock", "Weigh"] { tab.click(screen) }
  expect checked_lots(tab) == ["CP-2618"]
  tab.click("Weigh Sugar now")
  pour(tab, "6000")
  expect asked(tab) == "Chili paste 9,000 g" and checked_lots(tab) == ["CP-2618"]

  pour(tab, "9000")
  tab.click("Stock")
  expect rows(tab, ".stock", [2, 5])[..2] == ["CP-2611 | 9,400 g", "CP-2618 | 31,000 g"]
  for step in ["Weigh", "Stop the batch", "Stop and file its sheet", "Weigh", "Start weighing"] {
    tab.click(step)
  }

  expect checked_lots(tab) == ["CP-2611"]
}

test "if the chosen lot stops being offered, nothing is recorded until another is chosen" {
  // The form starts on CP-2611, and pressing it is a choice all the same.
  (chosen, other) = each(("CP-2618", "CP-2611"), ("CP-2611", "CP-2618"))
  tab = started_tab()
  tab.click("Lot {chosen}")
  recount(tab, "{chosen}", "0")
  tab.click("Weigh")
  tab.type("Scale reading", "9000")
  expect checked_lots(tab).is_empty() and tab.is_disabled("Record")
  expect tab.texts(css(".verdict")) == ["Choose the lot that you poured from."]
  tab.press("enter")

  tab.click("Lot {other}")
  tab.click("Record")
  expect asked(tab) == "Sugar 6,000 g"
}

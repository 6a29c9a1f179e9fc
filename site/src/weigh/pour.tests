import test_tabs { css, open_tab }
import ../steps {
  asked, pour, pour_as_asked, pour_each, record_extra, recount, rows, set_own_tolerance,
  start_batch, tab_with_step,
}

with test_tabs

test "the salt's own tolerance decides whether it's short, on target or rescued" {
  (percent, salt, shown) = each(
    ("", "403", "Batch 1 · 20.15 kg, +67 g, +45 g, +23 g, +12 g"),
    ("2", "391", "Batch 1 · 20 kg, +9 g"),
    ("2", "392", "Batch 1 · 20 kg, Finish the batch"),
    ("2", "408", "Batch 1 · 20 kg, Finish the batch"),
    ("2", "409", "Batch 1 · 20.45 kg, +202 g, +135 g, +68 g, +36 g"),
  )

  tab = open_tab("/")
  set_own_tolerance(tab, 5, percent)
  start_batch(tab, "20")
  pour_each(tab, ["9000", "6000", "3000", "1600", salt])
  expect tab.texts(css(".batch-heading p, .progress .badge, .finish button")).join(", ") == shown
}

test "an own tolerance of 0% is a gram, and not the recipe's" {
  tab = open_tab("/")
  set_own_tolerance(tab, 1, "0")
  start_batch(tab, "20")
  expect asked(tab) == "Chili paste 9,000 g"
  expect tab.has_text(css(".target p"), "From 8,999 to 9,001 g is on target.")
}

test "a rescue on a 10 g scale has exact targets, and asks for whole steps" {
  tab = tab_with_step(10)
  start_batch(tab, "20")
  pour_each(tab, ["9000", "6050"])
  expect tab.is_visible("Batch 1 · 20.167 kg")
  expect tab.texts(css(".progress .amount"))
    == ["9,000 / 9,075 g", "6,050 / 6,050 g", "0 / 3,025 g", "0 / 1,613 g", "0 / 404 g"]
  expect tab.texts(css(".top-up, .progress .badge")) == ["Top up Chili paste by 70 g", "+70 g"]
  expect pour_as_asked(tab)
    == ["Top up Chili paste 70 g", "Vinegar 3,020 g", "Garlic 1,610 g", "Salt 400 g"]
  tab.click("Finish the batch")
  expect tab.texts(css(".figure")) == ["20,150 g", "60 × 340 g"]
}

test "a reading that isn't whole steps is refused, even if the lot has just that much" {
  tab = tab_with_step(10)
  recount(tab, "CP-2618", "0")
  recount(tab, "CP-2611", "2255")
  start_batch(tab, "5")
  tab.type("Scale reading", "2255")
  expect tab.texts(css(".verdict")) == [
    "The kettle scale shows steps of 10 g, so check the reading. If that really went in, record it under “More went in”.",
  ]
  expect tab.is_disabled("Record") and tab.count(css(".needle")) == 0
  tab.press("enter")
  expect asked(tab) == "Chili paste 2,250 g"
}

test "a lot with less than a step left isn't offered, but its last grams can still go in" {
  tab = tab_with_step(10)
  recount(tab, "CP-2611", "4007")
  start_batch(tab, "20")
  expect tab.texts(css(".target > span")) == ["4,000 g of 9,000 g"]
  pour(tab, "4000")
  expect tab.texts(css(".lots strong")) == ["CP-2618"]
    and asked(tab) == "Top up Chili paste 5,000 g"
  expect tab.texts(css(".withheld")) == ["Don't use BP-7702 from Borong Pedas. Approval expired."]

  record_extra(tab, "Chili paste, lot CP-2611 from Ladang Merah", "7")
  expect pour_as_asked(tab)[0] == "Top up Chili paste 4,990 g"
  tab.click("Finish the batch")
  expect rows(tab, ".lot-table", [2, 4, 6])[..2]
    == ["CP-2611 | SAMPLE-101 | 4,007 g", "CP-2618 | SAMPLE-101 | 4,990 g"]
  expect tab.texts(css(".total span"))[1] == "19,997 g"
}

test "a batch is held if its lots have the grams, but not the whole steps" {
  tab = tab_with_step(10)
  start_batch(tab, "20")
  recount(tab, "CP-2611", "4005")
  recount(tab, "CP-2618", "4995")
  tab.click("Weigh")
  expect tab.texts(css(".cause")) == [
    "Chili paste is 10 g short. It needs 9,000 g, and approved lots have 8,990 g in whole steps of 10 g.",
  ]
}

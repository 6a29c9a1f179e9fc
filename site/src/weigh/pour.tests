import test_tabs { css, open_tab }
import ../steps {
  asked, pour, pour_as_asked, pour_each, record_extra, recount, rows, set_own_tolerance,
  start_batch, started_tab, tab_with_step, tab_with_two_scales,
}

with test_tabs

test "the salt's own tolerance decides whether it's short, on target or rescued" {
  (percent, salt, shown) = each(
    ("", "403", "Batch 1 · 20.15 kg, +67 g, +45 g, +23 g, +12 g"),
    ("2", "391", "Batch 1 · 20 kg, +9 g"),
    ("2", "392", "Batch 1 · 20 kg, Finish the batch"),
    ("2", "408", "Batch 1 · 20 kg, Finish the batch"),
    ("2", "409", "Batch 1 · 20.45 kg, +202 g, +135 g, +68 g, +36 g"),
  )

  tab = open_tab("/")
  set_own_tolerance(tab, 5, percent)
  start_batch(tab, "20")
  pour_each(tab, ["9000", "6000", "3000", "1600", salt])
  expect tab.texts(css(".batch-heading p, .progress .badge, .finish button")).join(", ") == shown
}

test "an own tolerance of 0% is a gram, and not the recipe's" {
  tab = open_tab("/")
  set_own_tolerance(tab, 1, "0")
  start_batch(tab, "20")
  expect asked(tab) == "Chili paste 9,000 g"
  expect tab.has_text(css(".target p"), "From 8,999 to 9,001 g is on target.")
}

test "a rescue on a 10 g scale has exact targets, and asks for whole steps" {
  tab = tab_with_step(10)
  start_batch(tab, "20")
  pour_each(tab, ["9000", "6050"])
  expect tab.is_visible("Batch 1 · 20.167 kg")
  expect tab.texts(css(".progress .amount"))
    == ["9,000 / 9,075 g", "6,050 / 6,050 g", "0 / 3,025 g", "0 / 1,613 g", "0 / 404 g"]
  expect tab.texts(css(".top-up, .progress .badge")) == ["Top up Chili paste by 70 g", "+70 g"]
  expect tab.has_text(css(".target p"), "From 30 to 120 g is on target.")
  expect pour_as_asked(tab)
    == ["Top up Chili paste 70 g", "Vinegar 3,020 g", "Garlic 1,610 g", "Salt 400 g"]
  tab.click("Finish the batch")
  expect tab.texts(css(".figure")) == ["20,150 g", "60 × 340 g"]
}

test "a reading that isn't whole steps is refused, even if the lot has just that much" {
  tab = tab_with_step(10)
  recount(tab, "CP-2618", "0")
  recount(tab, "CP-2611", "2255")
  start_batch(tab, "5")
  tab.type("Scale reading", "2255")
  expect tab.texts(css(".verdict")) == [
    "The kettle scale shows steps of 10 g, so check the reading. If that really went in, record it under “More went in”.",
  ]
  expect tab.is_disabled("Record") and tab.count(css(".needle")) == 0
  tab.press("enter")
  expect asked(tab) == "Chili paste 2,250 g"
}

test "a lot with less than a step left isn't offered, but its last grams can still go in" {
  tab = tab_with_step(10)
  recount(tab, "CP-2611", "4007")
  start_batch(tab, "20")
  expect tab.texts(css(".target > span")) == ["4,000 g of 9,000 g"]
  pour(tab, "4000")
  expect tab.texts(css(".lots strong")) == ["CP-2618"]
    and asked(tab) == "Top up Chili paste 5,000 g"
  expect tab.texts(css(".withheld")) == ["Don't use BP-7702 from Borong Pedas. Approval expired."]

  record_extra(tab, "Chili paste, lot CP-2611 from Ladang Merah", "7")
  expect pour_as_asked(tab)[0] == "Top up Chili paste 4,990 g"
  tab.click("Finish the batch")
  expect rows(tab, ".lot-table", [2, 4, 6])[..2]
    == ["CP-2611 | SAMPLE-101 | 4,007 g", "CP-2618 | SAMPLE-101 | 4,990 g"]
  expect tab.texts(css(".total span"))[1] == "19,997 g"
}

test "a batch is held if its lots have the grams, but not the whole steps" {
  tab = tab_with_step(10)
  start_batch(tab, "20")
  recount(tab, "CP-2611", "4005")
  recount(tab, "CP-2618", "4995")
  tab.click("Weigh")
  expect tab.texts(css(".cause")) == [
    "Chili paste is 10 g short. It needs 9,000 g, and approved lots have 8,990 g in whole steps of 10 g.",
  ]
}

test "each pour names its scale, and a rescue is weighed on the small one a load at a time" {
  tab = tab_with_two_scales()
  start_batch(tab, "20")
  pour_each(tab, ["9000", "6000", "3300"])
  expect tab.is_visible("Batch 1 · 22 kg")
  (kettle, small) = ("On the kettle scale, in steps of 20 g", "On the small scale, in steps of 1 g")
  for (ask, lot, scale, said) in [
    (
      "400",
      "CP-2611",
      kettle,
      "That empties this lot, and the other 500 g will come from another.",
    ),
    ("500", "CP-2618", kettle, "From 460 to 540 g is on target."),
    ("600", "GU-0412", kettle, "From 580 to 620 g is on target."),
    (
      "1,600",
      "BW-905",
      small,
      "That's the most that the small scale takes, and the other 160 g will come after it.",
    ),
    ("160", "BW-905", small, "From 152 to 168 g is on target."),
    ("440", "GP-77", small, "From 438 to 442 g is on target."),
  ] {
    expect tab.texts(css(".ask, .which-scale, .target p"))
      == ["{ask} g", "{scale}", "Zero the scale, then pour. {said}"]
    expect tab.is_checked("Lot {lot}")
    pour(tab, ask)
  }

  tab.click("Finish the batch")
  expect tab.texts(css(".figure")) == ["22,000 g", "65 × 340 g"]
}

test "no scale is named in a kitchen that has only a 1 g one" {
  expect started_tab().count(css(".which-scale")) == 0
}

test "an ask that its lot cuts short says so, and promises more only if more will be asked for" {
  (left, said, next) = each(
    ("8957", "and the other 50 g will come from another.", "Top up Chili paste 50 g"),
    ("8967", "and it's close enough. From 8,960 to 9,040 g is on target.", "Sugar 6,000 g"),
  )

  tab = tab_with_step(10)
  recount(tab, "CP-2611", left)
  start_batch(tab, "20")
  expect tab.has_text(css(".target p"), "That leaves less than a step in this lot, {said}")
  expect pour_as_asked(tab)[1] == next
}

test "an overpour is measured from its exact target, before and after it's recorded" {
  tab = tab_with_step(10)
  start_batch(tab, "20")
  pour_each(tab, ["9000", "6050", "70"])
  tab.type("Scale reading", "2900")
  expect tab.texts(css(".verdict")) == ["120 g to go. You'll be asked for the rest."]
  tab.type("Scale reading", "3050")
  expect tab.texts(css(".verdict")) == ["25 g over. The batch will grow to 20.334 kg."]
  tab.click("Record")
  expect tab.has_text(css(".rescue"), "Vinegar went 25 g over.")
}

test "a reading above the small scale's most is recorded" {
  tab = tab_with_two_scales()
  start_batch(tab, "20")
  pour_each(tab, ["9000", "6000", "3000", "1607"])
  expect tab.texts(css(".progress .amount"))[3] == "1,607 / 1,600 g"
}

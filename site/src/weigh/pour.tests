import test_tabs { css, open_tab }
import ../steps { asked, pour_as_asked, pour_each, set_own_tolerance, start_batch, tab_with_step }

with test_tabs

test "the salt's own tolerance decides whether it's short, on target or rescued" {
  (percent, salt, shown) = each(
    ("", "403", "Batch 1 · 20.15 kg, +67 g, +45 g, +23 g, +12 g"),
    ("2", "391", "Batch 1 · 20 kg, +9 g"),
    ("2", "392", "Batch 1 · 20 kg, Finish the batch"),
    ("2", "408", "Batch 1 · 20 kg, Finish the batch"),
    ("2", "409", "Batch 1 · 20.45 kg, +202 g, +135 g, +68 g, +36 g"),
  )

  tab = open_tab("/")
  set_own_tolerance(tab, 5, percent)
  start_batch(tab, "20")
  pour_each(tab, ["9000", "6000", "3000", "1600", salt])
  expect tab.texts(css(".batch-heading p, .progress .badge, .finish button")).join(", ") == shown
}

test "an own tolerance of 0% is a gram, and not the recipe's" {
  tab = open_tab("/")
  set_own_tolerance(tab, 1, "0")
  start_batch(tab, "20")
  expect asked(tab) == "Chili paste 9,000 g"
  expect tab.has_text(css(".target p"), "From 8,999 to 9,001 g is on target.")
}

test "a rescue on a 10 g scale has exact targets, and asks for whole steps" {
  tab = tab_with_step(10)
  start_batch(tab, "20")
  pour_each(tab, ["9000", "6050"])
  expect tab.is_visible("Batch 1 · 20.167 kg")
  expect tab.texts(css(".progress .amount"))
    == ["9,000 / 9,075 g", "6,050 / 6,050 g", "0 / 3,025 g", "0 / 1,613 g", "0 / 404 g"]
  expect tab.texts(css(".top-up, .progress .badge")) == ["Top up Chili paste by 70 g", "+70 g"]
  expect pour_as_asked(tab)
    == ["Top up Chili paste 70 g", "Vinegar 3,020 g", "Garlic 1,610 g", "Salt 400 g"]
  tab.click("Finish the batch")
  expect tab.texts(css(".figure")) == ["20,150 g", "60 × 340 g"]
}

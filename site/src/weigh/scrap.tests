// Asks that use up the scrap at the bottom of a lot.
import test_tabs { BrowserTab, css, open_tab }
import ../steps {
  asked, enter_small_scale, left_in, pour, pour_as_asked, pour_each, recount, set_largest_scrap,
  set_step, start_batch, strike_last, tab_with_scrap, tab_with_two_scales,
}

with test_tabs

// Starts 20 kg of Sos Cili, with a largest scrap of 40 g and this much left in CP-2611.
fn started_with(left: Str) -> BrowserTab {
  tab = tab_with_scrap(40)
  recount(tab, "CP-2611", left)
  start_batch(tab, "20")
  tab
}

// Returns the ask, and what's said of it.
fn told(tab: BrowserTab) -> Text {
  tab.texts(css(".target > span, .target p")).join(". ").replace("Zero the scale, then pour. ", "")
}

const chili_range = "From 8,955 to 9,045 g is on target."

test "an ask takes the chosen lot's scrap, and says so" {
  tab = started_with("9040")
  expect told(tab) == "9,040 g. That uses up this lot, with 40 g extra. {chili_range}"
  expect tab.texts(css(".zone small"))[1] == "8,955–9,045"
  expect tab.texts(css(".progress .amount"))[0] == "0 / 9,000 g"
  tab.click("Lot CP-2618")
  expect told(tab) == "9,000 g. {chili_range}"
  tab.click("Lot CP-2611")
  tab.click("on target")
  expect tab.value("Scale reading") == "9040" and tab.texts(css(".verdict")) == ["On target."]

  pour_each(tab, ["9040", "6000", "3000", "1600", "400"])
  tab.click("Finish the batch")
  expect tab.texts(css(".figures dd"))[..3] == ["20,040 g", "Planned as 20 kg", "59 × 340 g"]
  expect left_in(tab, "CP-2611") == "0 g"
}

test "the cook may leave the scrap behind" {
  tab = started_with("9040")
  tab.type("Scale reading", "9000")
  expect tab.texts(css(".verdict")) == ["On target."]
  tab.click("Record")
  expect asked(tab) == "Sugar 6,000 g"
  expect tab.texts(css(".progress .amount"))[0] == "9,000 / 9,000 g"
  expect left_in(tab, "CP-2611") == "40 g"
}

test "a change to the largest scrap applies at once to an open batch" {
  tab = started_with("9041")
  expect told(tab) == "9,000 g. {chili_range}"
  settings = if each(false, true) { open_tab("/") } else { tab }
  for (largest, ask) in [(41, "9,041 g"), (0, "9,000 g")] {
    set_largest_scrap(settings, largest)
    settings.click("Weigh")
    expect asked(tab) == "Chili paste {ask}"
  }
}

test "a top-up takes the scrap, but the rescue's notice and the list don't" {
  tab = started_with("9930")
  pour_each(tab, ["9000", "6600"])
  expect tab.is_visible("Batch 1 · 22 kg")
  expect tab.texts(css(".top-up, .progress .badge")) == ["Top up Chili paste by 900 g", "+900 g"]
  expect told(tab)
    == "930 g. That uses up this lot, with 30 g extra. From 851 to 949 g is on target."
  pour_each(tab, ["930", "3300", "1760", "440"])
  tab.click("Finish the batch")
  expect tab.texts(css(".figure")) == ["22,030 g", "65 × 340 g"]
}

test "one batch can use up several lots" {
  tab = tab_with_scrap(40)
  lots = [("CP-2611", "4000"), ("CP-2618", "5025"), ("CK-118", "3012")]
  for (code, grams) in lots { recount(tab, code, grams) }
  start_batch(tab, "20")
  expect tab.texts(css(".target > span")) == ["4,000 g of 9,000 g"]
  expect pour_as_asked(tab) == [
    "Chili paste 4,000 g",
    "Top up Chili paste 5,025 g",
    "Sugar 6,000 g",
    "Vinegar 3,012 g",
    "Garlic 1,600 g",
    "Salt 400 g",
  ]
  tab.click("Finish the batch")
  expect tab.texts(css(".figure"))[0] == "20,037 g"
  for (code, _) in lots { expect left_in(tab, code) == "0 g" }
}

test "a lot's odd grams aren't part of its scrap" {
  tab = tab_with_scrap(40)
  set_step(tab, 10)
  recount(tab, "CP-2611", "9047")
  start_batch(tab, "20")
  expect told(tab)
    == "9,040 g. That uses up this lot, with 40 g extra. From 8,960 to 9,040 g is on target."
  pour(tab, "9040")
  expect left_in(tab, "CP-2611") == "7 g"
}

test "a scrap that would call for a rescue is left, all of it" {
  (left, ask) = each(
    ("402", "402 g. That uses up this lot, with 2 g extra."),
    ("403", "400 g."),
    ("440", "400 g."),
  )

  tab = tab_with_scrap(40)
  recount(tab, "GP-77", left)
  start_batch(tab, "20")
  pour_each(tab, ["9000", "6000", "3000", "1600"])
  expect told(tab) == "{ask} From 398 to 402 g is on target."
  _ = pour_as_asked(tab)
  expect tab.is_visible("Batch 1 · 20 kg") and tab.is_visible("Finish the batch")
}

test "a scrap is left if the small scale wouldn't take it" {
  (most, ask) = each(("1604", "Garlic 1,600 g"), ("1605", "Garlic 1,605 g"))
  tab = tab_with_two_scales()
  enter_small_scale(tab, 1, most)
  tab.click("Save the scales")
  set_largest_scrap(tab, 40)
  recount(tab, "BW-905", "1605")
  start_batch(tab, "20")
  expect pour_as_asked(tab)[3] == ask
}

test "after a full load of the small scale, the scrap comes with the rest" {
  tab = tab_with_two_scales()
  set_largest_scrap(tab, 500)
  recount(tab, "BW-905", "1765")
  start_batch(tab, "20")
  pour_each(tab, ["9000", "6000", "3300"])
  expect pour_as_asked(tab)[3..] == ["Garlic 1,600 g", "Top up Garlic 165 g", "Salt 440 g"]
}

test "striking out a reading brings its scrap back" {
  tab = started_with("9040")
  pour(tab, "9040")
  strike_last(tab)
  expect asked(tab) == "Chili paste 9,040 g"
}

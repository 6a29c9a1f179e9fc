import test_tabs { BrowserTab, css, open_tab }
import ../steps {
  add_approval, asked, enter_extra, in_days, layers, left_in, pour, pour_each, record_extra,
  recount, rows, save_entry, start_batch, started_tab, stop_batch, strike_last, withdraw,
}

with test_tabs

const unlisted_vinegar = "Vinegar, lot PB-31 from Pasar Borong Jaya (Not on the list)"

// The vinegar comes from a supplier who isn't on the list.
fn spoiled_tab() -> BrowserTab {
  tab = started_tab()
  pour_each(tab, ["9000", "6000"])
  record_extra(tab, unlisted_vinegar, "3000")
  tab
}

test "an unapproved lot goes on the record, and its batch can only be stopped" {
  tab = spoiled_tab()
  expect left_in(tab, "CK-118") == "4,000 g" and left_in(tab, "PB-31") == "7,000 g"
  tab.click("Halal list")
  add_approval(tab, "Vinegar", "Pasar Borong Jaya", "H-1", in_days(5))
  tab.click("Weigh")
  expect tab.is_visible("Don't pour any more") and tab.count(css("#reading, .finish")) == 0
  expect tab.texts(css(".cause"))
    == ["A lot that wasn't approved has gone in, so this batch can't be finished for bottling."]

  stop_batch(tab)
  expect tab.texts(css(".stamp")) == ["Not for bottling"]
  expect rows(tab, ".lot-table", [2, 4, 5, 6]) == [
    "CP-2611 | SAMPLE-101 | Oct 27, 2027 | 9,000 g",
    "GU-0412 | SAMPLE-103 | Apr 14, 2028 | 6,000 g",
    "PB-31 | Not approved |  | 3,000 g",
  ]
  expect tab.texts(css(".total span")) == ["Total", "18,000 g"]

  tab.click("All sheets")
  tab.type("Search", "PB-31")
  expect rows(tab, ".archive", [1, 3]) == ["1 · Sos Cili | Stopped"]
  expect tab.texts(css(".lot-warning")) == ["PB-31 is in this batch: not approved"]
  tab.click("Download all as CSV")
  expect tab.downloads()[0].text().lines()[3]
    == "1,2027-03-01,Sos Cili,Stopped,Vinegar,PB-31,Pasar Borong Jaya,Not approved,,3000,PB-31 is in this batch: not approved"
}

test "striking out an unapproved reading lets the batch go on, and leaves a warning" {
  tab = spoiled_tab()
  strike_last(tab)
  expect left_in(tab, "CK-118") == "4,000 g" and left_in(tab, "PB-31") == "10,000 g"
  tab.click("Weigh")
  expect asked(tab) == "Vinegar 3,000 g" and tab.texts(css(".lots strong")) == ["CK-118"]
  tab.click("Lot CK-118")
  pour_each(tab, ["3000", "1600", "400"])
  tab.click("Finish the batch")
  expect tab.texts(css(".figure")) == ["20,000 g", "59 × 340 g"]
  expect tab.has_text(css(".sheet > .alert"), "Lot PB-31 may be in this batch")

  tab.click("All sheets")
  tab.type("Search", "PB-31")
  expect tab.texts(css(".lot-warning")) == ["PB-31 may be in this batch: not approved"]
  tab.click("Download all as CSV")
  expect tab.downloads()[0].text().lines()[6]
    == "1,2027-03-01,Sos Cili,Bottled,Vinegar,PB-31,Pasar Borong Jaya,Not approved,,0,PB-31 may be in this batch: not approved"
}

test "a lot that's withdrawn while the form is open is recorded as not approved, and says both" {
  (tab, other) = (started_tab(), open_tab("/halal"))

  // With a second supplier, the withdrawal doesn't put the batch on hold.
  add_approval(other, "Vinegar", "Pasar Borong Jaya", "H-1", in_days(5))
  enter_extra(tab, "Vinegar, lot CK-118 from Cuka Seri", "3500")
  expect tab.count(css("dialog .alert")) == 0
  withdraw(other, "Vinegar from Cuka Seri")
  save_entry(other, "Vinegar from Cuka Seri", "NEW-1")
  expect tab.has_text(css("dialog .alert"), "CK-118 isn't approved.")
  expect tab.value("From") == "4"

  tab.click("Add to the batch")
  expect tab.texts(css(".withdrawn")) == [
    "Lot CK-118 is in this batch, and this Vinegar from Cuka Seri wasn't approved when it was recorded. Its approval has been withdrawn. Ask your halal supervisor before you use the sauce.",
  ]
  stop_batch(tab)
  tab.click("All sheets")
  expect tab.texts(css(".lot-warning"))
    == ["CK-118 is in this batch: not approved and approval withdrawn"]
}

const first_chili = "Chili paste, lot CP-2611 from Ladang Merah"

// Takes the recount that the form offers.
fn recount_here(tab: BrowserTab, code: Str, grams: Str) {
  tab.click("Recount {code}")
  expect tab.has_text(css("dialog"), "Enter what it really had before this pour.")
  tab.type("Grams in the lot", grams)
  tab.click("Save the count")
}

test "a pour that's more than its lot has is recounted on the spot, and comes off once" {
  (reading, count, poured, size, left) = each(
    ("600", "600", "9,600 / 9,600 g", "Batch 1 · 21.334 kg", "0 g"),
    ("500", "1200", "9,500 / 9,500 g", "Batch 1 · 21.112 kg", "700 g"),
  )

  tab = started_tab()
  pour(tab, "9000")
  enter_extra(tab, first_chili, reading)
  recount_here(tab, "CP-2611", count)
  tab.click("Add to the batch")
  expect tab.texts(css(".progress .amount"))[0] == poured and tab.is_visible(size)
  expect left_in(tab, "CP-2611") == left
}

test "a lot that the batch has emptied is still listed" {
  tab = started_tab()
  pour(tab, "9400")
  expect tab.is_visible("Batch 1 · 20.889 kg")
  enter_extra(tab, first_chili, "30")
  recount_here(tab, "CP-2611", "30")
  tab.click("Add to the batch")
  expect tab.texts(css(".progress .amount"))[0] == "9,430 / 9,400 g"
  expect tab.is_visible("Batch 1 · 20.889 kg")

  stop_batch(tab)
  expect rows(tab, ".lot-table", [2, 6]) == ["CP-2611 | 9,430 g"]
  expect left_in(tab, "CP-2611") == "0 g"
}

// With CP-2618 empty, a recount of the chili paste can start or end a hold under the open form.
test "whatever the list has of a lot, a pour gets on the record and leaves what's really there" {
  set_time_limit(120s)
  (lot, code, line) = each((first_chili, "CP-2611", 0), (unlisted_vinegar, "PB-31", 2))
  (listed, is_struck, really_left) = (each(0, 400), each(false, true), each(0, 9_000))
  tab = started_tab()
  record_extra(tab, lot, "100")
  recount(tab, "CP-2618", "0")
  recount(tab, "{code}", "{listed}")
  tab.click("Weigh")
  if is_struck { strike_last(tab) }

  enter_extra(tab, lot, "600")
  recount_here(tab, "{code}", "{600 + really_left}")
  tab.click("Add to the batch")
  expect tab.texts(css(".progress .amount b"))[line] == if is_struck { "600" } else { "700" }
  expect left_in(tab, "{code}") == grams(really_left)
}

test "the form keeps its lot and grams through a recount that's canceled, too low or 0" {
  tab = started_tab()
  enter_extra(tab, "Salt, lot GP-77 from Garam Pantai", "10000")
  expect not tab.is_visible("Recount GP-77")
  tab.type("Grams that went in", "10001")
  tab.click("Recount GP-77")
  tab.press("escape")
  for count in ["0", "10000", "10001"] { recount_here(tab, "GP-77", count) }
  tab.click("Add to the batch")
  expect tab.texts(css(".progress .amount b"))[4] == "10,001" and left_in(tab, "GP-77") == "0 g"
}

test "going back to no lot records nothing" {
  tab = started_tab()
  enter_extra(tab, first_chili, "9500")
  expect tab.is_visible("Recount CP-2611")
  tab.type("From", "Choose a lot")
  tab.click("Add to the batch")
  expect tab.texts(css("dialog .alert")) == ["Choose the lot that you poured from."]
  expect not tab.is_visible("Recount CP-2611")
}

test "a recount doesn't let the form add to a batch that another tab has moved on" {
  tab = started_tab()
  pour(tab, "9000")
  enter_extra(tab, first_chili, "600")
  pour(open_tab("/"), "6000")
  recount_here(tab, "CP-2611", "600")
  tab.click("Add to the batch")
  expect tab.is_visible("That has changed in another tab, so nothing was done.")
  expect tab.texts(css(".progress .amount b"))[..2] == ["9,000", "6,000"]
}

test "a lot that an earlier batch emptied isn't listed" {
  tab = started_tab()
  pour(tab, "9400")
  stop_batch(tab)
  start_batch(tab, "20")
  tab.click("More went in")
  expect tab.texts(css("option"))[1] == "Chili paste, lot CP-2618 from Ladang Merah"
}

test "a pour that ran on into a second lot has both lots on its sheet, even if it held the batch" {
  tab = started_tab()
  tab.click("Lot CP-2618")
  pour(tab, "14000")
  expect tab.is_visible("Don't pour any more")
  record_extra(tab, "Chili paste, lot CP-2611 from Ladang Merah", "200")
  expect tab.is_visible("Don't pour any more")

  stop_batch(tab)
  expect rows(tab, ".lot-table", [2, 6]) == ["CP-2618 | 14,000 g", "CP-2611 | 200 g"]
}

test "an extra pour needs a lot that has that much, and a batch that hasn't moved on" {
  tab = started_tab()
  tab.click("More went in")
  expect tab.texts(css("option")) == [
    "Choose a lot",
    "Chili paste, lot CP-2611 from Ladang Merah",
    "Chili paste, lot CP-2618 from Ladang Merah",
    "Sugar, lot GU-0412 from Gula Utara",
    "Vinegar, lot CK-118 from Cuka Seri",
    "Garlic, lot BW-905 from Ladang Merah",
    "Salt, lot GP-77 from Garam Pantai",
    "Chili paste, lot BP-7702 from Borong Pedas (Approval expired)",
    "Vinegar, lot PB-31 from Pasar Borong Jaya (Not on the list)",
  ]
  expect tab.count(css("optgroup[label='Not approved'] option")) == 2
  tab.click("Add to the batch")
  expect tab.texts(css("dialog .alert")) == ["Choose the lot that you poured from."]
  tab.type("From", "Vinegar, lot CK-118 from Cuka Seri")
  expect tab.texts(css("dialog .alert")) == ["Enter whole grams, such as 4500."]
  tab.type("Grams that went in", "4001")
  expect tab.has_text(css("dialog .alert"), "CK-118 has only 4,000 g left.")

  tab.type("Grams that went in", "4000")
  pour(open_tab("/"), "9000")
  tab.click("Add to the batch")
  expect tab.is_visible("That has changed in another tab, so nothing was done.")
  expect layers(tab, "poured").size == 1
}

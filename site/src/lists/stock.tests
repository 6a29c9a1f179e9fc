import test_tabs { BrowserTab, css, open_tab }
import ../steps { asked, finished_tab, pour, pour_each, receive, recount, rows, started_tab }

with test_tabs

fn lots(tab: BrowserTab, search: Str) -> List<Text> {
  tab.type("Search", search)
  rows(tab, ".stock", [1, 2, 3, 4, 5])
}

test "stock shows what a batch has left of each lot, and each lot's standing" {
  tab = finished_tab()
  tab.click("Stock")
  expect lots(tab, "chili") == [
    "Chili paste | CP-2618 | Ladang Merah | Approved | 39,480 g",
    "Chili paste | BP-7702 | Borong Pedas | Approval expired | 15,000 g",
  ]
  tab.click("Show empty lots")
  expect lots(tab, "CP-2611") == ["Chili paste | CP-2611 | Ladang Merah | Approved | 0 g"]
}

test "receiving an approved lot lets a held rescue go on, and an unlisted one doesn't" {
  tab = started_tab()
  pour_each(tab, ["9000", "8400"])
  tab.click("receive a lot")
  receive(tab, "Vinegar", "Gula Utara", "X-1", "5")
  tab.click("Weigh")
  expect tab.is_visible("Don't pour any more")

  tab.click("Stock")
  receive(tab, " vinegar", "CUKA SERI ", "CK-119", "0.2")
  expect lots(tab, "CK-119") == ["Vinegar | CK-119 | Cuka Seri | Approved | 200 g"]
  tab.click("Weigh")
  expect tab.is_visible("Rescued: 20 kg becomes 28 kg")
}

test "a lot that's half filled in, or already there, isn't added" {
  tab = open_tab("/stock")
  for (supplier, code, weight, why) in [
    (" ", "A", "1", "Name the ingredient and its supplier."),
    ("Cuka Seri", "", "1", "Enter the lot number from the label."),
    ("Cuka Seri", "ck-118", "1", "That lot is already in the list. Recount it instead."),
    ("Cuka Seri", "A", "0", "Enter the weight in kg, up to 2,000."),
  ] {
    receive(tab, "Vinegar", supplier, code, weight)
    expect tab.texts(css("dialog .alert.danger")) == [why]
    tab.click("Cancel")
  }

  expect lots(tab, "vinegar").size == 2
}

test "a lot can be recounted, or written off" {
  tab = open_tab("/stock")
  recount(tab, "CK-118", "3,950")
  recount(tab, "PB-31", "0")
  expect lots(tab, "vinegar") == ["Vinegar | CK-118 | Cuka Seri | Approved | 3,950 g"]
}

test "a lot that had more than its count is recounted without losing the reading" {
  tab = started_tab()
  tab.type("Scale reading", "9450")
  tab.click("Recount CP-2611")
  tab.type("Grams in the lot", "9450")
  tab.click("Save the count")
  expect tab.texts(css(".verdict")) == ["450 g over. The batch will grow to 21 kg."]
  tab.click("Record")
  expect asked(tab) == "Sugar 6,300 g"
}

test "striking out a reading doesn't add to a lot that has been recounted since" {
  // Only 900 g went in, which the count shows.
  tab = started_tab()
  pour(tab, "9000")
  tab.click("Stock")
  recount(tab, "CP-2611", "8500")
  tab.click("Weigh")
  tab.click("Fix the last reading")
  expect tab.has_text(css("dialog"), "CP-2611 has been recounted since, so it gets nothing back.")
  tab.click("Strike it out")
  expect tab.texts(css(".lot-line"))[0] == "CP-2611 8,500 g left"
}

test "a count that was left open can't undo a pour from another tab" {
  tab = open_tab("/stock")
  tab.click("Recount CP-2611")
  tab.type("Grams in the lot", "9350")
  pour(started_tab(), "9000")
  tab.click("Save the count")
  expect lots(tab, "CP-2611") == ["Chili paste | CP-2611 | Ladang Merah | Approved | 400 g"]
  expect tab.is_visible("That has changed in another tab, so nothing was done.")
}

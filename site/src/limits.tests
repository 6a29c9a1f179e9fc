// These give the page kitchens at the ends of its limits.
import json
import test_tabs { BrowserTab, css, open_tab }
import ./rules/examples { amend, chili_sauce, from_ali, march, noon_on, stocked_pantry }
import ./rules/recipe { Line, Recipe }
import ./rules/scales { Scales, SmallScale }
import ./steps {
  asked, enter_extra, open_backup, pour, pour_as_asked, rows, stop_batch, strike_last, withdraw,
}
import ./rules/kitchen { Kitchen }

fn tab_with(saved: Kitchen) -> BrowserTab {
  tab = open_tab("/")
  tab.store(:unsent, "kitchen", json.encode(saved))
  tab
}

fn huge_kitchen() -> Kitchen {
  var pantry = stocked_pantry()
  for ingredient in ["Chili", "Sugar", "Vinegar"] {
    amend(edit pantry, from_ali(ingredient), it => it.valid_from = march(1))
  }

  for lot_id in 0..4 { pantry.set_left(lot_id, 2_000_000) }

  Kitchen { name: "Huge", capacity: 2_000_000, pantry, recipes: [chili_sauce()] }
}

test "the worst overpour of the smallest ingredient is held" with test_tabs {
  var huge = huge_kitchen()
  lines: List<Line> = [
    Line { ingredient: "Chili", part: 1, color: :chili },
    Line { ingredient: "Sugar", part: 100_000, color: :cream },
    Line { ingredient: "Vinegar", part: 100_000, color: :salt },
  ]

  huge.start(Recipe { ..chili_sauce(), lines }, 1_500_000, "", march(15))
  tab = tab_with(huge)
  expect asked(tab) == "Chili 7 g"
  pour(tab, "2000000")
  expect tab.has_text(css(".hold"), "in proportion is 400,002,000 kg.")
}

// The sugar's target is 5 g in a batch of 4,300 g, but is rounded down to 4 g from 4,334 to 4,499
// g. So after 6 g of it, which is on target, no rescue is smaller than 4,500 g.
fn ragged_tab(take ragged: Kitchen) -> BrowserTab {
  lines: List<Line> = [
    Line { ingredient: "Vinegar", part: 3, color: :salt },
    Line { ingredient: "Sugar", part: 1, color: :cream },
    Line { ingredient: "Chili", part: 996, color: :chili },
  ]

  ragged.start(Recipe { ..chili_sauce(), lines }, 4_300, "", march(15))
  tab = tab_with(ragged)
  for reading in ["12", "6"] { pour(tab, reading) }
  tab
}

test "a typed reading is judged by the stock that it would leave" with test_tabs {
  var scarce = huge_kitchen()
  scarce.pantry.set_left(0, 4_400)
  scarce.pantry.set_left(1, 0)
  tab = ragged_tab(scarce)
  tab.type("Scale reading", "4330")
  expect tab.texts(css(".verdict"))
    == ["47 g over. There's too little approved stock to rescue that."]
  tab.click("Record")
  expect tab.texts(css(".cause"))
    == ["Chili is 82 g short. It needs 152 g, and approved lots have 70 g."]
}

test "a rescue doesn't put its size down to an overpour that needs less" with test_tabs {
  (capacity, said) = each(
    (30_000, "Chili went 47 g over. This is the smallest batch that has everything in proportion."),
    (
      4_400,
      "Chili went 47 g over. The smallest batch that has everything in proportion is 4.5 kg.",
    ),
  )

  // The chili alone would be in proportion at 4,348 g.
  tab = ragged_tab(Kitchen { ..huge_kitchen(), capacity })
  pour(tab, "4330")
  expect tab.texts(css(".rescue p, .hold p"))[0] == said
}

test "a sheet from before rescues were made smaller keeps the size that was printed"
    with test_tabs {
  tab = ragged_tab(huge_kitchen())
  pour(tab, "4330")
  stop_batch(tab)
  expect rows(tab, ".reading-table", [4]) == ["", "", "Overpour, calls for 4.5 kg"]

  saved = tab.stored(:unsent, "kitchen") else ""
  tab.store(:unsent, "kitchen", saved.replace(`,"final_size":4500`, ""))
  expect rows(tab, ".reading-table", [4]) == ["", "", "Overpour, calls for 6 kg"]
}

test "a kitchen that was saved with a pour from no lot still opens, can stop that batch, and warns"
    with test_tabs {
  var huge = huge_kitchen()
  huge.start(chili_sauce(), 1_000, "", march(15))
  huge.record(0, 0, 500, noon_on(15), :extra)
  tab = open_tab("/")
  tab.store(:unsent, "kitchen", json.encode(huge).replace(`"lot_id":0`, `"lot_id":77`))
  tab.reload()
  stop_batch(tab)
  expect rows(tab, ".lot-table", [2, 6]) == ["C1 | 500 g"]

  withdraw(tab, "Chili from Ali")
  tab.click("Sheets")
  expect tab.texts(css(".lot-warning")) == ["C1 is in this batch: approval withdrawn"]
}

test "the largest batch on offer can be started, though a scarce ingredient rounds up"
    with test_tabs {
  var scarce = huge_kitchen()
  scarce.capacity = 30_000
  scarce.pantry.set_left(2, 31)
  lines: List<Line> = [
    Line { ingredient: "Chili", part: 500, color: :chili },
    Line { ingredient: "Sugar", part: 15, color: :cream },
    Line { ingredient: "Vinegar", part: 200, color: :salt },
  ]

  // The sugar's target is 31 g in a batch of 1,523 g, but 32 g in one of 1,500 g.
  scarce.recipes = [Recipe { ..chili_sauce(), lines }]
  tab = tab_with(scarce)
  tab.click(css(".largest button"))
  expect not tab.is_disabled("Start weighing")
  expect tab.value("Batch size in kg") == "1.4"
}

fn kitchen_of_a_thousand_sheets() -> Kitchen {
  var huge = huge_kitchen()
  for _ in 0..1_000 {
    huge.start(chili_sauce(), 1_000, "Aminah", march(15))
    for (line, lot_id, grams) in [
      (0, 0, 500), (1, 2, 330), (0, 0, 20), (0, 1, 30), (2, 3, 100), (2, 3, 100), (2, 3, 20),
    ] {
      huge.record(line, lot_id, grams, noon_on(15), :extra)
    }

    huge.finish(noon_on(15))
  }

  huge
}

test "a kitchen with a thousand sheets still weighs, saves, searches, warns and restores"
    with test_tabs {
  set_time_limit(120s)
  var huge = kitchen_of_a_thousand_sheets()
  tab = tab_with(huge)
  tab.click("Start weighing")
  pour(tab, "10000")
  expect asked(tab) == "Sugar 6,000 g" and tab.count(css(".storage-problem")) == 0
  tab.click("Sheets")
  tab.type("Search", "777")
  expect rows(tab, ".archive", [1, 5]) == ["777 · Chili sauce | 1,100 g"]

  withdraw(tab, "Sugar from Ali")
  tab.click("Sheets")
  tab.click("Download all as CSV")
  expect tab.downloads()[0].text().lines().count(line => line.ends_with("withdrawn")) == 1_000

  huge.sheets.truncate(900)
  open_backup(tab, json.encode(huge))
  expect tab.has_text(css("dialog"), " 100 sheets would be lost.")
  tab.click("Replace everything")
  expect tab.is_visible("The backup has been restored.")
}

test "a kitchen with a thousand sheets keeps a choice, recounts a pour and goes out of date"
    with test_tabs {
  set_time_limit(120s)
  tab = tab_with(kitchen_of_a_thousand_sheets())
  tab.click("Start weighing")
  pour(tab, "100")
  strike_last(tab)
  tab.click("Lot C2")
  tab.click("None went in: 100 g of Chili, lot C1")
  tab.click("None of it went in")
  tab.reload()
  expect tab.is_checked("Lot C2") and tab.count(css(".to-redo")) == 0

  tab.set_storage_full(true)
  enter_extra(tab, "Chili, lot C2 from Ali", "2000000")
  tab.click("Recount C2")
  tab.type("Grams in the lot", "2000000")
  for step in ["Save the count", "Add to the batch"] { tab.click(step) }
  tab.set_storage_full(false)
  withdraw(open_tab("/"), "Sugar from Ali")
  expect tab.texts(css(".unsaved-readings li")) == ["Batch 1001: 2,000,000 g of Chili, lot C2"]
}

fn stock_spices(edit huge: Kitchen, lines: [Line]) {
  for line in lines[3..] {
    huge.pantry.receive("L", from_ali(line.ingredient), 2_000_000)
    huge.pantry.set_approval(
      from_ali(line.ingredient),
      huge.pantry.approvals.get(from_ali("Chili")),
    )
  }
}

test "a long search for a rescue's size doesn't hold up the page" with test_tabs {
  var huge = huge_kitchen()
  lines = List.filled_by(24, i => Line {
    ingredient: ["Vinegar", "Sugar", "Chili"].get(i) else "Spice {i}",
    part: if i == 0 { 2 } else if i == 1 { 1 } else { 20_000 },
    color: :salt,
  })

  stock_spices(edit huge, lines)

  // The sugar's target is 5 g here, but is rounded down to 4 g from 1,980.014 to 2,053.348 kg.
  huge.start(Recipe { ..chili_sauce(), lines, tolerance: 0.0 }, 1_980_000, "", march(15))
  tab = tab_with(huge)
  for reading in ["8", "6"] { pour(tab, reading) }
  tab.type("Scale reading", "90010")
  tab.click("Record")
  expect tab.has_text(css(".hold"), "in proportion is 2,053.348 kg.")
}

test "a long search for a batch that suits the scales doesn't hold up the page" with test_tabs {
  var huge = huge_kitchen()
  lines = List.filled_by(24, i => Line {
    ingredient: ["Vinegar", "Sugar", "Chili"].get(i) else "Spice {i}",
    part: [20, 80, 320, 1_280].get(i) else 4_915,
    color: :salt,
  })

  // From 2,000 kg down to 7.9 kg, one of the first four is always over 100 g and under 500 g.
  stock_spices(edit huge, lines)
  huge.recipes = [Recipe { ..chili_sauce(), lines }]
  huge.scales = Scales { kettle_step: 100, small: SmallScale { step: 1, most: 100 } }
  expect tab_with(huge).count(css(".largest")) == 0

  huge.scales = Scales { kettle_step: 100, small: SmallScale { step: 1, most: 30_000 } }
  tab = tab_with(huge)
  tab.click("1,980.2 kg")
  tab.click("Start weighing")
  expect asked(tab) == "Vinegar 396 g"
}

test "the largest batch takes the largest scrap of each of 24 lots, and fits a phone"
    with test_tabs {
  set_time_limit(120s)
  var huge = huge_kitchen()
  lines = List.filled_by(24, i => Line {
    ingredient: ["Vinegar", "Sugar", "Chili"].get(i) else "Spice {i} ".pad_end(40, fill: 'w'),
    part: if i == 0 { 75 } else { 1 },
    color: :salt,
  })

  stock_spices(edit huge, lines)
  (huge.recipes, huge.largest_scrap) = ([Recipe { ..chili_sauce(), lines, tolerance: 5.0 }], 500)
  for line, portion in huge.trial(huge.recipes[0], 1_900_000, march(15)).portions() {
    lot_id = huge.pantry.offered(lines[line].ingredient, march(15))[0].id
    huge.pantry.set_left(lot_id, portion.target + 500)
  }

  tab = tab_with(huge)
  tab.resize(390, 800)
  tab.type("Batch size in kg", "1900")
  expect not tab.overflows_horizontally(css(".needs"))
  tab.click("Start weighing")
  expect pour_as_asked(tab).size == 24
  tab.click("Finish the batch")
  expect tab.texts(css(".figures dd"))[..2] == ["1,912,000 g", "Planned as 1,900 kg"]
  expect not tab.overflows_horizontally(css(".proportion-table"))
}

import test_tabs { css, open_tab }
import ../steps {
  finished_tab, pour, pour_as_asked, pour_each, rows, set_own_tolerance, set_step, start_batch,
  started_tab, stop_batch, strike_last, tab_with_step, tab_with_two_scales,
}

with test_tabs

test "a rescued batch's sheet has its weight, its bottles and every lot" {
  tab = finished_tab()
  expect tab.texts(css(".stamp")) == ["In proportion"]
  expect tab.texts(css(".figures dd")) == [
    "22,012 g",
    "Planned as 20 kg, and rescued at 22 kg",
    "65 × 340 g",
    "64 full, and one with 252 g",
  ]
  expect tab.count(css(".bottle")) == 65
  expect (tab.attribute(css(".bottle.last"), "style") else "").contains("74%")
  expect rows(tab, ".lot-table", [1, 2, 3, 4, 6]) == [
    "Chili paste | CP-2611 | Ladang Merah | SAMPLE-101 | 9,400 g",
    "Chili paste | CP-2618 | Ladang Merah | SAMPLE-101 | 520 g",
    "Sugar | GU-0412 | Gula Utara | SAMPLE-103 | 6,600 g",
    "Vinegar | CK-118 | Cuka Seri | SAMPLE-104 | 3,290 g",
    "Garlic | BW-905 | Ladang Merah | SAMPLE-106 | 1,760 g",
    "Salt | GP-77 | Garam Pantai | SAMPLE-107 | 442 g",
  ]
  expect rows(tab, ".lot-table", [5])[1..4] == ["Oct 27, 2027", "Apr 14, 2028", "Mar 13, 2027"]
  expect tab.texts(css(".total span")) == ["Total", "22,012 g"]
}

test "a sheet compares the proportions, and has each reading" {
  tab = finished_tab()
  tab.reload()
  expect rows(tab, ".proportion-table", [1, 2, 3, 4]) == [
    "Chili paste | 45.00% | 45.07% | 9,920 g",
    "Sugar | 30.00% | 29.98% | 6,600 g",
    "Vinegar | 15.00% | 14.95% | 3,290 g",
    "Garlic | 8.00% | 8.00% | 1,760 g",
    "Salt | 2.00% | 2.01% | 442 g",
  ]
  expect rows(tab, ".reading-table", [2, 4, 5])[..4] == [
    "CP-2611 |  | 9,000 g",
    "GU-0412 | Overpour, calls for 22 kg | 6,600 g",
    "CP-2611 | Top-up | 400 g",
    "CP-2618 | Top-up | 520 g",
  ]
}

test "a stopped batch has no bottles, and shows its reason and what was struck out" {
  tab = started_tab()
  pour_each(tab, ["9000", "16000"])
  strike_last(tab)
  pour(tab, "15000")
  tab.click("Stop the batch")
  tab.type("Reason", "The sack split")
  tab.click("Stop and file its sheet")

  expect tab.texts(css(".stamp")) == ["Not for bottling"] and tab.count(css(".bottle")) == 0
  expect tab.texts(css(".figures dd"))
    == ["24,000 g", "Planned as 20 kg", "None", "Stopped: The sack split"]
  expect tab.texts(css(".struck del")) == ["16,000 g of Sugar, lot GU-0412"]
}

test "a batch that needed no rescue, and fills its bottles exactly" {
  tab = open_tab("/")
  tab.click("Kuah Rojak")
  tab.type("Batch size in kg", "5")
  tab.type("Weighed by", " Aminah ")
  tab.click("Start weighing")
  pour_each(tab, ["2400", "1300", "900", "400"])
  tab.click("Finish the batch")
  expect tab.texts(css(".figures dd")) == ["5,000 g", "Planned as 5 kg", "20 × 250 g", "All full"]
  expect tab.has_text(css(".byline"), "Weighed by Aminah")
}

test "up to 160 bottles are drawn, and one gram more needs another bottle" {
  (kilos, salt, bottles, filled, drawn) = each(
    ("16", "Salt 320 g", "160 × 100 g", "All full", 160),
    ("16.001", "Salt 321 g", "161 × 100 g", "160 full, and one with 1 g", 0),
  )

  tab = open_tab("/recipes")
  tab.click("Edit Sos Cili")
  tab.type("Grams in a bottle", "100")
  tab.click("Save")
  start_batch(tab, kilos)
  expect pour_as_asked(tab)[4] == salt
  tab.click("Finish the batch")
  expect tab.texts(css(".figures dd"))[2..] == [bottles, filled]
  expect tab.count(css(".bottle")) == drawn
}

test "a sheet that doesn't exist says so" {
  expect open_tab("/sheets/7").is_visible("There's no sheet for batch 7")
}

test "a long list of readings is shown in full" {
  tab = started_tab()
  for _ in 0..30 { pour(tab, "10") }
  stop_batch(tab)
  expect tab.count(css(".reading-table tbody tr")) == 30
}

test "the plan and the sheet have each step and tolerance, and mark those that were widened" {
  shown: List<Text> = ["10 g | ±11 g"] + List.filled(4, "10 g | ±10 g*")
  tab = tab_with_step(10)
  tab.click("Weigh")
  tab.type("Batch size in kg", "5")
  expect rows(tab, ".needs", [4, 5]) == shown and tab.count(css(".widened-note")) == 1
  tab.click("Start weighing")
  pour_each(tab, ["2250", "1500", "750", "400", "110"])
  tab.click("Finish the batch")
  expect tab.texts(css(".figures dd"))[..3] == ["5,010 g", "Planned as 5 kg", "15 × 340 g"]

  set_step(tab, 50)
  set_own_tolerance(tab, 1, "5")
  tab.visit("/sheets/1")
  expect rows(tab, ".proportion-table", [5, 6]) == shown and tab.count(css(".widened-note")) == 1
}

test "a rescued sheet has the scales of its plan, and the tolerances of its final size" {
  tab = tab_with_two_scales()
  start_batch(tab, "20")
  pour_each(tab, ["9000", "6000", "3300"])
  _ = pour_as_asked(tab)
  tab.click("Finish the batch")
  expect rows(tab, ".proportion-table", [5, 6]) == [
    "20 g | ±49 g",
    "20 g | ±33 g",
    "20 g | ±20 g*",
    "1 g small scale | ±8 g",
    "1 g small scale | ±2 g",
  ]
}

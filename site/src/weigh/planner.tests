import test_tabs { css, open_tab, role }
import ../steps { layers, rows }

with test_tabs

test "the plan shows each target beside its approved stock, and the bottles" {
  tab = open_tab("/")
  expect rows(tab, ".needs", [1, 2, 3]) == [
    "Chili paste | 9,000 g | 49,400 g",
    "Sugar | 6,000 g | 50,000 g",
    "Vinegar | 3,000 g | 4,000 g",
    "Garlic | 1,600 g | 12,000 g",
    "Salt | 400 g | 10,000 g",
  ]
  expect tab.is_visible("Makes 59 bottles of 340 g")

  tab.click("Kuah Rojak")
  tab.type("Batch size in kg", "2.5")
  expect tab.texts(css(".needs strong")) == ["1,200 g", "650 g", "450 g", "200 g"]
  expect tab.is_visible("Makes 10 bottles of 250 g")
}

test "a size that can't be made says why, and can't be started" {
  tab = open_tab("/")
  for (typed, why) in [
    ("", "Enter a batch size, up to 2,000 kg."),
    ("-3", "Enter a batch size, up to 2,000 kg."),
    ("0.2", "This batch is too small to weigh. Each ingredient needs at least 5 g."),
    ("30", "With its tolerance, this batch needs room for 30.149 kg. The kettle holds 30 kg."),
    ("28", "There isn't enough approved stock for this batch."),
  ] {
    tab.type("Batch size in kg", typed)
    expect tab.texts(css(".work .alert")) == [why]
    expect tab.is_disabled("Start weighing")
  }

  expect rows(tab, ".needs", [1, 2, 3])[2] == "Vinegar | 4,200 g | 200 g short 4,000 g"
}

test "the largest batch on offer can be started" {
  tab = open_tab("/")
  tab.click("26.6 kg")
  expect not tab.is_disabled("Start weighing")
  tab.click("Kuah Rojak")
  tab.click("29.7 kg")
  expect not tab.is_disabled("Start weighing")
}

test "the kettle draws the plan to scale, and cuts it off at the rim" {
  tab = open_tab("/")
  expect layers(tab, "due") == ["228.0 72.0", "180.0 48.0", "156.0 24.0", "143.2 12.8", "140.0 3.2"]
  expect tab.texts(css(".kettle .weight")) == ["30 kg", "20 kg"]
  expect tab.count(css(".too-big")) == 0

  tab.type("Batch size in kg", "50")
  expect layers(tab, "due")[..2] == ["120.0 180.0", "36.0 84.0"]
  expect tab.count(css(".too-big")) == 1
}

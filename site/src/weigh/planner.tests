import test_tabs { css, open_tab, role }
import ../steps {
  enter_small_scale, layers, pour_as_asked, receive, recount, rows, set_own_tolerance, set_step,
  tab_with_step, tab_with_two_scales,
}

with test_tabs

test "the plan shows each target beside its approved stock, and the bottles" {
  tab = open_tab("/")
  expect rows(tab, ".needs", [1, 2, 3]) == [
    "Chili paste | 9,000 g | 49,400 g",
    "Sugar | 6,000 g | 50,000 g",
    "Vinegar | 3,000 g | 4,000 g",
    "Garlic | 1,600 g | 12,000 g",
    "Salt | 400 g | 10,000 g",
  ]
  expect tab.is_visible("Makes 59 bottles of 340 g")

  tab.click("Kuah Rojak")
  tab.type("Batch size in kg", "2.5")
  expect tab.texts(css(".needs strong")) == ["1,200 g", "650 g", "450 g", "200 g"]
  expect tab.is_visible("Makes 10 bottles of 250 g")
}

test "a plan outlasts a look at Stock, but not a reload" {
  tab = open_tab("/")
  tab.click("Kuah Rojak")
  tab.type("Batch size in kg", "5")
  tab.type("Weighed by", "Aminah")
  for screen in ["Stock", "Weigh"] { tab.click(screen) }
  expect tab.is_checked("Kuah Rojak") and tab.is_visible("Makes 20 bottles of 250 g")
  expect tab.value("Batch size in kg") == "5" and tab.value("Weighed by") == "Aminah"

  tab.reload()
  expect tab.is_checked("Sos Cili") and tab.is_visible("Makes 59 bottles of 340 g")
  expect tab.value("Batch size in kg") == "20" and tab.value("Weighed by") == ""
}

test "a size that can't be made says why, and can't be started" {
  tab = open_tab("/")
  for (typed, why) in [
    ("", "Enter a batch size, up to 2,000 kg."),
    ("-3", "Enter a batch size, up to 2,000 kg."),
    ("0.2", "This batch is too small to weigh. Each ingredient needs at least 5 g."),
    ("30", "With its tolerance, this batch needs room for 30.149 kg. The kettle holds 30 kg."),
    ("28", "There isn't enough approved stock for this batch."),
  ] {
    tab.type("Batch size in kg", typed)
    expect tab.texts(css(".work .alert")) == [why]
    expect tab.is_disabled("Start weighing")
  }

  expect rows(tab, ".needs", [1, 2, 3])[2] == "Vinegar | 4,200 g | 200 g short 4,000 g"
}

test "the largest batch on offer can be started" {
  tab = open_tab("/")
  tab.click("26.6 kg")
  expect not tab.is_disabled("Start weighing")
  tab.click("Kuah Rojak")
  tab.click("29.7 kg")
  expect not tab.is_disabled("Start weighing")
}

test "the kettle draws the plan to scale, and cuts it off at the rim" {
  tab = open_tab("/")
  expect layers(tab, "due") == ["228.0 72.0", "180.0 48.0", "156.0 24.0", "143.2 12.8", "140.0 3.2"]
  expect tab.texts(css(".kettle .weight")) == ["30 kg", "20 kg"]
  expect tab.count(css(".too-big")) == 0

  tab.type("Batch size in kg", "50")
  expect layers(tab, "due")[..2] == ["120.0 180.0", "36.0 84.0"]
  expect tab.count(css(".too-big")) == 1
}

test "each target has to be five steps of its scale" {
  tab = tab_with_step(10)
  tab.click("Weigh")
  tab.type("Batch size in kg", "2.4")
  expect tab.is_disabled("Start weighing")
  expect tab.texts(css(".work .alert")) == [
    "This batch is too small to weigh. Salt would be 48 g, and needs at least 50 g, which is 5 steps of the kettle scale.",
  ]
  tab.type("Batch size in kg", "2.5")
  tab.click("Start weighing")
  expect tab.is_visible("Batch 1 · 2.5 kg")
}

test "a coarse scale needs more room, and its asks are rounded to its step" {
  tab = open_tab("/")
  tab.click("Kicap Pedas")
  expect tab.texts(css(".largest button")) == ["29.8 kg"]
  set_step(tab, 100)
  tab.click("Weigh")
  tab.type("Batch size in kg", "29.6")
  expect tab.has_text(css(".work .alert"), "needs room for 30.003 kg.")
  expect tab.is_disabled("Start weighing")
  tab.click("29.5 kg")
  tab.click("Start weighing")
  expect pour_as_asked(tab)
    == ["Soy sauce 20,600 g", "Chili paste 4,400 g", "Sugar 2,900 g", "Garlic 1,500 g"]
}

test "no batch is offered whose salt would fall between the two scales" {
  tab = tab_with_step(100)
  tab.type("Kettle size in kg", "20")
  tab.click("Save")
  planner = open_tab("/")
  expect planner.count(css(".largest")) == 0

  // Above 10 kg, the salt is over 200 g, and it isn't 500 g until 25 kg.
  enter_small_scale(tab, 1, "200")
  tab.click("Save the scales")
  planner.click(css(".largest button"))
  planner.click("Start weighing")
  expect planner.is_visible("Batch 1 · 10 kg")
}

test "each lot counts only for its whole steps, and keeps its grams" {
  tab = open_tab("/")
  recount(tab, "CK-118", "1507")
  receive(tab, "Vinegar", "Cuka Seri", "CK-119", "1.498")
  tab.click("Weigh")
  expect not tab.is_disabled("Start weighing")
  set_step(tab, 10)
  tab.click("Weigh")
  expect tab.is_disabled("Start weighing")
  expect rows(tab, ".needs", [1, 2, 3])[2] == "Vinegar | 3,000 g | 10 g short 2,990 g"
  tab.click("Stock")
  expect rows(tab, ".stock", [2, 5]).filter(row => row.starts_with("CK"))
    == ["CK-118 | 1,507 g", "CK-119 | 1,498 g"]
}

test "an ingredient is on the small scale up to the most that it takes" {
  tab = tab_with_two_scales()
  tab.click("Weigh")
  expect rows(tab, ".needs", [4])[2..] == ["20 g", "1 g small scale", "1 g small scale"]
  tab.type("Batch size in kg", "20.1")
  expect rows(tab, ".needs", [4])[2..] == ["20 g", "20 g", "1 g small scale"]
}

test "a tolerance is marked if it would be under a step, but not if it's just one" {
  tab = tab_with_step(2)
  tab.click("Weigh")
  expect rows(tab, ".needs", [5]) == ["±45 g", "±30 g", "±15 g", "±8 g", "±2 g"]
  expect tab.count(css(".widened-note")) == 0
  set_step(tab, 1)
  set_own_tolerance(tab, 1, "0")
  tab.click("Weigh")
  expect rows(tab, ".needs", [5])[0] == "±1 g*"
}

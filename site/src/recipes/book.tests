import test_tabs { css, open_tab }
import ../steps {
  asked, make_plain_batch, pour, rows, set_own_tolerance, start_batch, started_tab, write_recipe,
}

with test_tabs

test "a new recipe can be planned, and finds its stock however it was spelled" {
  tab = open_tab("/recipes")
  write_recipe(tab, "Sos Manis", [("sugar", "300"), ("Lime", "100")])
  tab.click("Weigh")
  tab.click("Sos Manis")
  expect rows(tab, ".needs", [1, 2, 3])
    == ["Sugar | 15,000 g | 50,000 g", "Lime | 5,000 g | 5,000 g short 0 g"]
}

test "a recipe with a mistake stays open, and says what's wrong" {
  tab = open_tab("/recipes")
  write_recipe(tab, "sos cili", [("Sugar", "300")])
  expect tab.texts(css("dialog .alert")) == ["There's already a recipe called sos cili."]
  tab.click("Cancel")
  expect tab.count(css(".recipe")) == 3
}

test "editing a recipe leaves the batch in the kettle alone" {
  tab = started_tab()
  tab.click("Recipes")
  tab.click("Edit Sos Cili")
  tab.click("Remove ingredient 2")
  tab.type("Grams of ingredient 2", "1,700")
  tab.click("Add an ingredient")
  tab.type("Ingredient 5", "Tamarind")
  tab.type("Grams of ingredient 5", "50")
  tab.type("Grams in a bottle", "500")
  tab.click("Save")
  expect tab.texts(css(".recipe:first-child :is(li, p)")) == [
    "Chili paste 4,500 g",
    "Vinegar 1,700 g",
    "Garlic 800 g",
    "Salt 200 g",
    "Tamarind 50 g",
    "±0.5% · 500 g bottles",
  ]
  tab.click("Weigh")
  expect asked(tab) == "Chili paste 9,000 g"
}

test "an edit that was left open can't undo another tab's change to the recipe" {
  tabs = [open_tab("/recipes"), open_tab("/recipes")]
  for tab in tabs { tab.click("Edit Sos Cili") }
  tabs[1].type("Grams of ingredient 5", "150")
  for tab in reverse tabs { tab.click("Save") }

  expect tabs[0].is_visible("That has changed in another tab, so nothing was done.")
  expect tabs[0].texts(css(".recipe:first-child li"))[4] == "Salt 150 g"
}

test "ingredients can be put in another order" {
  tab = open_tab("/recipes")
  tab.click("Edit Sos Cili")
  tab.focus(css(".draft-lines > li:first-child > button"))
  for key in ["space", "down", "space"] { tab.press(key) }
  tab.click("Save")
  tab.click("Weigh")
  tab.click("Start weighing")
  expect asked(tab) == "Sugar 6,000 g"
}

test "deleting a recipe asks first" {
  tab = open_tab("/recipes")
  for answer in ["Cancel", "Delete"] {
    tab.click("Delete Kuah Rojak")
    tab.click(answer)
  }

  expect tab.texts(css(".recipe h2")) == ["Sos Cili", "Kicap Pedas"]
}

test "deleting a recipe leaves its sheets, and its batch in the kettle" {
  tab = open_tab("/")
  make_plain_batch(tab)
  sheet = tab.texts(css(".sheet"))
  start_batch(tab, "2")
  tab.click("Lot CP-2618")
  pour(tab, "900")
  tab.click("Recipes")
  tab.click("Delete Sos Cili")
  tab.click("Delete")
  expect tab.texts(css(".recipe h2")) == ["Kuah Rojak", "Kicap Pedas"]

  tab.visit("/sheets/1")
  expect tab.texts(css(".sheet")) == sheet and tab.texts(css(".total span"))[1] == "20,000 g"
  tab.click("Weigh")
  expect tab.is_visible("Batch 2 · 2 kg") and asked(tab) == "Sugar 600 g"
  expect tab.texts(css(".progress .amount"))[0] == "900 / 900 g"
}

test "a card shows its ingredients' own tolerances, which go up to 5%" {
  tab = open_tab("/")
  set_own_tolerance(tab, 5, "5.1")
  expect tab.has_text(css("dialog .alert"), "Give Salt a tolerance of 0 to 5%")
  tab.click("Cancel")
  for (ingredient, percent) in [(1, "0"), (2, "1"), (2, ""), (5, "5")] {
    set_own_tolerance(tab, ingredient, percent)
  }

  expect tab.texts(css(".recipe:first-child li")) == [
    "Chili paste ±0.0% 4,500 g",
    "Sugar 3,000 g",
    "Vinegar 1,500 g",
    "Garlic 800 g",
    "Salt ±5.0% 200 g",
  ]
}

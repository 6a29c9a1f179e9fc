// Recipes, lots and approvals find each other by name, so a name is matched to those in use as it's
// entered. One that doesn't match is a new name, which no approval covers.
import unicode
import ./kitchen { Kitchen }
import ./pantry { Product }

pub fn are_same(a: Str, b: Str) -> Bool { unicode.name_key(a) == unicode.name_key(b) }

// Returns the spelling that's already in use, if there is one.
pub fn spelling(typed: Str, known: [Text]) -> Text {
  known.first_where(name => are_same(name, typed)) else unicode.trim(typed)
}

expect spelling(" chili PASTE ", ["Sugar", "Chili paste"]) == "Chili paste"
expect spelling(" Chili ", ["Sugar", "Chili paste"]) == "Chili"

fn products(kitchen: Kitchen) -> List<Product> {
  kitchen.pantry.approvals.keys() + kitchen.pantry.lots.map(lot => lot.product)
}

fn distinct(names: [Text]) -> List<Text> {
  var found = List<Text>()
  for name in Set.of(names) { found.push(name) }

  found.sorted()
}

pub fn ingredients(kitchen: Kitchen) -> List<Text> {
  var recipes = kitchen.recipes
  if kitchen.batch is some(batch) { recipes.push(batch.recipe) }
  in_recipes = recipes.flat_map(recipe => recipe.lines.map(line => line.ingredient))
  distinct(in_recipes + products(kitchen).map(it => it.ingredient))
}

pub fn suppliers(kitchen: Kitchen) -> List<Text> {
  distinct(products(kitchen).map(it => it.supplier))
}

pub fn product(kitchen: Kitchen, ingredient: Str, supplier: Str) -> Product {
  Product {
    ingredient: spelling(ingredient, ingredients(kitchen)),
    supplier: spelling(supplier, suppliers(kitchen)),
  }
}

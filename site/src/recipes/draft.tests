import ../rules/examples { chili_sauce }

fn mistake_after(change: fn(edit RecipeDraft)) -> Text {
  var draft = draft_of(chili_sauce())
  change(edit draft)
  _ = draft.recipe(["Rojak"], []) catch mistake { return mistake.message }
  "none"
}

test "a recipe comes back from its draft unchanged, without its blank lines" {
  var draft = draft_of(chili_sauce())
  draft.add_line()
  expect draft.recipe([], []) == chili_sauce()
}

test "each mistake is named" {
  expect mistake_after(it => it.name = " ") == "Give the recipe a name."
  expect mistake_after(it => it.name = "rojak") == "There's already a recipe called rojak."
  expect mistake_after(it => it.lines.clear()) == "A recipe has 1 to 24 ingredients."
  expect mistake_after(it => it.lines[1].ingredient = "CHILI") == "List each ingredient only once."
  expect mistake_after(it => it.lines[1].ingredient = "")
    == "Name each ingredient that has a weight."
  expect mistake_after(it => it.lines[1].grams = "0") == "Give Sugar a weight from 1 to 100,000 g."
  expect mistake_after(it => it.tolerance = "5.1")
    == "The tolerance can be 0 to 5%, in steps of 0.1."
  expect mistake_after(it => it.bottle_size = "") == "A bottle can hold 10 to 25,000 g."
}

test "an ingredient's own tolerance comes back from its draft, even if it's 0" (own: Tolerance?) {
  var recipe = chili_sauce()
  recipe.lines[1].tolerance = own
  expect draft_of(recipe).recipe([], []) == recipe
}

test "an own tolerance that can't be read is refused, and not taken for a blank" {
  typed = each("5.1", "-1", "0.25", "2%")
  expect mistake_after(it => it.lines[1].tolerance = typed)
    == "Give Sugar a tolerance of 0 to 5%, in steps of 0.1, or leave it blank."
}

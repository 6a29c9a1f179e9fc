import ../rules/recipe { Color, Recipe }

// The dot that stands for an ingredient, in the color of its layer in the kettle.
pub view Swatch(color: Color) {
  <span class="swatch color-{color.name}" aria-hidden="true"></span>
}

// A recipe's proportions, as one bar.
pub view Stripe(recipe: Recipe) {
  <span class="stripe" aria-hidden="true">
    for line in recipe.lines key line.ingredient {
      <span class="color-{line.color.name}" style.flex-grow="{line.part}"></span>
    }
  </span>
}

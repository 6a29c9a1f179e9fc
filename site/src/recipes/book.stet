// The kitchen's recipes, a card for each.
import icons { Icon }
import widgets/dialog
import ./editor { RecipeEditor }
import ../parts/swatch { Stripe, Swatch }
import ../rules/recipe { Recipe }
import ../store
import ../words { grams }

pub view RecipeBook() {
  var is_adding = false
  var editing: Recipe? = none

  <header>
    <hgroup>
      <h1>"Recipes"</h1>
      <p>"A change here doesn't touch a batch that's been started, or any sheet."</p>
    </hgroup>
    <button class="primary" on.click={@is_adding = true}>
      <Icon name={icons.plus}/>"New recipe"
    </button>
  </header>
  if store.kitchen.recipes.is_empty() {
    <div class="empty">
      <h2>"No recipes yet"</h2><p>"Add one, and it can be weighed out at any size."</p>
    </div>
  }
  <div class="book">
    for recipe in store.kitchen.recipes key recipe.name {
      <RecipeCard recipe={recipe} on.edit={@editing = recipe}/>
    }
  </div>
  if @is_adding {
    <RecipeEditor saved={none} on.close={@is_adding = false}/>
  }
  if @editing is some(recipe) {
    <RecipeEditor saved={recipe} on.close={@editing = none}/>
  }
}

action ask_to_delete(recipe: Recipe) {
  skip if running

  if await dialog.confirm("Delete {recipe.name}?", accept: "Delete", is_destructive: true) {
    store.delete_recipe(recipe.name)
  }
}

view RecipeCard(recipe: Recipe, on.edit) {
  <article class="card recipe">
    <h2>{recipe.name}</h2>
    <Stripe recipe={recipe}/>
    <ul>
      for line in recipe.lines key line.ingredient {
        <li>
          <Swatch color={line.color}/>
          "{line.ingredient} "
          if line.tolerance is some(own) { <small class="own muted">"±{own}% "</small> }
          <span class="part">{grams(line.part)}</span>
        </li>
      }
    </ul>
    <p class="muted">"±{recipe.tolerance}% · {grams(recipe.bottle_size)} bottles"</p>
    <div class="row">
      <button aria-label="Edit {recipe.name}" on.click={on.edit()}>"Edit"</button>
      <button class="ghost" aria-label="Delete {recipe.name}" on.click={ask_to_delete(recipe)}>
        "Delete"
      </button>
    </div>
  </article>
}

import icons { Icon }
import extra/sortable { Sortable }
import ./draft { DraftLine, blank_draft, draft_of }
import ../parts/form_dialog { FormDialog }
import ../parts/name_field { NameField }
import ../rules/names
import ../rules/recipe { Color, Recipe, max_ingredients }
import ../store

// Writes a new recipe, or changes the one that's `saved`.
pub view RecipeEditor(saved: Recipe?, on.close) {
  var draft = if saved is some(recipe) { draft_of(recipe) } else { blank_draft() }

  live ingredients = names.ingredients(store.kitchen)
  live taken = store.kitchen.recipes.map(other => other.name).filter(name => name != saved?.name)

  fn problem() -> Text? {
    _ = @draft.recipe(@taken, @ingredients) catch mistake { return mistake.message }
    none
  }

  fn save() {
    recipe = @draft.recipe(@taken, @ingredients) catch _ { return }
    store.save_recipe(saved, recipe)
    on.close()
  }

  <FormDialog
    title={if saved is none { "New recipe" } else { "Edit the recipe" }}
    accept="Save"
    problem={problem()}
    on.save={save()}
    on.close={on.close()}
  >
    <label>"Name" <input maxlength="60" value={edit @draft.name}/></label>
    <p class="muted">
      "List the ingredients in the order that they go in, with their weights in a batch of any size. Leave an ingredient's ± % blank to use the recipe's tolerance."
    </p>
    <Sortable
      class="draft-lines"
      label="Ingredients"
      items={@draft.lines}
      id={line => line.id}
      name={line => line.ingredient}
      by_handle_only={true}
      on.move={value.apply(edit @draft.lines, line => line.id)}
    >
      view row(line) {
        if @draft.lines.find_where(other => other.id == line.id) is some(i) {
          <LineFields
            line={edit @draft.lines[i]}
            number={i + 1}
            ingredients={@ingredients}
            on.remove={@draft.lines.retain(other => other.id != line.id)}
          />
        }
      }
    </Sortable>
    <button
      type="button"
      disabled={@draft.lines.size >= max_ingredients}
      on.click={@draft.add_line()}
    >
      <Icon name={icons.plus}/>"Add an ingredient"
    </button>
    <div class="fields">
      <label>"Tolerance, ± %" <input inputmode="decimal" value={edit @draft.tolerance}/></label>
      <label>
        "Grams in a bottle" <input inputmode="numeric" value={edit @draft.bottle_size}/>
      </label>
    </div>
  </FormDialog>
}

view LineFields(edit line: DraftLine, number: Int, ingredients: [Text], on.remove) {
  <div class="line">
    <NameField label="Ingredient {number}" known={ingredients} text={edit @line.ingredient}/>
    <input
      aria-label="Grams of ingredient {number}"
      placeholder="grams"
      inputmode="numeric"
      value={edit @line.grams}
    />
    <input
      class="tolerance"
      aria-label="Tolerance of ingredient {number}, ± %"
      placeholder="± %"
      inputmode="decimal"
      value={edit @line.tolerance}
    />
    <select
      class="color-{@line.color.name}"
      aria-label="Color of ingredient {number}"
      value={edit @line.color}
    >
      for color in Color.all { <option value={color.name}>{color.name}</option> }
    </select>
    <button
      type="button"
      class="ghost icon"
      aria-label="Remove ingredient {number}"
      on.click={on.remove()}
    >
      <Icon name={icons.x}/>
    </button>
  </div>
}

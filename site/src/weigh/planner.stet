// Choosing a recipe and a size, while the kettle is empty.
import fields
import icons { Icon }
import extra/data_table
import ./first_steps { FirstSteps }
import ./kettle { Kettle }
import ../clock
import ../parts/plain_table { all_rows, fixed }
import ../parts/precision { Precision, StepCell, ToleranceCell, WidenedNote, precision_of }
import ../parts/swatch { Stripe, Swatch }
import ../rules/bottles { bottling }
import ../rules/kitchen { min_steps }
import ../rules/recipe { Color, Recipe }
import ../rules/weighing { Weighing }
import ../store
import ../words { grams, in_kilos, kilos, read_kilos, scale_name }

// These outlast the screen, so that a trip to the stock list doesn't lose the plan.
var recipe_name = ""
var size = "20"
var cook = ""

pub view Planner() {
  live recipes = store.kitchen.recipes
  live chosen = @recipes.first_where(recipe => recipe.name == @recipe_name) else @recipes.first()

  if @chosen is some(recipe) {
    <Plan recipe={recipe}/>
  } else {
    <FirstSteps/>
  }
}

view Plan(recipe: Recipe) {
  live weight = read_kilos(@size)
  live trial = Weighing {
    ..store.kitchen.trial(recipe, @weight else 1, clock.today),
    size: @weight else 0,
  }

  live largest = store.kitchen.largest_size(recipe, clock.today)
  live problem = if @weight is none {
    "Enter a batch size, up to 2,000 kg."
  } else {
    problem_with(@trial)
  }

  fn start() {
    planned = @weight else return
    store.start(recipe, planned, @cook.trim())
  }

  <div class="bench">
    <form class="work card" on.submit={start()}>
      <h1>"What's going in the kettle?"</h1>
      <RecipeChoice chosen={recipe.name}/>
      <div class="fields">
        <label>"Batch size in kg" <input inputmode="decimal" value={edit @size}/></label>
        <label>
          "Weighed by" <input placeholder="Optional" maxlength="60" value={edit @cook}/>
        </label>
      </div>
      if @largest > 0 {
        <p class="muted largest">
          "The kettle and today's approved stock allow up to "
          <button type="button" class="link" on.click={@size = in_kilos(@largest)}>
            {kilos(@largest)}
          </button>
          ". A smaller batch leaves room to rescue an overpour."
        </p>
      }
      if @weight is not none { <Needs trial={@trial}/> }
      if @problem is some(message) { <p class="alert warning" role="alert">{message}</p> }
      <footer>
        if @problem is none {
          <span class="yield">
            "Makes {bottling(@trial.size, recipe.bottle_size).count().with_noun("bottle", "bottles")} of {grams(recipe.bottle_size)}"
          </span>
        }
        <button class="primary large" disabled={@problem is not none}>
          "Start weighing" <Icon name={icons.arrow_right}/>
        </button>
      </footer>
    </form>
    <aside class="hearth plan dark">
      <Kettle weighing={@trial}/>
      <h2>"Nothing comes back out"</h2>
      <p>
        "So if you pour too much, the page finds the smallest larger batch that puts the proportions right, and tells you what to top up."
      </p>
    </aside>
  </div>
}

fn problem_with(trial: Weighing) -> Text? {
  match trial.advice() {
    :kettle_too_small => "With its tolerance, this batch needs room for {kilos(trial.room_needed())}. The kettle holds {kilos(trial.capacity)}."
    :stock_too_low => "There isn't enough approved stock for this batch."
    else => "This batch is too small to weigh. {try why_too_small(trial)}"
  }
}

fn why_too_small(trial: Weighing) -> Text? {
  line = try store.kitchen.too_small_line(trial.recipe, trial.size)
  portion = trial.portions()[line]
  least = grams(min_steps * portion.scale.step())
  if store.kitchen.scales.is_plain() { return "Each ingredient needs at least {least}." }
  "{trial.recipe.lines[line].ingredient} would be {grams(portion.target)}, and needs at least {least}, which is {min_steps} steps of the {scale_name(portion.scale)}."
}

view RecipeChoice(chosen: Str) {
  <fieldset class="tiles">
    <legend class="sr-only">"Recipe"</legend>
    for recipe in store.kitchen.recipes key recipe.name {
      <label class="tile">
        <input
          type="radio"
          name="recipe"
          checked={recipe.name == chosen}
          on.change={@recipe_name = recipe.name}
        />
        <strong>{recipe.name}</strong>
        <Stripe recipe={recipe}/>
      </label>
    }
  </fieldset>
}

data Need {
  ingredient: Text,
  color: Color,
  target: Int,
  stock: Int,
  shortfall: Int,
  precision: Precision,
}

Need is fields.Fields

view Needs(trial: Weighing) {
  live portions = trial.portions()
  live needs = List.filled_by(trial.recipe.lines.size, i => Need {
    ingredient: trial.recipe.lines[i].ingredient,
    color: trial.recipe.lines[i].color,
    target: @portions[i].target,
    stock: trial.stock[i],
    shortfall: trial.shortfall(i),
    precision: precision_of(@portions[i]),
  })

  live columns = [
    fixed("ingredient", "Ingredient"),
    fixed("target", "Target"),
    fixed("stock", "Approved stock"),
    fixed("precision.step", "Step"),
    fixed("precision.slack", "Tolerance"),
  ]
  live table = data_table.table(@needs, need => need.ingredient, @columns, all_rows)

  <data_table.Table table={@table} label="Ingredients" cards={false} class="needs two-lines">
    view cell(need, field) {
      match field {
        "ingredient" => <span><Swatch color={need.color}/>{need.ingredient}</span>
        "target" => <strong>{grams(need.target)}</strong>
        "precision.step" => <StepCell precision={need.precision}/>
        "precision.slack" => <ToleranceCell precision={need.precision}/>
        else => {
          if need.shortfall > 0 {
            <span class="badge danger">"{grams(need.shortfall)} short"</span>" "
          }
          {grams(need.stock)}
        }
      }
    }
  </data_table.Table>
  <WidenedNote portions={@portions}/>
}

// A recipe as it's being typed, and the check that turns it into a real one.
import unicode
import ../parts/mistake { Mistake }
import ../rules/names
import ../rules/proportions { Part }
import ../rules/recipe {
  BottleSize, Color, Line, Percent, Recipe, Tolerance, has_no_repeats, max_ingredients,
}
import ../words { read_grams }

pub data DraftLine {
  key id: Int,
  ingredient: Text = "",
  grams: Text = "",
  tolerance: Text = "",
  color: Color,
}

pub data RecipeDraft { name: Text, lines: List<DraftLine>, tolerance: Text, bottle_size: Text }

pub fn blank_draft() -> RecipeDraft {
  var draft = RecipeDraft { name: "", lines: [], tolerance: "0.5", bottle_size: "340" }
  for _ in 0..3 { draft.add_line() }

  draft
}

pub fn draft_of(recipe: Recipe) -> RecipeDraft {
  lines = List.filled_by(recipe.lines.size, id => DraftLine {
    id,
    ingredient: recipe.lines[id].ingredient,
    grams: "{recipe.lines[id].part}",
    tolerance: recipe.lines[id].tolerance.map(own => "{own}") else "",
    color: recipe.lines[id].color,
  })

  RecipeDraft {
    name: recipe.name,
    lines,
    tolerance: "{recipe.tolerance}",
    bottle_size: "{recipe.bottle_size}",
  }
}

// The new line gets a color that no other has, while there's one left.
pub fn RecipeDraft.add_line(edit self) {
  id = (@lines.map(line => line.id).max() else 0) + 1
  color = Color.all.first_where(color => @lines.all(line => line.color != color)) else :chili
  @lines.push(DraftLine { id, color })
}

// Lines that were left blank are dropped. `taken` has the other recipes' names.
pub fn RecipeDraft.recipe(self, taken: [Text], ingredients: [Text]) -> Recipe {
  name = unicode.trim(@name)
  if name.is_empty() { fail Mistake { message: "Give the recipe a name." } }
  if taken.any(other => names.are_same(other, name)) {
    fail Mistake { message: "There's already a recipe called {name}." }
  }

  lines = @read_lines(ingredients)
  if not 1 <= lines.size <= max_ingredients {
    fail Mistake { message: "A recipe has 1 to {max_ingredients} ingredients." }
  }

  if not has_no_repeats(lines) { fail Mistake { message: "List each ingredient only once." } }
  tolerance = read_tolerance(@tolerance)
    else fail Mistake { message: "The tolerance can be 0 to 5%, in steps of 0.1." }
  bottle_size = BottleSize.of(read_grams(@bottle_size) else 0)
    else fail Mistake { message: "A bottle can hold 10 to 25,000 g." }
  Recipe { name, lines, tolerance, bottle_size }
}

fn RecipeDraft.read_lines(self, ingredients: [Text]) -> List<Line> {
  var lines = List<Line>()
  for line in @lines {
    ingredient =
      names.spelling(line.ingredient, ingredients + lines.map(earlier => earlier.ingredient))
    if ingredient.is_empty() and line.grams.is_blank() { continue }
    if ingredient.is_empty() {
      fail Mistake { message: "Name each ingredient that has a weight." }
    }

    part = Part.of(read_grams(line.grams) else 0)
      else fail Mistake { message: "Give {ingredient} a weight from 1 to 100,000 g." }
    tolerance = read_tolerance(line.tolerance)
    if tolerance is none and not line.tolerance.is_blank() {
      fail Mistake {
        message: "Give {ingredient} a tolerance of 0 to 5%, in steps of 0.1, or leave it blank.",
      }
    }

    lines.push(Line { ingredient, part, color: line.color, tolerance })
  }

  lines
}

fn read_tolerance(typed: Str) -> Tolerance? { Tolerance.of(try Percent.read(typed.trim())) }

// Everything that the page keeps. The steps that take a batch from the pantry to its sheet are in
// the parts.
import json { Json }
import time { Date }
import ./batch { Batch, Pour, Source, Stamp }
import ./pantry { Grams, Lot, Pantry, max_grams }
import ./proportions { targets }
import ./recipe { Recipe, Scrap }
import ./scales { Scale, Scales, Step }
import ./sheet { Sheet }
import ./weighing { Weighing, last_allowed }

part kitchen/starting, kitchen/readings, kitchen/closing, kitchen/laws

// `capacity` is the weight that the kettle holds at its fill line, and `batch` is what's in it now.
pub data Kitchen {
  name: Text,
  capacity: Grams,
  scales: Scales = Scales {},
  largest_scrap: Scrap = 0,
  pantry: Pantry,
  recipes: List<Recipe> = [],
  batch: Batch? = none,
  sheets: List<Sheet> = [],
  next_number: Int = 1,
  is_sample: Bool = false,
}

pub Kitchen is Json

pub type Refusal =
  | kettle_in_use
  | kettle_empty
  | changed_elsewhere  // Another tab has changed what the form or the question was about.
  | tab_out_of_date    // This tab has unsaved changes, and another has saved since.
  | on_hold
  | too_small
  | past_any_kettle
  | lot_not_offered
  | lot_is_approved
  | more_than_lot
  | not_whole_steps
  | unfinished

fn Kitchen.stock_for(self, recipe: Recipe, scales: [Scale], day: Date) -> List<Size> {
  List.filled_by(
    recipe.lines.size,
    i => @pantry.stock_of(recipe.lines[i].ingredient, day, scales[i].step()),
  )
}

// Returns how a batch stands against today's approved stock and the kettle.
pub fn Kitchen.weighing(self, batch: Batch, day: Date) -> Weighing {
  claim result.recipe == batch.recipe and result.capacity == @capacity
  claim result.size == batch.size() and result.poured == batch.poured()
  claim result.has_unapproved == batch.has_unapproved() and result.scales == batch.line_scales()
  claim every i, line in batch.recipe.lines {
    result.stock[i] == @pantry.stock_of(line.ingredient, day, result.scales[i].step())
  }

  Weighing {
    recipe: batch.recipe,
    scales: batch.line_scales(),
    size: batch.size(),
    poured: batch.poured(),
    stock: @stock_for(batch.recipe, batch.line_scales(), day),
    capacity: @capacity,
    has_unapproved: batch.has_unapproved(),
  }
}

// Which sizes of batch the kitchen can make, and starting one.
part of kitchen

// With fewer steps than this, a target is too close to a scale's last digit to mean anything.
pub const min_steps = 5

// Returns how a batch would stand if it were started now.
pub fn Kitchen.trial(self, recipe: Recipe, size: Grams, day: Date) -> Weighing {
  claim (result.recipe, result.size, result.capacity) == (recipe, size, @capacity)
  claim not result.has_unapproved and result.scales == recipe.scales_at(size, @scales)
  claim every i, line in recipe.lines {
    result.poured[i] == 0
      and result.stock[i] == @pantry.stock_of(line.ingredient, day, result.scales[i].step())
  }

  @weighing(Batch(@next_number, recipe, size, "", @scales), day)
}

// Returns the first line whose target would be too small for its scale.
pub fn Kitchen.too_small_line(self, recipe: Recipe, size: Size) -> Size? {
  claim (result is none) == (every i, target in targets(recipe.parts(), size) {
    target >= 5 * recipe.scales_at(size, @scales)[i].step()
  })

  targets(recipe.parts(), size)
    .find_where(target => target < min_steps * @scales.for_target(target).step())
}

// The kettle and the approved stock are enough for a batch of this size.
fn Kitchen.allows(self, recipe: Recipe, size: Grams, day: Date) -> Bool {
  claim result == not @trial(recipe, size, day).advice().is_held()

  not @trial(recipe, size, day).advice().is_held()
}

fn Kitchen.can_start(self, recipe: Recipe, size: Grams, day: Date) -> Bool {
  claim result == (@too_small_line(recipe, size) is none and @allows(recipe, size, day))

  @too_small_line(recipe, size) is none and @allows(recipe, size, day)
}

// Returns the largest batch to offer, in steps of 100 g, or 0 if there's none.
pub fn Kitchen.largest_size(self, recipe: Recipe, day: Date) -> Size {
  claim result % 100 == 0 and result <= @capacity
  claim result == 0 or @allows(recipe, result, day)
  claim result == 0 or @scales.is_plain() or @can_start(recipe, result, day)
  claim result + 100 > @capacity or not @can_start(recipe, result + 100, day)
  claim if @scales.is_plain() {
    result + 100 > @capacity or not @allows(recipe, result + 100, day)
  }

  var size = 100 * last_allowed(@capacity / 100, steps => @allows(recipe, 100 * steps, day))
  if @scales.is_plain() { return size }

  // An ingredient can be too much for the small scale and too little for the kettle's, and then
  // only a smaller batch can start.
  while size > 0 and not @can_start(recipe, size, day) { size -= 100 }

  size
}

pub fn Kitchen.start(edit self, recipe: Recipe, size: Grams, cook: Str, day: Date) {
  claim if fails { identical(self, old self) }
  claim succeeds
    == (old @batch is none
      and not old @trial(recipe, size, day).advice().is_held()
      and old @too_small_line(recipe, size) is none)

  claim if succeeds {
    @batch is some(begun)
      and (begun.number, begun.recipe, begun.planned) == (@next_number, recipe, size)
      and (begun.cook, begun.scales) == (cook, @scales)
      and begun.pours.is_empty()
      and begun.struck.is_empty()
      and begun.chosen_lots.is_empty()
  }

  claim identical(self, Kitchen { ..old self, batch: @batch })

  if @batch is not none { fail Refusal.kettle_in_use }
  if not @allows(recipe, size, day) { fail Refusal.on_hold }
  if @too_small_line(recipe, size) is not none { fail Refusal.too_small }
  @batch = Batch(@next_number, recipe, size, cook, @scales)
}

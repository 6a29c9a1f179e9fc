// What to tell the cook next. This works on plain numbers, so the page can also ask it what would
// happen after a reading that hasn't been recorded yet.
import ./recipe { Portion, Recipe, Scrap }
import ./scales { Scale }

// A batch that's under way. `poured` and `stock` have the grams of each of the recipe's lines that
// are in the kettle, and that are left in approved lots. `has_unapproved` says that a lot has
// gone in without an approval.
pub data Weighing {
  recipe: Recipe,
  scales: List<Scale>,
  size: Size,
  poured: List<Size>,
  stock: List<Size>,
  capacity: Size,
  has_unapproved: Bool = false,
}
  where poured.size == recipe.lines.size,
    stock.size == recipe.lines.size,
    scales.size == recipe.lines.size

pub type Advice =
  | add(List<Size>)  // The grams that are still due of each line.
  | complete
  | kettle_too_small
  | stock_too_low
  | unapproved_lot

pub fn Advice.is_held(self) -> Bool {
  claim result == (self is not :add(_) | :complete)

  self is :kettle_too_small | :stock_too_low | :unapproved_lot
}

pub fn Weighing.portions(self) -> List<Portion> { @recipe.portions(@size, @poured, @scales) }

// The most that an ingredient can weigh in the end, unless it's overpoured. One that's short is
// still to be poured, and one that isn't gets no more, even if it's a little under its target.
spec fn heaviest_ending(portion: Portion) -> Int {
  is_short = portion.poured < portion.target - portion.slack
  if is_short { portion.target + portion.slack } else { portion.poured }
}

// What the kettle would hold at the end, if each pour to come were at the top of its tolerance.
// With that much room, a pour that's on target can't overfill it.
pub fn Weighing.room_needed(self) -> Int {
  claim result == @portions().sum(heaviest_ending)

  @portions().sum(portion => if portion.due() > 0 { portion.most() } else { portion.poured })
}

// Returns how many grams of a line are due beyond its stock.
pub fn Weighing.shortfall(self, line: Size) -> Size {
  require line < @recipe.lines.size
  spec due = @portions()[line].due()
  claim if due <= @stock[line] { result == 0 } else { @stock[line] + result == due }

  max(0, @portions()[line].due() - @stock[line])
}

pub fn Weighing.advice(self) -> Advice {
  spec portions = @recipe.portions(@size, @poured, @scales)
  spec fits = portions.sum(heaviest_ending) <= @capacity
  spec is_in_stock = every i, portion in portions { portion.due() <= @stock[i] }
  claim (result is :unapproved_lot) == @has_unapproved
  claim if not @has_unapproved {
    (result is :kettle_too_small) == not fits
      and (result is :stock_too_low) == (fits and not is_in_stock)
      and (result is :complete) == (fits and (every portion in portions { portion.due() == 0 }))
  }

  // Following the advice only ever adds. It stays within the stock and the kettle, and leaves
  // nothing short.
  claim if result is :add(grams) {
    grams.size == portions.size and @poured.sum() + grams.sum() <= @capacity
  }

  claim if result is :add(grams) {
    every i, portion in portions {
      0 <= grams[i] <= @stock[i]
        and @poured[i] + grams[i] >= portion.least()
        and grams[i] == portion.due()
    }
  }

  // It asks for an ingredient only if that's short.
  claim if result is :add(grams) {
    every i, portion in portions {
      (grams[i] > 0) == (@poured[i] < portion.target - portion.slack)
    }
  }

  // It still fits if each of those pours is as far over as its tolerance allows.
  claim if result is :add(_) | :complete {
    portions.sum(it => if it.due() > 0 { it.target + it.slack } else { it.poured }) <= @capacity
  }

  if @has_unapproved { return :unapproved_lot }
  if @room_needed() > @capacity { return :kettle_too_small }
  due = @portions().map(portion => portion.due())
  for line, grams in due {
    if grams > @stock[line] { return :stock_too_low }
  }

  if due.all(grams => grams == 0) { :complete } else { :add(due) }
}

// Returns how things would stand after pouring `grams` of a line from its stock.
pub fn Weighing.after(self, line: Size, grams: Size) -> Weighing {
  require line < @recipe.lines.size and grams <= @stock[line]
  claim (result.recipe, result.scales, result.capacity, result.has_unapproved)
    == (@recipe, @scales, @capacity, @has_unapproved)
  claim every i in 0..@recipe.lines.size {
    result.poured[i] == @poured[i] + (if i == line { grams } else { 0 })
      and result.stock[i] == @stock[i] - (if i == line { grams } else { 0 })
  }

  claim @recipe.is_next_size(@size, result.poured, @scales, result.size)

  var poured = @poured, stock = @stock
  poured[line] += grams
  stock[line] -= grams
  Weighing { ..self, size: @recipe.size_after(@size, poured, @scales), poured, stock }
}

// A cook who pours whole steps, and no more than the page allows, never makes the batch grow or
// puts it on hold. So following a correction to its end can't overfill the kettle or run out of
// stock.
pub fn careful_pours_are_safe(weighing: Weighing, line: Size, grams: Size) -> Bool {
  require line < weighing.recipe.lines.size and grams <= weighing.stock[line]
  claim result

  portions = weighing.portions()
  if weighing.advice().is_held() or portions.any(portion => portion.is_over()) { return true }
  asked = portions[line]
  if asked.due() == 0 or asked.poured + grams > asked.target + asked.slack { return true }
  if not asked.scale.can_show(grams) { return true }

  next = weighing.after(line, grams)
  prove next.size == weighing.size
  ends = next.portions()

  // Only the poured line's portion changes, and it needs no more room than it did.
  prove ends == portions.with_item_at(line, ends[line])
  proof due_falls_with_a_pour(portions[line], ends[line], grams)
  prove next.poured.sum() <= ends.sum(heaviest_ending)
  next.size == weighing.size and not next.advice().is_held() and next.poured.sum() <= next.capacity
}

proof fn due_falls_with_a_pour(before: Portion, after: Portion, grams: Size) {
  require (after.target, after.slack, after.scale) == (before.target, before.slack, before.scale)
  require after.poured == before.poured + grams and grams % before.scale.step() == 0
  claim if before.due() returns was and after.due() returns now { now == 0 or now == was - grams }
}

fn Weighing.total_due(self) -> Size { @portions().sum(portion => portion.due()) }

// Pouring an ask is such a careful pour, and leaves less to go. So the asks come to an end.
pub fn each_ask_leaves_less_to_go(
  weighing: Weighing,
  line: Size,
  lot_left: Size,
  largest_scrap: Scrap,
) -> Bool {
  require line < weighing.recipe.lines.size
  claim result

  portions = weighing.portions()
  if weighing.advice().is_held() or portions.any(portion => portion.is_over()) { return true }
  grams = portions[line].ask(lot_left, largest_scrap)
  if grams == 0 { return true }

  // What's due is in stock. So is the scrap of any offered lot, by `every_ask_can_be_poured`.
  if grams > weighing.stock[line] { return grams > portions[line].due() }

  next = weighing.after(line, grams)
  prove next.size == weighing.size
  ends = next.portions()
  prove ends == portions.with_item_at(line, ends[line])
  proof due_falls_with_a_pour(portions[line], ends[line], grams)
  next.size == weighing.size
    and not next.advice().is_held()
    and next.poured.sum() <= next.capacity
    and next.total_due() < weighing.total_due()
}

// Returns the most of a line that could go in now, in whole steps, without putting the batch on
// hold.
pub fn Weighing.rescue_limit(self, line: Size) -> Size {
  require line < @recipe.lines.size
  claim result <= @stock[line] and result % @scales[line].step() == 0
  claim result == 0 or not @after(line, result).advice().is_held()
  claim result + @scales[line].step() > @stock[line]
    or @after(line, result + @scales[line].step()).advice().is_held()

  step = @scales[line].step()
  step
    * last_allowed(@stock[line] / step, steps => not @after(line, step * steps).advice().is_held())
}

// Finds where `is_allowed` stops being true, from 1 to `limit`, by halving. Rounding can make that
// edge ragged, and then this is one of the places where it stops.
pub fn last_allowed(limit: Size, is_allowed: fn(Size) -> Bool) -> Size {
  claim result <= limit
  claim result == 0 or is_allowed(result)
  claim result == limit or not is_allowed(result + 1)

  var low: Size = 0, high = limit
  while low < high {
    invariant (low == 0 or is_allowed(low)) and (high == limit or not is_allowed(high + 1))

    middle = high - (high - low) / 2
    if is_allowed(middle) { low = middle } else { high = middle - 1 }
  }

  low
}

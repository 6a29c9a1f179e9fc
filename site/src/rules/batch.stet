// A batch is the list of what has gone into the kettle. Its weight, its size and its lots are all
// worked out from that list, so they can't disagree with it.
import json { Json }
import time { Date }
import ./bottles { Bottling, bottling }
import ./pantry { Approval, Grams, Product }
import ./proportions { targets }
import ./recipe { Recipe }
import ./scales { Scale, Scales }

// A lot and its approval as they were at the pour, so that later edits can't rewrite a record.
// `approval` is none if the lot wasn't approved then.
pub data Source { lot_id: Size, code: Text, product: Product, approval: Approval? }

// When something happened. `day` is the kitchen's own date, which is what approvals go by.
pub data Stamp { at: Moment, day: Date }

// One scale reading. `size_before` is the batch that the cook was aiming for at the time.
// `is_counted` says that its lot has been recounted since, so the stock no longer rests on it.
pub data Pour {
  line: Size,
  source: Source,
  grams: Grams,
  stamp: Stamp,
  size_before: Size,
  is_counted: Bool = false,
}

// `struck` has the readings that were mistyped. They count for nothing, but stay on the record.
// `scales` are the kitchen's as they were when the batch began. `chosen_lots` has the id of the lot
// that the cook has chosen for a line's next pour, by the line.
pub type Batch {
  pub readonly number: Int,
  pub readonly recipe: Recipe,
  pub readonly planned: Grams,
  pub readonly cook: Text,
  pub readonly scales: Scales = Scales {},
  pub readonly pours: List<Pour>,
  pub readonly struck: List<Pour>,
  // Saved kitchens have this list with its earliest last. Use `to_redo` and `set_to_redo`, which
  // turn it round.
  to_redo_as_saved: List<Pour> = [],
  pub readonly chosen_lots: Map<Size, Size> = Map(),
}
  // Every pour is of one of the recipe's ingredients. If it names an approval, that was current.
  claim every pour in @pours { is_allowed(@recipe, pour.line, pour.source, pour.stamp.day) }
  // A new reading never takes another lot's struck reading off the list.
  claim every method {
    if @pours.size > old @pours.size and @pours.last() is some(pour) {
      apart_from(@to_redo(), pour.source.lot_id) == apart_from(old @to_redo(), pour.source.lot_id)
    }
  }

pub Batch is Json { to_redo_as_saved as "to_redo" }

spec fn apart_from(pours: [Pour], lot_id: Size) -> [Pour] {
  pours.filter(pour => pour.source.lot_id != lot_id)
}

pub fn is_allowed(recipe: Recipe, line: Size, source: Source, day: Date) -> Bool {
  line < recipe.lines.size
    and recipe.lines[line].ingredient == source.product.ingredient
    and (source.approval?.is_current(day) else true)
}

pub fn Batch.new(number: Int, recipe: Recipe, planned: Grams, cook: Str, scales: Scales) -> Batch {
  Batch { number, recipe, planned, cook, scales, pours: [], struck: [] }
}

pub fn Batch.renumbered(self, number: Int) -> Batch { Batch { ..self, number } }

pub fn Batch.is_untouched(self) -> Bool { @pours.is_empty() and @struck.is_empty() }

pub fn Batch.has_unapproved(self) -> Bool {
  claim result == (any pour in @pours { pour.source.approval is none })

  @pours.any(pour => pour.source.approval is none)
}

pub fn Batch.weight(self) -> Size { @pours.sum(pour => pour.grams) }

// The bottles go by what was weighed, and not by the plan.
pub fn Batch.bottles(self) -> Bottling { bottling(@weight(), @recipe.bottle_size) }

// Returns the grams of each of the recipe's lines that are in the kettle.
pub fn Batch.poured(self) -> List<Size> {
  claim result.size == @recipe.lines.size
  claim if @weight() returns weight { result.sum() == weight }
  claim every line, grams in result {
    grams == @pours.sum(pour => if pour.line == line { pour.grams } else { 0 })
  }

  var poured = List<Size>.filled(@recipe.lines.size, 0)
  for pour in @pours { poured[pour.line] += pour.grams }

  poured
}

// Returns each line's scale. That goes by the planned size, so no rescue changes it.
pub fn Batch.line_scales(self) -> List<Scale> {
  claim every i, target in targets(@recipe.parts(), @planned) {
    match result[i] {
      :small(small) => @scales.small == small and target <= small.most
      :kettle(step) => step == @scales.kettle_step and (@scales.small?.most else -1) < target
    }
  }

  @recipe.scales_at(@planned, @scales)
}

// Returns the batch to aim for now, which is the planned one until there's an overpour.
pub fn Batch.size(self) -> Size {
  claim if @pours.is_empty() { result == @planned }
  claim if @pours.last() is some(pour) {
    @recipe.is_next_size(pour.size_before, @poured(), @line_scales(), result)
  }

  claim every portion in @recipe.portions(result, @poured(), @line_scales()) {
    not portion.is_over()
  }

  @recipe.size_after(@pours.last()?.size_before else @planned, @poured(), @line_scales())
}

// Returns the struck readings that haven't been entered again or dismissed, earliest first.
pub fn Batch.to_redo(self) -> List<Pour> {
  claim result.size == @to_redo_as_saved.size
  claim every i, pour in result { pour == @to_redo_as_saved[result.size - 1 - i] }

  @to_redo_as_saved.reversed()
}

fn Batch.set_to_redo(edit self, pours: [Pour]) { @to_redo_as_saved = pours.reversed() }

fn Batch.take_off_list(edit self, index: Size) {
  var listed = @to_redo()
  _ = listed.remove(index)
  @set_to_redo(listed)
}

// The lot's earliest struck reading has left the list, or none has if the lot had none.
pub spec fn is_redone(before: [Pour], after: [Pour], lot_id: Size) -> Bool {
  if every pour in before { pour.source.lot_id != lot_id } { return after == before }
  any i, pour in before {
    pour.source.lot_id == lot_id
      and (every earlier in 0..i { before[earlier].source.lot_id != lot_id })
      and after == before[..i] + before[i + 1..]
  }
}

// The line's chosen lot is now `lot_id`, and every other line's is as it was.
pub spec fn sets_choice(before: Batch, after: Batch, line: Size, lot_id: Size?) -> Bool {
  every other: Size {
    after.chosen_lots.get(other)
      == (if other == line { lot_id } else { before.chosen_lots.get(other) })
  }
}

pub fn Batch.choose_lot(edit self, line: Size, lot_id: Size) { @chosen_lots[line] = lot_id }

pub fn Batch.add(edit self, line: Size, source: Source, grams: Grams, stamp: Stamp) {
  proved require is_allowed(@recipe, line, source, stamp.day)
  claim @pours == old @pours + [Pour { line, source, grams, stamp, size_before: old @size() }]
  claim if @size() returns size {
    @recipe.is_next_size(old @size(), @poured(), @line_scales(), size)
  }

  claim is_redone(old @to_redo(), @to_redo(), source.lot_id)
  claim sets_choice(old self, self, line, none)

  @pours.push(Pour { line, source, grams, stamp, size_before: @size() })
  _ = @chosen_lots.swap_remove(line)
  if @to_redo().find_where(pour => pour.source.lot_id == source.lot_id) is some(index) {
    @take_off_list(index)
  }
}

// Returns this line's earliest struck reading that hasn't been entered again.
pub fn Batch.redo_for(self, line: Size) -> Pour? {
  @to_redo().first_where(pour => pour.line == line)
}

pub fn Batch.mark_counted(edit self, lot_id: Size) {
  for edit pour in @pours {
    if pour.source.lot_id == lot_id { pour.is_counted = true }
  }
}

// Strikes out the latest reading, and with it any rescale that it caused. Strikes go back through
// the readings, so it's the first to be entered again.
pub fn Batch.strike_last(edit self) -> Pour {
  require not @pours.is_empty()

  pour = @pours.remove(@pours.size - 1)
  @struck.push(pour)
  @set_to_redo([pour] + @to_redo())
  _ = @chosen_lots.swap_remove(pour.line)
  pour
}

pub fn Batch.dismiss_struck(edit self, index: Size) {
  require index < @to_redo().size

  @take_off_list(index)
}

// So however many readings are recorded and struck out again, the size goes back to what it was.
pub proof fn same_pours_give_the_same_size(a: Batch, b: Batch) {
  require (a.recipe, a.planned, a.scales, a.pours) == (b.recipe, b.planned, b.scales, b.pours)
  claim a.size() == b.size()
}

pub spec fn grams_from(pours: [Pour], source: Source) -> Int {
  pours.sum(pour => if pour.source == source { pour.grams } else { 0 })
}

// Returns how many grams came from each lot, in the order that they were first used.
pub fn Batch.grams_by_lot(self) -> Map<Source, Size> {
  claim if @weight() returns weight { result.values().sum() == weight }
  claim every pour in @pours { result.has(pour.source) }
  claim every source, grams in result { grams > 0 and grams == grams_from(@pours, source) }

  var totals = Map<Source, Size>()
  for done, pour in @pours {
    invariant every source: Source {
      (totals.get(source) else 0) == grams_from(@pours[..done], source)
    }

    totals.get_or_insert(pour.source, 0) += pour.grams
  }

  totals
}

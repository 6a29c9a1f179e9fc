// Everything that the page keeps, and the steps that take a batch from the pantry to its sheet.
import json { Json }
import time { Date }
import ./batch { Batch, Pour, Source, Stamp }
import ./pantry { Grams, Lot, Pantry, max_grams }
import ./proportions { targets }
import ./recipe { Recipe, Scrap }
import ./scales { Scale, Scales, Step }
import ./sheet { Sheet }
import ./weighing { Weighing, last_allowed }

part kitchen_laws

// With fewer steps than this, a target is too close to a scale's last digit to mean anything.
pub const min_steps = 5

// `capacity` is the weight that the kettle holds at its fill line, and `batch` is what's in it now.
pub data Kitchen {
  name: Text,
  capacity: Grams,
  scales: Scales = Scales {},
  largest_scrap: Scrap = 0,
  pantry: Pantry,
  recipes: List<Recipe> = [],
  batch: Batch? = none,
  sheets: List<Sheet> = [],
  next_number: Int = 1,
  is_sample: Bool = false,
}

pub Kitchen is Json

pub type Refusal =
  | kettle_in_use
  | kettle_empty
  | changed_elsewhere  // Another tab has changed what the form or the question was about.
  | tab_out_of_date    // This tab has unsaved changes, and another has saved since.
  | on_hold
  | too_small
  | past_any_kettle
  | lot_not_offered
  | lot_is_approved
  | more_than_lot
  | not_whole_steps
  | unfinished

fn Kitchen.stock_for(self, recipe: Recipe, scales: [Scale], day: Date) -> List<Size> {
  List.filled_by(
    recipe.lines.size,
    i => @pantry.stock_of(recipe.lines[i].ingredient, day, scales[i].step()),
  )
}

// Returns how a batch stands against today's approved stock and the kettle.
pub fn Kitchen.weighing(self, batch: Batch, day: Date) -> Weighing {
  claim result.recipe == batch.recipe and result.capacity == @capacity
  claim result.size == batch.size() and result.poured == batch.poured()
  claim result.has_unapproved == batch.has_unapproved() and result.scales == batch.line_scales()
  claim every i, line in batch.recipe.lines {
    result.stock[i] == @pantry.stock_of(line.ingredient, day, result.scales[i].step())
  }

  Weighing {
    recipe: batch.recipe,
    scales: batch.line_scales(),
    size: batch.size(),
    poured: batch.poured(),
    stock: @stock_for(batch.recipe, batch.line_scales(), day),
    capacity: @capacity,
    has_unapproved: batch.has_unapproved(),
  }
}

// Returns how a batch would stand if it were started now.
pub fn Kitchen.trial(self, recipe: Recipe, size: Grams, day: Date) -> Weighing {
  claim (result.recipe, result.size, result.capacity) == (recipe, size, @capacity)
  claim not result.has_unapproved and result.scales == recipe.scales_at(size, @scales)
  claim every i, line in recipe.lines {
    result.poured[i] == 0
      and result.stock[i] == @pantry.stock_of(line.ingredient, day, result.scales[i].step())
  }

  @weighing(Batch(@next_number, recipe, size, "", @scales), day)
}

// Returns the first line whose target would be too small for its scale.
pub fn Kitchen.too_small_line(self, recipe: Recipe, size: Size) -> Size? {
  claim (result is none) == (every i, target in targets(recipe.parts(), size) {
    target >= 5 * recipe.scales_at(size, @scales)[i].step()
  })

  targets(recipe.parts(), size)
    .find_where(target => target < min_steps * @scales.for_target(target).step())
}

// The kettle and the approved stock are enough for a batch of this size.
fn Kitchen.allows(self, recipe: Recipe, size: Grams, day: Date) -> Bool {
  claim result == not @trial(recipe, size, day).advice().is_held()

  not @trial(recipe, size, day).advice().is_held()
}

fn Kitchen.can_start(self, recipe: Recipe, size: Grams, day: Date) -> Bool {
  claim result == (@too_small_line(recipe, size) is none and @allows(recipe, size, day))

  @too_small_line(recipe, size) is none and @allows(recipe, size, day)
}

// Returns the largest batch to offer, in steps of 100 g, or 0 if there's none.
pub fn Kitchen.largest_size(self, recipe: Recipe, day: Date) -> Size {
  claim result % 100 == 0 and result <= @capacity
  claim result == 0 or @allows(recipe, result, day)
  claim result == 0 or @scales.is_plain() or @can_start(recipe, result, day)
  claim result + 100 > @capacity or not @can_start(recipe, result + 100, day)
  claim if @scales.is_plain() {
    result + 100 > @capacity or not @allows(recipe, result + 100, day)
  }

  var size = 100 * last_allowed(@capacity / 100, steps => @allows(recipe, 100 * steps, day))
  if @scales.is_plain() { return size }

  // An ingredient can be too much for the small scale and too little for the kettle's, and then
  // only a smaller batch can start.
  while size > 0 and not @can_start(recipe, size, day) { size -= 100 }

  size
}

pub fn Kitchen.start(edit self, recipe: Recipe, size: Grams, cook: Str, day: Date) {
  claim if fails { identical(self, old self) }
  claim succeeds
    == (old @batch is none
      and not old @trial(recipe, size, day).advice().is_held()
      and old @too_small_line(recipe, size) is none)

  claim if succeeds {
    @batch is some(begun)
      and (begun.number, begun.recipe, begun.planned) == (@next_number, recipe, size)
      and (begun.cook, begun.scales) == (cook, @scales)
      and begun.pours.is_empty()
      and begun.struck.is_empty()
      and begun.chosen_lots.is_empty()
  }

  claim identical(self, Kitchen { ..old self, batch: @batch })

  if @batch is not none { fail Refusal.kettle_in_use }
  if not @allows(recipe, size, day) { fail Refusal.on_hold }
  if @too_small_line(recipe, size) is not none { fail Refusal.too_small }
  @batch = Batch(@next_number, recipe, size, cook, @scales)
}

// Keeps the cook's choice of lot for a line, so that it outlasts the form that it was made in.
pub fn Kitchen.choose_lot(edit self, line: Size, lot_id: Size) {
  claim succeeds == (old @batch is not none)
  claim identical(self, Kitchen { ..old self, batch: @batch })
  claim if old @batch is some(before) {
    @batch is some(after)
      and batch.sets_choice(before, after, line, lot_id)
      and is_same_batch(before, after)
      and (after.pours, after.struck, after.to_redo)
        == (before.pours, before.struck, before.to_redo)
  }

  edit current = @batch else fail Refusal.kettle_empty
  current.choose_lot(line, lot_id)
}

// Records a scale reading against a lot. It's recorded even if it wasn't asked for or can't be
// rescued, since it's in the kettle all the same. `is_approved` is what the cook was told of the
// lot. `is_from_scale` says that it was read off the line's scale, which shows only whole steps.
pub fn Kitchen.record(
  edit self,
  line: Size,
  lot_id: Size,
  grams: Grams,
  stamp: Stamp,
  is_approved: Bool = true,
  is_from_scale: Bool = false,
) {
  claim if fails { identical(self, old self) }

  // Whatever went in from a lot of the recipe gets on the record, whether or not it was asked for.
  claim succeeds
    == (old @batch is some(before)
      and before.weight() <= 2_000_000
      and line < before.recipe.lines.size
      and old @pantry.lots.get(lot_id) is some(lot)
      and (if is_approved {
        old @pantry.offered(before.recipe.lines[line].ingredient, stamp.day).has(lot)
      } else {
        old @pantry.withheld(before.recipe.lines[line].ingredient, stamp.day).has(lot)
      })
      and grams <= lot.left
      and (if is_from_scale { grams % before.line_scales()[line].step() == 0 }))

  // An approved lot was on the kitchen's own list, with an approval that was current that day.
  claim if succeeds and is_approved {
    old @pantry.approvals.get(old @pantry.lots[lot_id].product) is some(approval)
      and approval.is_current(stamp.day)
  }

  // The grams leave that lot and no other, and are written down against it.
  claim if succeeds { moved(old @pantry, @pantry, lot_id, -grams) }
  claim if succeeds {
    old @batch is some(before)
      and @batch is some(after)
      and after.pours.last() is some(pour)
      and after.pours == before.pours + [pour]
      and (pour.line, pour.source.lot_id, pour.grams, pour.stamp) == (line, lot_id, grams, stamp)
      and describes_its_lot(pour.source, old @pantry)
      and (pour.source.approval is not none) == is_approved
  }

  // The batch keeps its size, or after an overpour grows to the smallest that's in proportion.
  claim if succeeds and old @batch is some(before) and @batch is some(after) {
    if after.size() returns size {
      before.recipe.is_next_size(before.size(), after.poured(), before.line_scales(), size)
    }
  }

  claim if succeeds and old @batch is some(before) and @batch is some(after) {
    is_same_batch(before, after) and after.struck == before.struck
  }

  claim if succeeds and old @batch is some(before) and @batch is some(after) {
    batch.is_redone(before.to_redo, after.to_redo, lot_id)
      and batch.sets_choice(before, after, line, none)
  }

  claim identical(self, Kitchen { ..old self, pantry: @pantry, batch: @batch })

  var current = @batch else fail Refusal.kettle_empty
  if current.weight() > max_grams { fail Refusal.past_any_kettle }
  lot = @pantry.lots.get(lot_id) else fail Refusal.lot_not_offered
  if (@pantry.lot_standing(lot, stamp.day) == :approved) != is_approved {
    fail if is_approved { Refusal.lot_not_offered } else { Refusal.lot_is_approved }
  }

  approval = if is_approved { @pantry.approvals.get(lot.product) } else { none }
  source = Source { lot_id, code: lot.code, product: lot.product, approval }
  if not batch.is_allowed(current.recipe, line, source, stamp.day) { fail Refusal.lot_not_offered }
  if grams > lot.left { fail Refusal.more_than_lot }
  if is_from_scale and not current.line_scales()[line].can_show(grams) {
    fail Refusal.not_whole_steps
  }

  current.add(line, source, grams, stamp)
  @pantry.set_left(lot_id, lot.left - grams)
  @batch = current
}

spec fn is_same_batch(a: Batch, b: Batch) -> Bool {
  (a.number, a.recipe, a.planned, a.cook, a.scales)
    == (b.number, b.recipe, b.planned, b.cook, b.scales)
}

// The code, the ingredient, the supplier and any approval all belong to the lot that's named.
spec fn describes_its_lot(source: Source, pantry: Pantry) -> Bool {
  pantry.lots.get(source.lot_id) is some(lot)
    and (source.code, source.product) == (lot.code, lot.product)
    and (source.approval is none or pantry.approvals.get(lot.product) == source.approval)
}

// One lot has changed by `grams`, and all else in the pantry is as it was.
spec fn moved(before: Pantry, after: Pantry, lot_id: Int, grams: Int) -> Bool {
  identical(after.approvals, before.approvals)
    and after.lots.size == before.lots.size
    and (every i, lot in before.lots {
      after.lots[i] == Lot { ..lot, left: after.lots[i].left }
        and after.lots[i].left == (if i == lot_id { lot.left + grams } else { lot.left })
    })
}

// Strikes out the latest reading as mistyped, and gives its grams back to its lot, unless that has
// been counted since.
pub fn Kitchen.strike_last(edit self) {
  claim if fails { identical(self, old self) }
  claim if succeeds {
    old @batch is some(before)
      and @batch is some(after)
      and before.pours.last() is some(pour)
      and before.pours == after.pours + [pour]
      and moved(
        old @pantry,
        @pantry,
        pour.source.lot_id,
        if pour.is_counted { 0 } else { pour.grams },
      )
  }

  // The reading stays on the record, and waits to be entered again.
  claim if succeeds and old @batch is some(before) and @batch is some(after) {
    is_same_batch(before, after)
      and before.pours.last() is some(pour)
      and after.struck == before.struck + [pour]
      and after.to_redo == before.to_redo + [pour]
      and batch.sets_choice(before, after, pour.line, none)
  }

  claim succeeds == (old @batch is some(before) and not before.pours.is_empty())
  claim identical(self, Kitchen { ..old self, pantry: @pantry, batch: @batch })

  var current = @batch else fail Refusal.kettle_empty
  if current.pours.is_empty() { fail Refusal.kettle_empty }
  pour = current.strike_last()
  lot_id = pour.source.lot_id
  if not pour.is_counted {
    @pantry.set_left(lot_id, @pantry.lots[lot_id].left + pour.grams)
  }

  @batch = current
}

// Takes a struck reading off the list to be entered again, since none of it went in.
pub fn Kitchen.dismiss_struck(edit self, index: Size) {
  claim succeeds == (old @batch is some(before) and index < before.to_redo.size)
  claim if fails { identical(self, old self) }

  // Nothing else changes, so it's still on the record, and keeps any warning.
  claim identical(self, Kitchen { ..old self, batch: @batch })
  claim if succeeds {
    old @batch is some(before)
      and @batch is some(after)
      and is_same_batch(before, after)
      and (after.pours, after.struck) == (before.pours, before.struck)
      and identical(after.chosen_lots, before.chosen_lots)
      and after.to_redo == before.to_redo[..index] + before.to_redo[index + 1..]
  }

  var current = @batch else fail Refusal.kettle_empty
  if index >= current.to_redo.size { fail Refusal.changed_elsewhere }
  current.dismiss_struck(index)
  @batch = current
}

// Sets a lot to what was counted on the shelf. `seen` is the lot as it was listed at the count.
pub fn Kitchen.recount(edit self, seen: Lot, grams: Size) {
  claim succeeds == (old @pantry.lots.get(seen.id) == seen)
  claim if fails { identical(self, old self) }
  claim if succeeds { moved(old @pantry, @pantry, seen.id, grams - seen.left) }

  // In the batch, it only marks that lot's pours.
  claim identical(self, Kitchen { ..old self, pantry: @pantry, batch: @batch })
  claim (@batch is none) == (old @batch is none)
  claim if succeeds and old @batch is some(before) and @batch is some(after) {
    is_same_batch(before, after)
      and (after.struck, after.to_redo) == (before.struck, before.to_redo)
      and after.pours.size == before.pours.size
      and (every i, pour in before.pours {
        after.pours[i]
          == (if pour.source.lot_id == seen.id { Pour { ..pour, is_counted: true } } else { pour })
      })
  }

  if @pantry.lots.get(seen.id) != seen { fail Refusal.changed_elsewhere }
  @pantry.set_left(seen.id, grams)
  if edit @batch is some(current) { current.mark_counted(seen.id) }
}

// Closes a batch for bottling.
pub fn Kitchen.finish(edit self, stamp: Stamp) {
  claim if fails { identical(self, old self) }
  claim if succeeds {
    old @batch is some(done)
      and old @weighing(done, stamp.day).advice() is :complete
      and @sheets
        == old @sheets
          + [Sheet { batch: done, closed: stamp, outcome: :bottled, final_size: done.size() }]
  }

  claim if succeeds and old @batch is some(done) { is_filed(old self, self, done) }
  claim if old @batch is some(done) and old @weighing(done, stamp.day).advice() is :complete {
    succeeds
  }

  // Nothing is bottled with a lot in it that wasn't approved when it went in.
  claim if succeeds and old @batch is some(done) {
    every pour in done.pours {
      pour.source.approval is some(approval) and approval.is_current(pour.stamp.day)
    }
  }

  // Nothing is bottled that's out of proportion, or that went past the fill line.
  claim if succeeds and old @batch is some(done) {
    every portion in done.recipe.portions(done.size(), done.poured(), done.line_scales()) {
      portion.target - portion.slack <= portion.poured <= portion.target + portion.slack
    }
  }

  claim if succeeds and old @batch is some(done) { done.poured().sum() <= @capacity }

  current = @batch else fail Refusal.kettle_empty
  if @weighing(current, stamp.day).advice() is not :complete { fail Refusal.unfinished }
  @file(Sheet { batch: current, closed: stamp, outcome: :bottled, final_size: current.size() })
}

// Gives up on a batch. What went in stays used, and gets a sheet unless nothing was ever recorded.
pub fn Kitchen.stop(edit self, reason: Str, stamp: Stamp) {
  claim identical(@pantry, old @pantry)
  claim succeeds == (old @batch is not none)
  claim if fails { identical(self, old self) }

  // Its sheet has the whole batch, with every pour and every reading that was struck out.
  claim if old @batch is some(given_up) {
    if given_up.pours.is_empty() and given_up.struck.is_empty() {
      identical(self, Kitchen { ..old self, batch: none })
    } else {
      is_filed(old self, self, given_up)
        and @sheets.last() is some(sheet)
        and sheet.closed == stamp
        and sheet.outcome is :stopped(why)
        and why == reason
    }
  }

  current = @batch else fail Refusal.kettle_empty
  if current.is_untouched() {
    @batch = none
  } else {
    @file(Sheet {
      batch: current,
      closed: stamp,
      outcome: :stopped(reason),
      final_size: current.size(),
    })
  }
}

// The batch has moved from the kettle to a new sheet, and its number is used up. Nothing else has
// changed, the earlier sheets included.
spec fn is_filed(before: Kitchen, after: Kitchen, closed: Batch) -> Bool {
  after.sheets.last() is some(sheet)
    and sheet.batch == closed
    and sheet.final_size == closed.size()
    and after.sheets == before.sheets + [sheet]
    and after.next_number == before.next_number + 1
    and identical(after, Kitchen {
      ..before,
      batch: none,
      sheets: after.sheets,
      next_number: after.next_number,
    })
}

fn Kitchen.file(edit self, take sheet: Sheet) {
  @sheets.push(sheet)
  @batch = none
  @next_number += 1
}

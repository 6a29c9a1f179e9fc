// The steps in an open batch: choosing a lot, recording a reading, and putting a mistake right.
part of kitchen

// Keeps the cook's choice of lot for a line, so that it outlasts the form that it was made in.
pub fn Kitchen.choose_lot(edit self, line: Size, lot_id: Size) {
  claim succeeds == (old @batch is not none)
  claim identical(self, Kitchen { ..old self, batch: @batch })
  claim if old @batch is some(before) {
    @batch is some(after)
      and batch.sets_choice(before, after, line, lot_id)
      and is_same_batch(before, after)
      and (after.pours, after.struck, after.to_redo())
        == (before.pours, before.struck, before.to_redo())
  }

  edit current = @batch else fail Refusal.kettle_empty
  current.choose_lot(line, lot_id)
}

// Where a reading was typed, and what the cook was told of its lot. An extra one is from "More went
// in", which takes any whole grams.
pub type ReadingKind =
  | from_scale        // Whole steps of the line's scale, from an approved lot.
  | extra             // From an approved lot.
  | unapproved_extra  // From a withheld lot.

// Records a reading against a lot. It's recorded even if it wasn't asked for or can't be rescued,
// since it's in the kettle all the same.
pub fn Kitchen.record(
  edit self,
  line: Size,
  lot_id: Size,
  grams: Grams,
  stamp: Stamp,
  kind: ReadingKind,
) {
  // Whatever went in from a lot of the recipe gets on the record, whether or not it was asked for.
  claim succeeds
    == (old @batch is some(before)
      and before.weight() <= 2_000_000
      and line < before.recipe.lines.size
      and old @pantry.lots.get(lot_id) is some(lot)
      and (if kind is :unapproved_extra {
        old @pantry.withheld(before.recipe.lines[line].ingredient, stamp.day).has(lot)
      } else {
        old @pantry.offered(before.recipe.lines[line].ingredient, stamp.day).has(lot)
      })
      and grams <= lot.left
      and (if kind is :from_scale { grams % before.line_scales()[line].step() == 0 }))
  claim if fails { identical(self, old self) }

  // An approved lot was on the kitchen's own list, with an approval that was current that day.
  claim if succeeds and kind is not :unapproved_extra {
    old @pantry.approvals.get(old @pantry.lots[lot_id].product) is some(approval)
      and approval.is_current(stamp.day)
  }

  // The grams leave that lot and no other, and are written down against it.
  claim identical(self, Kitchen { ..old self, pantry: @pantry, batch: @batch })
  claim if succeeds { moved(old @pantry, @pantry, lot_id, -grams) }
  claim if succeeds {
    old @batch is some(before)
      and @batch is some(after)
      and after.pours.last() is some(pour)
      and (pour.line, pour.source.lot_id, pour.grams, pour.stamp) == (line, lot_id, grams, stamp)
      and describes_its_lot(pour.source, old @pantry)
      and (pour.source.approval is none) == (kind is :unapproved_extra)
      and adds_pour(before, after, pour)
  }

  // The batch keeps its size, or after an overpour grows to the smallest that's in proportion.
  claim if succeeds and old @batch is some(before) and @batch is some(after) {
    if after.size() returns size {
      before.recipe.is_next_size(before.size(), after.poured(), before.line_scales(), size)
    }
  }

  is_approved = kind is not :unapproved_extra
  var current = @batch else fail Refusal.kettle_empty
  if current.weight() > max_grams { fail Refusal.past_any_kettle }
  lot = @pantry.lots.get(lot_id) else fail Refusal.lot_not_offered
  if (@pantry.lot_standing(lot, stamp.day) == :approved) != is_approved {
    fail if is_approved { Refusal.lot_not_offered } else { Refusal.lot_is_approved }
  }

  approval = if is_approved { @pantry.approvals.get(lot.product) } else { none }
  source = Source { lot_id, code: lot.code, product: lot.product, approval }
  if not batch.is_allowed(current.recipe, line, source, stamp.day) { fail Refusal.lot_not_offered }
  if grams > lot.left { fail Refusal.more_than_lot }
  if kind is :from_scale and not current.line_scales()[line].can_show(grams) {
    fail Refusal.not_whole_steps
  }

  current.add(line, source, grams, stamp)
  @pantry.set_left(lot_id, lot.left - grams)
  @batch = current
}

// The batch has one more pour. That takes its own lot's earliest struck reading off the list, and
// ends its line's choice of lot. Nothing else has changed.
spec fn adds_pour(before: Batch, after: Batch, pour: Pour) -> Bool {
  is_same_batch(before, after)
    and after.pours == before.pours + [pour]
    and after.struck == before.struck
    and batch.is_redone(before.to_redo(), after.to_redo(), pour.source.lot_id)
    and batch.sets_choice(before, after, pour.line, none)
}

// The code, the ingredient, the supplier and any approval all belong to the lot that's named.
spec fn describes_its_lot(source: Source, pantry: Pantry) -> Bool {
  pantry.lots.get(source.lot_id) is some(lot)
    and (source.code, source.product) == (lot.code, lot.product)
    and (source.approval is none or pantry.approvals.get(lot.product) == source.approval)
}

// Strikes out the latest reading as mistyped, and gives its grams back to its lot, unless that has
// been counted since.
pub fn Kitchen.strike_last(edit self) {
  claim succeeds == (old @batch is some(before) and not before.pours.is_empty())
  claim if fails { identical(self, old self) }

  claim identical(self, Kitchen { ..old self, pantry: @pantry, batch: @batch })
  claim if succeeds {
    old @batch is some(before)
      and @batch is some(after)
      and before.pours.last() is some(pour)
      and strikes_pour(before, after, pour)
      and moved(
        old @pantry,
        @pantry,
        pour.source.lot_id,
        if pour.is_counted { 0 } else { pour.grams },
      )
  }

  var current = @batch else fail Refusal.kettle_empty
  if current.pours.is_empty() { fail Refusal.kettle_empty }
  pour = current.strike_last()
  lot_id = pour.source.lot_id
  if not pour.is_counted {
    @pantry.set_left(lot_id, @pantry.lots[lot_id].left + pour.grams)
  }

  @batch = current
}

// The batch has lost its last pour, which stays on the record and waits to be entered again. That
// ends its line's choice of lot. Nothing else has changed.
spec fn strikes_pour(before: Batch, after: Batch, pour: Pour) -> Bool {
  is_same_batch(before, after)
    and before.pours == after.pours + [pour]
    and after.struck == before.struck + [pour]
    and after.to_redo() == [pour] + before.to_redo()
    and batch.sets_choice(before, after, pour.line, none)
}

// Takes a struck reading off the list to be entered again, since none of it went in.
pub fn Kitchen.dismiss_struck(edit self, index: Size) {
  claim succeeds == (old @batch is some(before) and index < before.to_redo().size)
  claim if fails { identical(self, old self) }

  // Nothing else changes, so it's still on the record, and keeps any warning.
  claim identical(self, Kitchen { ..old self, batch: @batch })
  claim if succeeds {
    old @batch is some(before)
      and @batch is some(after)
      and is_same_batch(before, after)
      and (after.pours, after.struck) == (before.pours, before.struck)
      and identical(after.chosen_lots, before.chosen_lots)
      and after.to_redo() == before.to_redo()[..index] + before.to_redo()[index + 1..]
  }

  var current = @batch else fail Refusal.kettle_empty
  if index >= current.to_redo().size { fail Refusal.changed_elsewhere }
  current.dismiss_struck(index)
  @batch = current
}

// Sets a lot to what was counted on the shelf. `seen` is the lot as it was listed at the count.
pub fn Kitchen.recount(edit self, seen: Lot, grams: Size) {
  claim succeeds == (old @pantry.lots.get(seen.id) == seen)
  claim if fails { identical(self, old self) }
  claim if succeeds { moved(old @pantry, @pantry, seen.id, grams - seen.left) }

  // In the batch, it only marks that lot's pours.
  claim identical(self, Kitchen { ..old self, pantry: @pantry, batch: @batch })
  claim (@batch is none) == (old @batch is none)
  claim if succeeds and old @batch is some(before) and @batch is some(after) {
    is_same_batch(before, after)
      and (after.struck, after.to_redo()) == (before.struck, before.to_redo())
      and after.pours.size == before.pours.size
      and (every i, pour in before.pours {
        after.pours[i]
          == (if pour.source.lot_id == seen.id { Pour { ..pour, is_counted: true } } else { pour })
      })
  }

  if @pantry.lots.get(seen.id) != seen { fail Refusal.changed_elsewhere }
  @pantry.set_left(seen.id, grams)
  if edit @batch is some(current) { current.mark_counted(seen.id) }
}

spec fn is_same_batch(a: Batch, b: Batch) -> Bool {
  (a.number, a.recipe, a.planned, a.cook, a.scales)
    == (b.number, b.recipe, b.planned, b.cook, b.scales)
}

// One lot has changed by `grams`, and all else in the pantry is as it was.
spec fn moved(before: Pantry, after: Pantry, lot_id: Int, grams: Int) -> Bool {
  identical(after.approvals, before.approvals)
    and after.lots.size == before.lots.size
    and (every i, lot in before.lots {
      after.lots[i] == Lot { ..lot, left: after.lots[i].left }
        and after.lots[i].left == (if i == lot_id { lot.left + grams } else { lot.left })
    })
}

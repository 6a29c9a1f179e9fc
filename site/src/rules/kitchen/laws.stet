// Rules that compare two calls. A claim can't make a call that changes the kitchen, so each rule is
// a function that's proved to return true. The page never runs them.
part of kitchen

// What the page works out for a typed reading, with `Weighing.after`, is just how the batch stands
// once that reading is recorded.
pub fn recording_does_as_foretold(
  kitchen: Kitchen,
  line: Size,
  lot_id: Size,
  grams: Grams,
  stamp: Stamp,
) -> Bool {
  claim result

  var recorded = kitchen
  recorded.record(line, lot_id, grams, stamp, :from_scale) catch _ { return true }
  (some(before), some(after)) = (kitchen.batch, recorded.batch) else return false
  shown = kitchen.weighing(before, stamp.day)
  actual = recorded.weighing(after, stamp.day)

  // A recipe has no ingredient twice, so only the poured line's stock falls.
  prove every i, entry in before.recipe.lines {
    actual.stock[i] == shown.stock[i] - (if i == line { grams } else { 0 })
  } by {
    stock_falls_with_a_lot(
      kitchen.pantry,
      recorded.pantry,
      lot_id,
      grams,
      entry.ingredient,
      stamp.day,
      shown.scales[i].step(),
    )
  }

  if line >= shown.stock.size or grams > shown.stock[line] { return false }
  foretold = shown.after(line, grams)
  prove foretold.poured == actual.poured
  foretold == actual
}

proof fn stock_falls_with_a_lot(
  before: Pantry,
  after: Pantry,
  lot_id: Size,
  grams: Grams,
  ingredient: Str,
  day: Date,
  step: Step,
) {
  require lot_id < before.lots.size and moved(before, after, lot_id, -grams)
  require before.lot_standing(before.lots[lot_id], day) == :approved
  require before.lots[lot_id].product.ingredient != ingredient or grams % step == 0

  spec taken = if before.lots[lot_id].product.ingredient == ingredient { grams } else { 0 }
  claim if before.stock_of(ingredient, day, step) returns had
      and after.stock_of(ingredient, day, step) returns has {
    has == had - taken
  }

  prove after.lots == before.lots.with_item_at(lot_id, after.lots[lot_id])
  prove taken == 0 or after.lots[lot_id].left % step == before.lots[lot_id].left % step
}

// In a batch that isn't held, whatever is due has a lot to come from. The ask from each such lot is
// at least a step, is in stock with its scrap, and is accepted as a reading.
pub fn every_ask_can_be_poured(kitchen: Kitchen, line: Size, choice: Size, stamp: Stamp) -> Bool {
  claim result

  open = kitchen.batch else return true
  shown = kitchen.weighing(open, stamp.day)
  portion = shown.portions().get(line) else return true
  if shown.advice().is_held() or portion.due() == 0 { return true }

  step = portion.scale.step()
  lots = kitchen.pantry.weighable(open.recipe.lines[line].ingredient, stamp.day, step)
  lot = lots.get(choice) else return not lots.is_empty()
  grams = Grams.of(portion.ask(lot.left, kitchen.largest_scrap)) else return false
  prove kitchen.pantry.offered(open.recipe.lines[line].ingredient, stamp.day).has(lot)
  prove kitchen.pantry.lots.get(lot.id) == lot
  prove shown.poured.sum() <= kitchen.capacity
  var recorded = copy kitchen
  recorded.record(line, lot.id, grams, stamp, :from_scale) catch _ { return false }
  step <= grams <= shown.stock[line]
}

// Striking out a reading puts the batch's size, its pours and the pantry back as they were.
pub fn striking_undoes_a_reading(
  kitchen: Kitchen,
  line: Size,
  lot_id: Size,
  grams: Grams,
  stamp: Stamp,
  kind: ReadingKind,
) -> Bool {
  claim result

  var fixed = kitchen
  fixed.record(line, lot_id, grams, stamp, kind) catch _ { return true }
  fixed.strike_last() catch _ { return false }
  (some(before), some(after)) = (kitchen.batch, fixed.batch) else return false
  after.size() == before.size() and after.pours == before.pours and fixed.pantry == kitchen.pantry
}

// A count is what's really on the shelf, so striking out an earlier reading doesn't add to it.
pub fn a_count_outlasts_a_strike(kitchen: Kitchen, lot: Lot, grams: Size) -> Bool {
  claim result

  var fixed = kitchen
  fixed.recount(lot, grams) catch _ { return true }
  fixed.strike_last() catch _ { return true }
  fixed.pantry.lots[lot.id].left == grams
}

// The kitchen, and every change that a screen can make to it. A new step goes through
// `change_open_batch` if it's taken at the kettle, and otherwise through `change_kitchen`.
import time { Date }
import widgets/toasts
import ./clock
import ./rules/backup { Losses }
import ./rules/batch { Batch }
import ./rules/kitchen { Kitchen, ReadingKind, Refusal }
import ./rules/pantry { Approval, Grams, Lot, Pantry, Product }
import ./rules/recipe { Recipe, Scrap }
import ./rules/records
import ./rules/scales { Scales }
import ./saving { Reading }

pub live kitchen = saving.current

// Returns whether the change was made. Each is proved to lose no sheet, open batch or chosen lot.
fn change_kitchen(change: pure fn(edit Kitchen) fails Refusal) -> ignorable Bool {
  saving.write(it => records.take_step(edit it, change))
}

// Returns whether the change was made. Each is proved to lose no sheet or reading. `seen` is the
// batch as the cook saw it. If another tab has moved it on, the step no longer means what the cook
// meant by it.
fn change_open_batch(seen: Batch, change: pure fn(edit Kitchen) fails Refusal) -> ignorable Bool {
  saving.write(it => {
    if it.batch != seen { fail Refusal.changed_elsewhere }
    records.take_kettle_step(edit it, change)
  })
}

pub fn start(recipe: Recipe, size: Grams, cook: Str) {
  day = clock.now().day
  change_kitchen(it => it.start(recipe, size, cook, day))
}

pub fn choose_lot(seen: Batch, line: Size, lot_id: Size) {
  change_open_batch(seen, it => it.choose_lot(line, lot_id))
}

pub fn record(seen: Batch, line: Size, lot_id: Size, grams: Grams, kind: ReadingKind) -> Bool {
  stamp = clock.now()
  if not change_open_batch(seen, it => it.record(line, lot_id, grams, stamp, kind)) { return false }
  if @kitchen.batch?.pours.last() is some(pour) {
    saving.note_reading(Reading { batch_number: seen.number, pour })
  }

  true
}

pub fn strike_last(seen: Batch) -> Bool {
  if not change_open_batch(seen, it => it.strike_last()) { return false }
  if seen.pours.last() is some(pour) {
    saving.note_strike(Reading { batch_number: seen.number, pour })
  }

  true
}

pub fn dismiss_struck(seen: Batch, index: Size) {
  change_open_batch(seen, it => it.dismiss_struck(index))
}

pub fn finish(seen: Batch) -> Bool {
  stamp = clock.now()
  change_open_batch(seen, it => it.finish(stamp))
}

pub fn stop(seen: Batch, reason: Str) -> Bool {
  stamp = clock.now()
  change_open_batch(seen, it => it.stop(reason, stamp))
}

pub fn receive(code: Str, product: Product, grams: Grams) {
  change_kitchen(it => it.pantry.receive(code, product, grams))
}

pub fn recount(seen: Lot, grams: Size) { change_kitchen(it => it.recount(seen, grams)) }

// `seen` is the entry that was being edited, so that an old form can't undo a withdrawal.
pub fn set_approval(product: Product, seen: Approval?, approval: Approval?) {
  change_kitchen(it => {
    if it.pantry.approvals.get(product) != seen { fail Refusal.changed_elsewhere }
    it.pantry.set_approval(product, approval)
  })
}

// `seen` is the recipe that was being edited, or none for a new one.
pub fn save_recipe(seen: Recipe?, recipe: Recipe) {
  change_kitchen(it => {
    edited = seen else return it.recipes.push(recipe)
    position = it.recipes.find(edited) else fail Refusal.changed_elsewhere
    it.recipes[position] = recipe
  })
}

pub fn delete_recipe(name: Str) {
  change_kitchen(it => it.recipes.retain(recipe => recipe.name != name))
}

// A form under Kitchen looks the same once it's saved, so nothing else would show that it worked.
fn say_if_saved() {
  if not saving.has_failed { toasts.show("Saved.", kind: :success) }
}

pub fn set_details(name: Str, capacity: Grams) {
  if change_kitchen(it => (it.name, it.capacity) = (name, capacity)) { say_if_saved() }
}

pub fn set_scales(scales: Scales) {
  if change_kitchen(it => it.scales = scales) { say_if_saved() }
}

pub fn set_largest_scrap(grams: Scrap) {
  if change_kitchen(it => it.largest_scrap = grams) { say_if_saved() }
}

// Only the steps from here on can lose sheets, and app.stet claims that each waits for a yes.

pub fn delete_sheets_before(day: Date) {
  _ = saving.write(it => records.delete_sheets_before(edit it, day))
}

// `told` is what the question said would be lost. If that's no longer so, the yes doesn't count.
pub fn restore(other: Kitchen, told: Losses) -> Bool {
  saving.write(it => backup.restore(edit it, other, told))
}

pub fn empty_kitchen() {
  _ = saving.write(it => it = Kitchen { name: "My kitchen", capacity: 30_000, pantry: Pantry() })
}

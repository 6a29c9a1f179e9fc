// The kitchen, which is saved in the browser. Other files change it only through the functions
// here.
import storage
import time { Date }
import widgets/toasts
import ./clock
import ./rules/backup { Losses }
import ./rules/batch { Batch, Pour }
import ./rules/kitchen { Kitchen, Refusal }
import ./rules/pantry { Approval, Grams, Lot, Pantry, Product }
import ./rules/recipe { Recipe, Scrap }
import ./rules/records
import ./rules/scales { Scales }
import ./sample { sample_kitchen }
import ./words { explain }

const slot_key = "kitchen"

// The sample is made once, so that its approvals don't move along with the date.
var first_kitchen = sample_kitchen(clock.now().day)

// It's all in one slot, so that a pour leaves its lot and enters its batch in the same save.
live slot = storage.slot(slot_key, @first_kitchen, area: :unsent, shows_notice: false)

pub live kitchen = @slot.value
pub live has_save_failed = @slot.has_failed
pub live is_unreadable = @slot.is_unreadable

// Once a save has failed, the slot takes nothing from other tabs. If one of them then saves, the
// two kitchens have parted, and this one is out of date until it's reloaded.
pub var is_out_of_date = false

// What was in storage when this tab began to have unsaved changes.
var last_saved: Text? = none

pub data Reading { batch_number: Int, pour: Pour }

// The readings that have been recorded, and those that have been struck out, since the last save.
pub var unsaved_readings: List<Reading> = []
pub var unsaved_strikes: List<Reading> = []

live other_tabs = storage.watch(slot_key, on.outside_change: check_for_other_saves())

fn check_for_other_saves() {
  if @has_save_failed and Storage.get(:unsent, slot_key) != @last_saved { @is_out_of_date = true }
}

// A tab that's frozen in the background doesn't hear of other tabs' saves.
task catch_up_when_shown {
  loop {
    await Window.wait_for(["visibilitychange"])
    if @has_save_failed { check_for_other_saves() } else { @slot.read_again() }
  }
}

// Makes a change, or tells the cook why it was refused. Returns whether it was made.
fn save(change: pure fn(edit Kitchen) fails Refusal) -> Bool {
  check_for_other_saves()
  if @is_out_of_date { return refuse(:needs_reload) }

  was_saved = not @has_save_failed
  @slot.change(change) catch refusal { return refuse(refusal) }
  if not @has_save_failed {
    (@unsaved_readings, @unsaved_strikes) = ([], [])
  } else if was_saved {
    @last_saved = Storage.get(:unsent, slot_key)
  }

  true
}

fn refuse(refusal: Refusal) -> Bool {
  toasts.show(explain(refusal), kind: :error, duration: 10s)
  false
}

// Each everyday step is saved through this or `attempt_on`, which proves that it loses no sheet or
// open batch.
fn attempt(change: pure fn(edit Kitchen) fails Refusal) -> ignorable Bool {
  save(it => records.take_step(edit it, change))
}

// `seen` is the batch as the cook saw it. If another tab has moved it on, the step no longer means
// what the cook meant by it.
fn attempt_on(seen: Batch, change: pure fn(edit Kitchen) fails Refusal) -> ignorable Bool {
  save(it => {
    if it.batch != seen { fail Refusal.out_of_date }
    records.take_kettle_step(edit it, change)
  })
}

pub fn start(recipe: Recipe, size: Grams, cook: Str) {
  day = clock.now().day
  attempt(it => it.start(recipe, size, cook, day))
}

pub fn choose_lot(seen: Batch, line: Size, lot_id: Size) {
  attempt_on(seen, it => it.choose_lot(line, lot_id))
}

// Takes a step that adds a reading, and notes that reading if it couldn't be saved.
fn attempt_reading(seen: Batch, change: pure fn(edit Kitchen) fails Refusal) -> Bool {
  if not attempt_on(seen, change) { return false }
  if @has_save_failed and @kitchen.batch?.pours.last() is some(pour) {
    @unsaved_readings.push(Reading { batch_number: seen.number, pour })
  }

  true
}

pub fn record_reading(seen: Batch, line: Size, lot_id: Size, grams: Grams) -> Bool {
  stamp = clock.now()
  attempt_reading(seen, it => it.record(line, lot_id, grams, stamp, is_from_scale: true))
}

pub fn record_extra(
  seen: Batch,
  line: Size,
  lot_id: Size,
  grams: Grams,
  is_approved: Bool,
) -> Bool {
  stamp = clock.now()
  attempt_reading(seen, it => it.record(line, lot_id, grams, stamp, is_approved: is_approved))
}

pub fn finish(seen: Batch) -> Bool {
  stamp = clock.now()
  attempt_on(seen, it => it.finish(stamp))
}

pub fn strike_last(seen: Batch) -> Bool {
  if not attempt_on(seen, it => it.strike_last()) { return false }
  if @has_save_failed and seen.pours.last() is some(pour) {
    if @unsaved_readings.last()?.pour.stamp == pour.stamp { _ = @unsaved_readings.pop() }
    @unsaved_strikes.push(Reading { batch_number: seen.number, pour })
  }

  true
}

pub fn dismiss_struck(seen: Batch, index: Size) { attempt_on(seen, it => it.dismiss_struck(index)) }

pub fn stop(seen: Batch, reason: Str) -> Bool {
  stamp = clock.now()
  attempt_on(seen, it => it.stop(reason, stamp))
}

pub fn receive(code: Str, product: Product, grams: Grams) {
  attempt(it => it.pantry.receive(code, product, grams))
}

pub fn recount(seen: Lot, grams: Size) { attempt(it => it.recount(seen, grams)) }

// `seen` is the entry that was being edited, so that an old form can't undo a withdrawal.
pub fn set_approval(product: Product, seen: Approval?, approval: Approval?) {
  attempt(it => {
    if it.pantry.approvals.get(product) != seen { fail Refusal.out_of_date }
    it.pantry.set_approval(product, approval)
  })
}

// `seen` is the recipe that was being edited, or none for a new one.
pub fn save_recipe(seen: Recipe?, recipe: Recipe) {
  attempt(it => {
    edited = seen else return it.recipes.push(recipe)
    position = it.recipes.find(edited) else fail Refusal.out_of_date
    it.recipes[position] = recipe
  })
}

pub fn delete_recipe(name: Str) {
  attempt(it => it.recipes.retain(recipe => recipe.name != name))
}

fn save_setting(change: pure fn(edit Kitchen) fails Refusal) {
  if attempt(change) and not @has_save_failed { toasts.show("Saved.", kind: :success) }
}

pub fn set_details(name: Str, capacity: Grams) {
  save_setting(it => (it.name, it.capacity) = (name, capacity))
}

pub fn set_scales(scales: Scales) { save_setting(it => it.scales = scales) }

pub fn set_largest_scrap(grams: Scrap) { save_setting(it => it.largest_scrap = grams) }

pub fn delete_sheets_before(day: Date) {
  _ = save(it => records.delete_sheets_before(edit it, day))
}

// `told` is what the question said would be lost. If that's no longer so, the yes doesn't count.
pub fn restore(other: Kitchen, told: Losses) -> Bool {
  save(it => backup.restore(edit it, other, told))
}

pub fn empty_kitchen() {
  _ = save(it => it = Kitchen { name: "My kitchen", capacity: 30_000, pantry: Pantry() })
}

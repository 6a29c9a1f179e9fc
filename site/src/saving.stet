// Keeping the kitchen in the browser's storage, and keeping track of what couldn't be saved there.
// Screens don't save through this, but through the steps in store.stet.
import storage
import widgets/toasts
import ./clock
import ./rules/batch { Pour }
import ./rules/kitchen { Kitchen, Refusal }
import ./sample { sample_kitchen }
import ./words { explain }

const slot_key = "kitchen"

// The sample is made once, so that its approvals don't move along with the date.
var first_kitchen = sample_kitchen(clock.now().day)

// It's all in one slot, so that a pour leaves its lot and enters its batch in the same save.
live slot = storage.slot(slot_key, @first_kitchen, area: :unsent, shows_notice: false)

// The kitchen as this tab has it, with any changes that couldn't be saved.
pub live current = @slot.value
pub live has_failed = @slot.has_failed
pub live is_unreadable = @slot.is_unreadable

// Once a save has failed, the slot takes nothing from other tabs. If one of them then saves, the
// two kitchens have parted, and this tab is out of date until it's reloaded.
pub var is_out_of_date = false

// What was in storage when this tab began to have unsaved changes.
var last_saved: Text? = none

pub data Reading { batch_number: Int, pour: Pour }

// The readings that have been recorded, and those that have been struck out, since the last save.
pub var unsaved_readings: List<Reading> = []
pub var unsaved_strikes: List<Reading> = []

live other_tabs = storage.watch(slot_key, on.outside_change: check_for_other_saves())

fn check_for_other_saves() {
  if @has_failed and Storage.get(:unsent, slot_key) != @last_saved { @is_out_of_date = true }
}

// A tab that's frozen in the background doesn't hear of other tabs' saves.
task catch_up_when_shown {
  loop {
    await Window.wait_for(["visibilitychange"])
    if @has_failed { check_for_other_saves() } else { @slot.read_again() }
  }
}

// Makes a change and tries to save it, or tells the cook why it was refused. Returns whether it was
// made, which it is even if there's no room to save it.
pub fn write(change: pure fn(edit Kitchen) fails Refusal) -> Bool {
  check_for_other_saves()
  if @is_out_of_date { return refuse(:tab_out_of_date) }

  was_saved = not @has_failed
  @slot.change(change) catch refusal { return refuse(refusal) }
  if not @has_failed {
    (@unsaved_readings, @unsaved_strikes) = ([], [])
  } else if was_saved {
    @last_saved = Storage.get(:unsent, slot_key)
  }

  true
}

fn refuse(refusal: Refusal) -> Bool {
  toasts.show(explain(refusal), kind: :error, duration: 10s)
  false
}

// Lists the reading that has just been recorded, if that couldn't be saved.
pub fn note_reading(reading: Reading) {
  if @has_failed { @unsaved_readings.push(reading) }
}

// Lists the reading that has just been struck out, if that couldn't be saved.
pub fn note_strike(struck: Reading) {
  if not @has_failed { return }

  // If the reading wasn't saved either, the cook mustn't be told to enter it again. Only the latest
  // can be struck out, and it's known by its stamp, since a recount may have marked it meanwhile.
  if @unsaved_readings.last()?.pour.stamp == struck.pour.stamp { _ = @unsaved_readings.pop() }
  @unsaved_strikes.push(struck)
}

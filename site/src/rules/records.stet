// Sheets and the open batch never vanish unasked.
import time { Date }
import ./batch { Batch }
import ./kitchen { Kitchen, Refusal }

// It's the same batch, and still has each reading, though that may have been struck out.
spec fn is_carried_on(earlier: Batch, later: Batch) -> Bool {
  (later.number, later.recipe, later.planned, later.cook, later.scales)
      == (earlier.number, earlier.recipe, earlier.planned, earlier.cook, earlier.scales)
    and later.struck.starts_with(earlier.struck)
    and (every i, pour in earlier.pours {
      later.struck.last() == pour
        or (later.pours.get(i) is some(kept)
          and (kept.source, kept.grams, kept.stamp) == (pour.source, pour.grams, pour.stamp))
    })
}

// Every sheet is as it was, and the open batch is still in the kettle or on the next sheet.
spec fn keeps_records(before: Kitchen, after: Kitchen) -> Bool {
  after.sheets.starts_with(before.sheets)
    and after.next_number >= before.next_number
    and (if before.batch is some(open) {
      (after.batch is some(later) and is_carried_on(open, later))
        or after.sheets.get(before.sheets.size)?.batch == open
    })
}

// The claim is proved for each `step` that the page passes, so one that could lose a record fails
// here.
pub fn take_step(edit kitchen: Kitchen, step: pure fn(edit Kitchen) fails Refusal) {
  claim keeps_records(old kitchen, kitchen)

  // Nothing that's done away from the kettle, such as a recount or a withdrawal, changes a choice.
  claim if old kitchen.batch is some(open) {
    kitchen.batch is some(later) and identical(later.chosen_lots, open.chosen_lots)
  }

  step(edit kitchen)
}

// The same for a step at the kettle, which may also cancel a batch that has no readings.
pub fn take_kettle_step(edit kitchen: Kitchen, step: pure fn(edit Kitchen) fails Refusal) {
  claim keeps_records(old kitchen, kitchen)
    or (old kitchen.batch is some(open)
      and open.pours.is_empty()
      and open.struck.is_empty()
      and identical(kitchen, Kitchen { ..old kitchen, batch: none }))

  step(edit kitchen)
}

// Clears out the sheets from before a day, once someone has asked for that.
pub fn delete_sheets_before(edit kitchen: Kitchen, day: Date) {
  claim kitchen.sheets == (old kitchen.sheets).filter(sheet => not (sheet.closed.day < day))
  claim identical(kitchen, Kitchen { ..old kitchen, sheets: kitchen.sheets })

  kitchen.sheets.retain(sheet => sheet.closed.day >= day)
}

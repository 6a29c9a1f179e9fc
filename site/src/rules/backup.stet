// Bringing a backup back, and what that would lose.
import json
import ./batch { Batch }
import ./kitchen { Kitchen, Refusal }
import ./pantry { Lot, Pantry, Product }
import ./scales { Scales, SmallScale, Step }

// Every reading, struck out or not, is from the lot that it names.
spec fn is_traceable(batch: Batch, pantry: Pantry) -> Bool {
  every pour in batch.pours + batch.struck + batch.to_redo() {
    pantry.lots.get(pour.source.lot_id) is some(lot)
      and (lot.code, lot.product) == (pour.source.code, pour.source.product)
  }
}

// Reads a backup's text, and returns none if it's damaged.
pub fn read_backup(text: Str) -> Kitchen? {
  claim result is none or result == json.try_decode<Kitchen>(text)
  claim (result is not none)
    == (json.try_decode<Kitchen>(text) is some(found)
      and (if found.batch is some(open) { is_traceable(open, found.pantry) })
      and (every sheet in found.sheets { is_traceable(sheet.batch, found.pantry) }))

  found = try json.try_decode<Kitchen>(text)
  if found.batch is some(open) and has_stray_pour(open, found.pantry) { return none }
  if found.sheets.any(sheet => has_stray_pour(sheet.batch, found.pantry)) { return none }
  found
}

fn has_stray_pour(batch: Batch, pantry: Pantry) -> Bool {
  (batch.pours + batch.struck + batch.to_redo()).any(pour => {
    lot = pantry.lots.get(pour.source.lot_id) else return true
    lot.code != pour.source.code or lot.product != pour.source.product
  })
}

pub data Withdrawal { product: Product, certificate: Text }

// The withdrawal is on the list, or is withholding a lot for good.
spec fn is_on_record(withdrawal: Withdrawal, pantry: Pantry) -> Bool {
  (pantry.approvals.get(withdrawal.product) is some(entry)
      and entry.is_withdrawn
      and entry.certificate == withdrawal.certificate)
    or (any lot in pantry.lots {
      lot.product == withdrawal.product and lot.withdrawn_under == withdrawal.certificate
    })
}

// Returns the withdrawal that's on the list for a product.
fn listed_withdrawal(pantry: Pantry, product: Product) -> Withdrawal? {
  entry = try pantry.approvals.get(product)
  if entry.is_withdrawn { Withdrawal { product, certificate: entry.certificate } } else { none }
}

// Returns the withdrawal that withholds a lot.
fn withdrawal_of(pantry: Pantry, lot: Lot) -> Withdrawal? {
  certificate = lot.withdrawn_under else return listed_withdrawal(pantry, lot.product)
  Withdrawal { product: lot.product, certificate }
}

fn knows_of(pantry: Pantry, withdrawal: Withdrawal) -> Bool {
  claim result == is_on_record(withdrawal, pantry)

  listed_withdrawal(pantry, withdrawal.product) == withdrawal
    or pantry.lots.any(lot => withdrawal_of(pantry, lot) == withdrawal)
}

// A backup can know of a withdrawal and still undo it, if its number was later put back in use. So
// these two also look at how the backup has the entry, and the lot.
fn lost_by_entry(here: Pantry, backup: Pantry, product: Product) -> Withdrawal? {
  withdrawal = try listed_withdrawal(here, product)
  is_unticked = backup.approvals.get(product) is some(entry)
    and entry.certificate == withdrawal.certificate
    and not entry.is_withdrawn
  if is_unticked or not knows_of(backup, withdrawal) { withdrawal } else { none }
}

fn lost_by_lot(here: Pantry, backup: Pantry, lot: Lot) -> Withdrawal? {
  withdrawal = try withdrawal_of(here, lot)
  is_freed = backup.lots.any(
    it => it.code == lot.code and it.product == lot.product and not backup.is_withdrawn(it)
  )

  if is_freed or not knows_of(backup, withdrawal) { withdrawal } else { none }
}

// What one of the kitchen's scales would become.
pub type ScaleChange = kettle_step(Step) | small(SmallScale?)

fn scale_changes(here: Scales, backup: Scales) -> List<ScaleChange> {
  var changes = List<ScaleChange>()
  if here.kettle_step != backup.kettle_step { changes.push(:kettle_step(backup.kettle_step)) }
  if here.small != backup.small { changes.push(:small(backup.small)) }
  changes
}

// What a restore would lose, which its question has to say first. `open_batch` is the number of the
// batch in the kettle, unless the backup has that just as it is.
pub data Losses {
  withdrawals: List<Withdrawal>,
  sheets: Size,
  open_batch: Int?,
  scales: List<ScaleChange>,
}

pub fn losses(here: Kitchen, backup: Kitchen) -> Losses {
  claim result.sheets == here.sheets.count(sheet => not backup.sheets.has(sheet))

  // It names just the scales that would change, each as the backup has it.
  claim every change: ScaleChange {
    result.scales.has(change) == (match change {
      :kettle_step(step) => step == backup.scales.kettle_step and step != here.scales.kettle_step
      :small(small) => small == backup.scales.small and small != here.scales.small
    })
  }

  // It names each withdrawal that the backup doesn't have, and none that was never made.
  claim every withdrawal: Withdrawal {
    if is_on_record(withdrawal, here.pantry) and not is_on_record(withdrawal, backup.pantry) {
      result.withdrawals.has(withdrawal)
    }
  }

  claim every withdrawal in result.withdrawals { is_on_record(withdrawal, here.pantry) }

  // No withdrawn lot comes back into use unannounced.
  claim every lot in here.pantry.lots {
    every restored in backup.pantry.lots {
      if (restored.product, restored.code) == (lot.product, lot.code)
          and here.pantry.is_withdrawn(lot)
          and not backup.pantry.is_withdrawn(restored) {
        any withdrawal in result.withdrawals { withdrawal.product == lot.product }
      }
    }
  }

  by_entry = here.pantry.approvals.keys()
    .filter_map(product => lost_by_entry(here.pantry, backup.pantry, product))

  by_lot = here.pantry.lots.filter_map(lot => lost_by_lot(here.pantry, backup.pantry, lot))
  var withdrawals = List<Withdrawal>()
  for withdrawal in by_entry + by_lot {
    if not withdrawals.has(withdrawal) { withdrawals.push(withdrawal) }
  }

  Losses {
    withdrawals,
    sheets: here.sheets.count(sheet => not backup.sheets.has(sheet)),
    open_batch: if here.batch == backup.batch { none } else { here.batch?.number },
    scales: scale_changes(here.scales, backup.scales),
  }
}

// Replaces the kitchen with a backup. `told` is what its question said would be lost.
pub fn restore(edit here: Kitchen, backup: Kitchen, told: Losses) {
  claim succeeds == (told == losses(old here, backup))
  claim if fails { identical(here, old here) }

  // No number that's been used here is given out again.
  claim if succeeds {
    here.next_number == max(old here.next_number, backup.next_number)
  }

  claim if succeeds and here.batch is some(open) { open.number >= old here.next_number }

  // All else is the backup's.
  claim if succeeds {
    identical(here, Kitchen { ..backup, batch: here.batch, next_number: here.next_number })
      and here.batch
        == backup.batch.map(open => open.renumbered(max(open.number, old here.next_number)))
  }

  if told != losses(here, backup) { fail Refusal.changed_elsewhere }
  unused = here.next_number
  here = Kitchen {
    ..backup,
    batch: backup.batch.map(open => open.renumbered(max(open.number, unused))),
    next_number: max(backup.next_number, unused),
  }
}

// Bringing a backup back, and what that would lose.
import ./kitchen { Kitchen }
import ./pantry { Pantry, Product }

pub data Withdrawal { product: Product, certificate: Text }

// The withdrawal is on the list, or is withholding a lot for good.
spec fn is_on_record(withdrawal: Withdrawal, pantry: Pantry) -> Bool {
  (pantry.approvals.get(withdrawal.product) is some(entry)
      and entry.is_withdrawn
      and entry.certificate == withdrawal.certificate)
    or (any lot in pantry.lots {
      lot.product == withdrawal.product and lot.withdrawn_under == withdrawal.certificate
    })
}

// What a restore would lose, which its question has to say first.
pub data Losses { withdrawals: List<Withdrawal>, sheets: Size }

pub fn losses(here: Kitchen, backup: Kitchen) -> Losses {
  claim result.sheets == here.sheets.count(sheet => not backup.sheets.has(sheet))

  // It names each withdrawal that the backup doesn't have, and none that was never made.
  claim every withdrawal: Withdrawal {
    if is_on_record(withdrawal, here.pantry) and not is_on_record(withdrawal, backup.pantry) {
      result.withdrawals.has(withdrawal)
    }
  }

  claim every withdrawal in result.withdrawals { is_on_record(withdrawal, here.pantry) }

  // No withdrawn lot comes back into use unannounced.
  claim every lot in here.pantry.lots {
    every restored in backup.pantry.lots {
      if (restored.product, restored.code) == (lot.product, lot.code)
          and here.pantry.is_withdrawn(lot)
          and not backup.pantry.is_withdrawn(restored) {
        any withdrawal in result.withdrawals { withdrawal.product == lot.product }
      }
    }
  }

  Losses { withdrawals: [], sheets: 0 }
}

// Replaces the kitchen with a backup. `told` is what its question said would be lost.
pub fn restore(edit here: Kitchen, backup: Kitchen, told: Losses) {
  claim succeeds == (told == losses(old here, backup))
  claim if fails { identical(here, old here) }

  // No number that's been used here is given out again.
  claim if succeeds {
    here.next_number == max(old here.next_number, backup.next_number)
  }

  claim if succeeds and here.batch is some(open) { open.number >= old here.next_number }

  here = backup
}

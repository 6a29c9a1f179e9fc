// What the scale's form and "More went in" share: checking a typed reading, and offering a recount
// if it's more than its lot has.
import ../lists/lot_forms { RecountDialog }
import ../parts/mistake { Mistake }
import ../rules/pantry { Grams, Lot }
import ../rules/scales { Scale }
import ../words { grams, read_grams, scale_name }

// Returns the grams to record, or fails with the first thing that's wrong. `scale` is the one that
// they were read off, and with none they can be any whole grams.
pub fn check_reading(typed: Str, lot: Lot?, scale: Scale? = none) -> Grams {
  source = lot else fail Mistake { message: "Choose the lot that you poured from." }
  reading = read_grams(typed) else fail Mistake { message: "Enter whole grams, such as 4500." }
  if scale is some(used) and not used.can_show(reading) {
    fail Mistake {
      message: "The {scale_name(used)} shows steps of {grams(used.step())}, so check the reading. If that really went in, record it under “More went in”.",
    }
  }

  if reading > source.left {
    fail Mistake {
      message: "{source.code} has only {grams(source.left)} left. Record each lot by itself, or recount this one.",
    }
  }

  reading
}

// A form draws a `RecountButton` inside itself, and a `RecountBeforePour` after itself, since one
// form can't hold another.
pub helper recount_offer(lot: Lot?, reading: Grams?) {
  var is_taken = false

  pub live short_lot = if lot is some(source) and (reading else 0) > source.left {
    lot
  } else {
    none
  }

  pub live lot_being_counted = if @is_taken { lot } else { none }

  pub fn begin() { @is_taken = true }
  pub fn end() { @is_taken = false }
}

pub view RecountButton(offer: recount_offer) {
  if offer.short_lot is some(lot) {
    <button type="button" on.click={offer.begin()}>"Recount {lot.code}"</button>
  }
}

pub view RecountBeforePour(offer: recount_offer, on.close) {
  if offer.lot_being_counted is some(lot) {
    // Another tab can choose a different lot, and then the count starts over.
    <RecountDialog
      key={lot.id}
      lot={lot}
      hint="Enter what it really had before this pour."
      on.close={
        offer.end()
        on.close()
      }
    />
  }
}

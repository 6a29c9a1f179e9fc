// The lots in stock, and the kitchen's own halal list, which decides which of them may be used.
import json { Json }
import time { Date }
import ./names
import ./scales { Step, round_down }

pub const max_grams = 2_000_000

pub type Grams = Int where 1 <= it <= max_grams, "Enter 1 to 2,000,000 g."

// An approval is for one supplier's ingredient, and says nothing about its other goods.
pub data Product { ingredient: Text, supplier: Text }

pub data Approval {
  certificate: Text,
  valid_from: Date,
  valid_until: Date,
  is_withdrawn: Bool = false,
}

pub fn Approval.is_current(self, day: Date) -> Bool {
  claim result == not (@is_withdrawn or day < @valid_from or day > @valid_until)

  not @is_withdrawn and @valid_from <= day and day <= @valid_until
}

pub type Standing = approved | not_yet_valid | expired | withdrawn | not_listed

// `withdrawn_under` is a certificate that was withdrawn and then replaced, after the lot had come
// in. That withholds the lot for good.
pub data Lot { id: Size, code: Text, product: Product, left: Size, withdrawn_under: Text? = none }

pub type Pantry { pub readonly approvals: Map<Product, Approval>, pub readonly lots: List<Lot> }
  // A lot's id is its position. Empty lots are kept, so that no id is ever used again.
  claim every i, lot in @lots { lot.id == i }
  claim every method { keeps_withdrawals(old self, self) }

// The only way out of a withdrawal is to untick it under the number that it was made under.
spec fn keeps_withdrawals(before: Pantry, after: Pantry) -> Bool {
  every i, lot in before.lots {
    after.lots.get(i) is some(later)
      and later.product == lot.product
      and (lot.withdrawn_under is none or later.withdrawn_under == lot.withdrawn_under)
      and (if before.is_withdrawn(lot) and not after.is_withdrawn(later) {
        before.approvals.get(lot.product) is some(was)
          and after.approvals.get(lot.product) is some(now)
          and was.is_withdrawn
          and names.are_same(was.certificate, now.certificate)
      })
  }
}

pub Pantry is Json

pub fn Pantry.new() -> Pantry { Pantry { approvals: Map(), lots: [] } }

pub fn Pantry.standing(self, product: Product, day: Date) -> Standing {
  claim (result == :approved) == (@approvals.get(product) is some(found) and found.is_current(day))

  approval = @approvals.get(product) else return :not_listed
  if approval.is_withdrawn { return :withdrawn }
  if day > approval.valid_until { return :expired }
  if day < approval.valid_from { return :not_yet_valid }
  :approved
}

pub fn Pantry.is_withdrawn(self, lot: Lot) -> Bool {
  claim result
    == (lot.withdrawn_under is not none
      or (@approvals.get(lot.product) is some(entry) and entry.is_withdrawn))

  lot.withdrawn_under is not none or (@approvals.get(lot.product)?.is_withdrawn else false)
}

// A lot stands as its product does, unless it's withheld for good.
pub fn Pantry.lot_standing(self, lot: Lot, day: Date) -> Standing {
  claim (result == :withdrawn) == @is_withdrawn(lot)
  claim if not @is_withdrawn(lot) { result == @standing(lot.product, day) }

  if lot.withdrawn_under is none { @standing(lot.product, day) } else { :withdrawn }
}

// Returns the lots that a cook may pour from, in the order that they were received.
pub fn Pantry.offered(self, ingredient: Str, day: Date) -> List<Lot> {
  claim every lot in result {
    @lots.has(lot) and lot.product.ingredient == ingredient and lot.left > 0
  }

  claim every lot in result {
    @approvals.get(lot.product) is some(approval)
      and not approval.is_withdrawn
      and approval.valid_from <= day
      and day <= approval.valid_until
  }

  claim every lot in result { not @is_withdrawn(lot) }

  // No good lot is kept from the cook.
  claim every lot in @lots {
    if lot.product.ingredient == ingredient and lot.left > 0 {
      if @lot_standing(lot, day) == :approved { result.has(lot) }
    }
  }

  @lots_of(ingredient).filter(lot => @lot_standing(lot, day) == :approved)
}

// Returns the lots that are on the shelf, but mustn't be used.
pub fn Pantry.withheld(self, ingredient: Str, day: Date) -> List<Lot> {
  claim every lot in @lots {
    is_on_shelf = lot.product.ingredient == ingredient and lot.left > 0
    result.has(lot) == (is_on_shelf and not @offered(ingredient, day).has(lot))
  }

  @lots_of(ingredient).filter(lot => @lot_standing(lot, day) != :approved)
}

fn Pantry.lots_of(self, ingredient: Str) -> List<Lot> {
  @lots.filter(lot => lot.product.ingredient == ingredient and lot.left > 0)
}

// Returns the offered lots that have enough left to show on a scale with this step.
pub fn Pantry.weighable(self, ingredient: Str, day: Date, step: Step) -> List<Lot> {
  claim every lot: Lot {
    result.has(lot) == (@offered(ingredient, day).has(lot) and lot.left >= step)
  }

  claim if @stock_of(ingredient, day, step) returns stock { stock == 0 or not result.is_empty() }

  @offered(ingredient, day).filter(lot => lot.left >= step)
}

// Only approved lots count as stock, and each only for its whole steps.
pub fn Pantry.stock_of(self, ingredient: Str, day: Date, step: Step) -> Size {
  claim result == @lots.sum(lot => {
    is_usable = lot.product.ingredient == ingredient and @lot_standing(lot, day) == :approved
    if is_usable { lot.left - lot.left % step } else { 0 }
  })

  @offered(ingredient, day).sum(lot => round_down(lot.left, step))
}

pub fn Pantry.receive(edit self, code: Str, product: Product, grams: Grams) {
  // A new lot follows its entry, whatever became of the earlier ones.
  claim @lots
    == old @lots + [Lot { id: old @lots.size, code, product, left: grams, withdrawn_under: none }]

  @lots.push(Lot { id: @lots.size, code, product, left: grams })
}

pub fn Pantry.set_left(edit self, lot_id: Size, grams: Size) {
  require lot_id < @lots.size

  @lots[lot_id].left = grams
}

// Adds or changes a product's entry on the list, or with none removes it.
pub fn Pantry.set_approval(edit self, product: Product, approval: Approval?) {
  claim @approvals.get(product) == approval
  claim every other: Product {
    other == product or @approvals.get(other) == old @approvals.get(other)
  }

  // If a withdrawn entry loses its number, its lots are withheld for good. No other lot changes.
  claim @lots.size == old @lots.size
  claim every i, lot in old @lots {
    if (lot.product == product and lot.withdrawn_under is none)
        and old @approvals.get(product) is some(was)
        and was.is_withdrawn
        and not (approval is some(now) and names.are_same(was.certificate, now.certificate)) {
      @lots[i] == Lot { ..lot, withdrawn_under: was.certificate }
    } else {
      @lots[i] == lot
    }
  }

  if @approvals.get(product) is some(was) and was.is_withdrawn {
    is_same_number = approval is some(now) and names.are_same(was.certificate, now.certificate)
    if not is_same_number { @withhold_for_good(product, copy was.certificate) }
  }

  match approval {
    some(entry) => @approvals[product] = entry
    none => _ = @approvals.swap_remove(product)
  }
}

fn Pantry.withhold_for_good(edit self, product: Product, certificate: Str) {
  for edit lot in @lots {
    if lot.product == product and lot.withdrawn_under is none { lot.withdrawn_under = certificate }
  }
}

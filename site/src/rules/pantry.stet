// The lots in stock, and the kitchen's own halal list, which decides which of them may be used.
import json { Json }
import time { Date }
import ./names

pub const max_grams = 2_000_000

pub type Grams = Int where 1 <= it <= max_grams, "Enter 1 to 2,000,000 g."

// An approval is for one supplier's ingredient, and says nothing about its other goods.
pub data Product { ingredient: Text, supplier: Text }

pub data Approval {
  certificate: Text,
  valid_from: Date,
  valid_until: Date,
  is_withdrawn: Bool = false,
}

pub fn Approval.is_current(self, day: Date) -> Bool {
  claim result == not (@is_withdrawn or day < @valid_from or day > @valid_until)

  not @is_withdrawn and @valid_from <= day and day <= @valid_until
}

pub type Standing = approved | not_yet_valid | expired | withdrawn | not_listed

pub data Lot { id: Size, code: Text, product: Product, left: Size }

pub type Pantry { pub readonly approvals: Map<Product, Approval>, pub readonly lots: List<Lot> }
  // A lot's id is its position. Empty lots are kept, so that no id is ever used again.
  claim every i, lot in @lots { lot.id == i }
  claim every method { keeps_withdrawals(old self, self) }

// The only way out of a withdrawal is to untick it under the number that it was made under.
spec fn keeps_withdrawals(before: Pantry, after: Pantry) -> Bool {
  every i, lot in before.lots {
    after.lots.get(i) is some(later)
      and later.product == lot.product
      and (if before.is_withdrawn(lot) and not after.is_withdrawn(later) {
        before.approvals.get(lot.product) is some(was)
          and after.approvals.get(lot.product) is some(now)
          and was.is_withdrawn
          and names.are_same(was.certificate, now.certificate)
      })
  }
}

pub Pantry is Json

pub fn Pantry.new() -> Pantry { Pantry { approvals: Map(), lots: [] } }

pub fn Pantry.standing(self, product: Product, day: Date) -> Standing {
  claim (result == :approved) == (@approvals.get(product) is some(found) and found.is_current(day))

  approval = @approvals.get(product) else return :not_listed
  if approval.is_withdrawn { return :withdrawn }
  if day > approval.valid_until { return :expired }
  if day < approval.valid_from { return :not_yet_valid }
  :approved
}

pub fn Pantry.is_withdrawn(self, lot: Lot) -> Bool {
  @approvals.get(lot.product)?.is_withdrawn else false
}

// Returns the lots that a cook may pour from, in the order that they were received.
pub fn Pantry.offered(self, ingredient: Str, day: Date) -> List<Lot> {
  claim every lot in result {
    @lots.has(lot) and lot.product.ingredient == ingredient and lot.left > 0
  }

  claim every lot in result {
    @approvals.get(lot.product) is some(approval)
      and not approval.is_withdrawn
      and approval.valid_from <= day
      and day <= approval.valid_until
  }

  // No good lot is kept from the cook.
  claim every lot in @lots {
    if lot.product.ingredient == ingredient and lot.left > 0 {
      if @standing(lot.product, day) == :approved { result.has(lot) }
    }
  }

  @lots_of(ingredient).filter(lot => @standing(lot.product, day) == :approved)
}

// Returns the lots that are on the shelf, but mustn't be used.
pub fn Pantry.withheld(self, ingredient: Str, day: Date) -> List<Lot> {
  claim every lot in @lots {
    is_on_shelf = lot.product.ingredient == ingredient and lot.left > 0
    result.has(lot) == (is_on_shelf and not @offered(ingredient, day).has(lot))
  }

  @lots_of(ingredient).filter(lot => @standing(lot.product, day) != :approved)
}

fn Pantry.lots_of(self, ingredient: Str) -> List<Lot> {
  @lots.filter(lot => lot.product.ingredient == ingredient and lot.left > 0)
}

// Only approved lots count as stock.
pub fn Pantry.stock_of(self, ingredient: Str, day: Date) -> Size {
  claim result == @lots.sum(lot => {
    is_usable = lot.product.ingredient == ingredient and @standing(lot.product, day) == :approved
    if is_usable { lot.left } else { 0 }
  })

  @offered(ingredient, day).sum(lot => lot.left)
}

pub fn Pantry.receive(edit self, code: Str, product: Product, grams: Grams) {
  @lots.push(Lot { id: @lots.size, code, product, left: grams })
}

pub fn Pantry.set_left(edit self, lot_id: Size, grams: Size) {
  require lot_id < @lots.size

  @lots[lot_id].left = grams
}

// Adds or changes a product's entry on the list, or with none removes it.
pub fn Pantry.set_approval(edit self, product: Product, approval: Approval?) {
  match approval {
    some(entry) => @approvals[product] = entry
    none => _ = @approvals.swap_remove(product)
  }
}

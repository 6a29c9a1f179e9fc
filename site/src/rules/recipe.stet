// A recipe says which ingredients go in, in what order and in what proportions.
import json { Json }
import ./proportions { Part }
import ./scales { Scale, Scales, round_down, round_nearest }

// This many keeps a batch's arithmetic well inside an Int.
pub const max_ingredients = 24

pub type Percent = Decimal(1)

// How far a pour may be from its target.
pub type Tolerance = Percent where 0 <= it <= 5, "Enter 0 to 5%."
pub type BottleSize = Int where 10 <= it <= 25_000, "Enter 10 to 25,000 g."

// The grams at the bottom of a lot that may be added to an ask, to use the lot up.
pub type Scrap = Int where 0 <= it <= 500

pub type Color = chili | tomato | turmeric | cream | lime | water | tamarind | soy | shallot | salt

// `part` is the ingredient's weight in a batch of any size, since only the proportions matter.
// With no `tolerance` of its own, it has the recipe's.
pub data Line { ingredient: Text, part: Part, color: Color, tolerance: Tolerance? = none }

pub data Recipe { name: Text, lines: List<Line>, tolerance: Tolerance, bottle_size: BottleSize }
  where 1 <= lines.size <= max_ingredients,
    // Two lines for one ingredient would each count on the same stock.
    has_no_repeats(lines)

pub Recipe is Json

pub fn has_no_repeats(lines: [Line]) -> Bool {
  claim result == (every later in 0..lines.size {
    every earlier in 0..later { lines[earlier].ingredient != lines[later].ingredient }
  })

  for later, line in lines {
    if lines[..later].any(earlier => earlier.ingredient == line.ingredient) { return false }
  }

  true
}

pub fn Recipe.parts(self) -> List<Part> {
  claim result.size == @lines.size and (every i, line in @lines { result[i] == line.part })

  @lines.map(line => line.part)
}

// Returns the scale that each line is weighed on, in a batch that's planned at `size` grams.
pub fn Recipe.scales_at(self, size: Size, available: Scales) -> List<Scale> {
  claim result.size == @lines.size
  claim every i, target in proportions.targets(@parts(), size) {
    if available.small is some(small) and target <= small.most {
      result[i] == :small(small)
    } else {
      result[i] == :kettle(available.kettle_step)
    }
  }

  proportions.targets(@parts(), size).map(target => available.for_target(target))
}

// One ingredient's place in a batch. Anything within `slack` grams of the target is on target.
// `is_widened` says that its tolerance alone would have given it less than a step of its scale.
pub data Portion { target: Size, slack: Size, is_widened: Bool, poured: Size, scale: Scale }
  where slack >= scale.step()

pub fn Portion.least(self) -> Int { @target - @slack }
pub fn Portion.most(self) -> Int { @target + @slack }

pub fn Portion.is_over(self) -> Bool {
  claim result == (@poured > @target + @slack)

  @poured > @most()
}

// Returns how many grams are still to go, which is 0 once the ingredient is close enough.
pub fn Portion.due(self) -> Size {
  claim (result == 0) == (@poured >= @target - @slack)

  // It's the whole steps that come nearest to the target, and the fewer of them on a tie.
  claim result % @scale.step() == 0
  claim result == 0 or -@scale.step() <= 2 * (@poured + result - @target) < @scale.step()

  // So pouring it is always on target.
  claim result == 0 or @target - @slack <= @poured + result <= @target + @slack

  if @poured < @least() { round_nearest(@target - @poured, @scale.step()) } else { 0 }
}

// Returns how many grams to ask for in one pour, from a lot that has `lot_left`, before any scrap.
pub fn Portion.usual_ask(self, lot_left: Size) -> Size {
  // Its scale can show it, and the lot has it.
  claim result % @scale.step() == 0 and result <= lot_left and result <= @due()
  claim if @scale is :small(small) { result <= small.most }
  claim if @due() > 0 and lot_left >= @scale.step() { result >= @scale.step() }

  // It's all that's due, unless the lot runs out or it's a full load.
  claim result == @due()
    or lot_left - result < @scale.step()
    or (@scale is :small(small) and result == small.most)

  from_lot = min(@due(), round_down(lot_left, @scale.step()))
  if @scale is :small(small) { min(from_lot, small.most) } else { from_lot }
}

// Returns the usual ask, along with the scrap that it would leave in the lot, if that can go in.
pub fn Portion.ask(self, lot_left: Size, largest_scrap: Scrap) -> Size {
  spec usual = @usual_ask(lot_left)
  spec whole_lot = lot_left - lot_left % @scale.step()
  spec can_go_in = usual > 0
    and @poured + whole_lot <= @target + @slack
    and (if @scale is :small(small) { whole_lot <= small.most })
  claim result == (if whole_lot - usual <= largest_scrap and can_go_in { whole_lot } else { usual })
  claim if largest_scrap == 0 { result == usual }

  // Whatever the scrap, the ask can be weighed, the lot has it, and it's never an overpour.
  claim result % @scale.step() == 0 and result <= lot_left
  claim if @scale is :small(small) { result <= small.most }
  claim result == 0 or @poured + result <= @target + @slack

  // The page calls what's above the amount due "extra", and says that it uses up the lot.
  claim (result != usual) == (result > @due())
  claim if result > @due() { usual == @due() and lot_left - result < @scale.step() }

  without_scrap = @usual_ask(lot_left)
  with_scrap = round_down(lot_left, @scale.step())
  if without_scrap == 0 or with_scrap - without_scrap > largest_scrap { return without_scrap }

  // Saving a scrap is never worth a rescue, or an ask that the scale can't take.
  if @poured + with_scrap > @most() { return without_scrap }
  if @scale is :small(small) and with_scrap > small.most { return without_scrap }
  with_scrap
}

// Returns the lowest and the highest reading that would bring a short ingredient on target.
pub fn Portion.on_target(self) -> (Int, Int) {
  spec step = @scale.step()
  claim result.0 % step == 0 and result.0 - step < @target - @slack - @poured <= result.0
  claim result.1 % step == 0 and result.1 <= @target + @slack - @poured < result.1 + step

  grams = @scale.step()
  ((@least() - @poured).ceil_div(grams) * grams, (@most() - @poured).floor_div(grams) * grams)
}

// Pouring this much would leave more to be asked for.
pub fn Portion.is_short_after(self, grams: Size) -> Bool { grams < @on_target().0 }

// Returns each line's portion of a batch of `size` grams. `scales` has each line's scale.
pub fn Recipe.portions(self, size: Size, poured: [Size], scales: [Scale]) -> List<Portion> {
  require poured.size == @lines.size and scales.size == @lines.size
  claim result.size == @lines.size
  claim every i, portion in result {
    portion.target == proportions.targets(@parts(), size)[i]
      and portion.poured == poured[i]
      and portion.scale == scales[i]
  }

  // A scale's last digit is always in doubt, so the slack is never under a step.
  claim every i, portion in result {
    allowed = portion.target * (@lines[i].tolerance else @tolerance).units / 1000
    portion.slack == max(scales[i].step(), allowed)
      and portion.is_widened == (portion.slack > allowed)
  }

  targets = proportions.targets(@parts(), size)
  List.filled_by(targets.size, i => {
    allowed = @allowance(i, targets[i])
    step = scales[i].step()
    Portion {
      target: targets[i],
      slack: max(step, allowed),
      is_widened: allowed < step,
      poured: poured[i],
      scale: scales[i],
    }
  })
}

// Returns a line's tolerance in grams, before its scale is allowed for.
fn Recipe.allowance(self, line: Size, target: Size) -> Int {
  target * (@lines[line].tolerance else @tolerance).units / 1000
}

// A rescue may ask this of thousands of sizes, so it builds no portions.
fn Recipe.has_overpour(self, size: Size, poured: [Size], scales: [Scale]) -> Bool {
  require poured.size == @lines.size and scales.size == @lines.size
  claim result == (any i, target in proportions.targets(@parts(), size) {
    allowed = target * (@lines[i].tolerance else @tolerance).units / 1000
    poured[i] > target + max(scales[i].step(), allowed)
  })

  for i, target in proportions.targets(@parts(), size) {
    excess = poured[i] - target
    if excess > scales[i].step() and excess > @allowance(i, target) { return true }
  }

  false
}

// A batch of `size` grams can be rescued at `next`. Each ingredient that's beyond its tolerance now
// is no more than its exact share then, and none is above its target and tolerance.
spec fn Recipe.is_rescue(self, size: Size, poured: [Size], scales: [Scale], next: Size) -> Bool {
  (every i, portion in @portions(size, poured, scales) {
    portion.poured <= portion.target + portion.slack
      or poured[i] * @parts().sum() <= next * @parts()[i]
  })
    and (every i, target in proportions.targets(@parts(), next) {
      allowed = target * (@lines[i].tolerance else @tolerance).units / 1000
      poured[i] <= target + max(scales[i].step(), allowed)
    })
}

// The brief's main rule. A batch of `size` grams keeps its size unless something is beyond its
// tolerance, and then it grows to the smallest that rescues it.
pub spec fn Recipe.is_next_size(
  self,
  size: Size,
  poured: [Size],
  scales: [Scale],
  next: Size,
) -> Bool {
  if @portions(size, poured, scales)
      .any(portion => portion.poured > portion.target + portion.slack) {
    next > size
      and @is_rescue(size, poured, scales, next)
      and (every smaller in 0..next { not @is_rescue(size, poured, scales, smaller) })
  } else {
    next == size
  }
}

// Returns the size to go on with, after `poured` has gone into a batch that was to be `size` grams.
pub fn Recipe.size_after(self, size: Size, poured: [Size], scales: [Scale]) -> Size {
  require poured.size == @lines.size and scales.size == @lines.size
  claim @is_next_size(size, poured, scales, result)

  // Whatever was poured, none of it has to come out again.
  claim every portion in @portions(result, poured, scales) { not portion.is_over() }

  before = @portions(size, poured, scales)
  if not before.any(portion => portion.is_over()) { return size }
  overpoured = before.map(portion => if portion.is_over() { portion.poured } else { 0 })
  var larger = proportions.smallest_size(@parts(), overpoured)
  proof proportions.targets_cover(@parts(), overpoured, larger, size)

  // Rounding can give a larger batch a smaller target, so halving might miss the least size. This
  // ends at the latest where every ingredient is within its exact share.
  while @has_overpour(larger, poured, scales) {
    invariant larger > size and proportions.is_reachable(@parts(), overpoured, larger)
    invariant every smaller in 0..larger { not @is_rescue(size, poured, scales, smaller) }

    larger += 1
  }

  larger
}

// With a 1 g step, no small scale and no line's own tolerance, the scales change nothing. Every
// size and hold is worked out from these figures and the stock. The ask is the one with no scrap.
pub proof fn a_gram_scale_changes_nothing(
  recipe: Recipe,
  planned: Size,
  size: Size,
  poured: [Size],
  lot_left: Size,
) {
  require poured.size == recipe.lines.size
    and (every line in recipe.lines { line.tolerance is none })
  claim every portion in recipe.portions(size, poured, recipe.scales_at(planned, Scales {})) {
    missing = portion.target - portion.poured
    portion.scale == :kettle(1)
      and portion.slack == max(1, portion.target * recipe.tolerance.units / 1000)
      and portion.due() == (if missing > portion.slack { missing } else { 0 })
      and portion.ask(lot_left, 0) == min(portion.due(), lot_left)
  }
}

import ../rules/batch { Batch }
import ../rules/bottles { bottling }

// More bottles than this would be a wall that nobody could count.
const max_drawn = 150

// The bottles to prepare, in the color of the sauce's main ingredient. The last is part filled.
pub view BottleShelf(batch: Batch) {
  live bottles = bottling(batch.weight(), batch.recipe.bottle_size)
  live color = batch.recipe.lines.max_by(line => line.part)?.color else :chili

  if @bottles.count() <= max_drawn {
    <div class="shelf color-{@color.name}" aria-hidden="true">
      for _ in 0..@bottles.full { <span class="bottle"></span> }
      if @bottles.remainder > 0 {
        <span
          class="bottle last"
          style.background-size="100% {@bottles.remainder * 100 / batch.recipe.bottle_size}%"
        ></span>
      }
    </div>
  }
}

import ../rules/batch { Batch }

// More bottles than this would be a wall that nobody could count.
const max_drawn = 160
const crate_size = 10

// The bottles to prepare, in the color of the sauce's main ingredient. The last is part filled.
pub view BottleShelf(batch: Batch) {
  live bottles = batch.bottles()
  live last_percent = @bottles.remainder * 100 / batch.recipe.bottle_size
  live color = batch.recipe.lines.max_by(line => line.part)?.color else :chili

  if @bottles.count() <= max_drawn {
    <div class="shelf color-{@color.name}" aria-hidden="true">
      for first in 0..@bottles.count() by crate_size {
        <span class="crate">
          for i in first..min(first + crate_size, @bottles.count()) {
            if i < @bottles.full {
              <span class="bottle"></span>
            } else {
              <span class="bottle last" style.background-size="100% {@last_percent}%"></span>
            }
          }
        </span>
      }
    </div>
  }
}

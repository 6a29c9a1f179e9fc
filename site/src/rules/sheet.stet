// The record of a batch that has been finished or stopped.
import ./batch { Batch, Stamp }
import ./proportions { smallest_size }
import ./recipe { Portion }

pub type Outcome = bottled | stopped(reason: Text)

// `final_size` is the size that the batch had come to. The page's first sheets were saved without
// it.
pub data Sheet { batch: Batch, closed: Stamp, outcome: Outcome, final_size: Size? = none }
  where outcome is not :bottled or not batch.has_unapproved()

// A sheet has to go on saying what its printed copy does. One with no `final_size` is from when a
// rescue gave every ingredient its exact share.
pub fn Sheet.size(self) -> Size {
  if @final_size is some(size) { return size }
  (recipe, poured) = (@batch.recipe, @batch.poured())
  aimed_for = @batch.pours.last()?.size_before else @batch.planned
  is_overpoured =
    recipe.portions(aimed_for, poured, @batch.line_scales()).any(portion => portion.is_over())
  if is_overpoured { smallest_size(recipe.parts(), poured) } else { aimed_for }
}

// Returns the size that the pour at `index` left the batch at.
pub fn Sheet.size_after(self, index: Size) -> Size {
  @batch.pours.get(index + 1)?.size_before else @size()
}

// Returns each line's portion at the size that the batch had come to.
pub fn Sheet.portions(self) -> List<Portion> {
  @batch.recipe.portions(@size(), @batch.poured(), @batch.line_scales())
}

pub fn Sheet.is_rescued(self) -> Bool { @outcome is :bottled and @size() > @batch.planned }

import router
import widgets/dialog
import ../rules/batch { Batch }
import ../store
import ../words { grams }

// Gives up on a batch, and asks why. One that has no readings is simply put away.
pub view StopButton(batch: Batch) {
  // The batch as it was when the question was asked.
  var asked_about: Batch? = none
  var reason = ""

  fn stop(seen: Batch) {
    @asked_about = none
    if store.stop(seen, @reason.trim()) { router.push("/sheets/{seen.number}") }
  }

  if batch.is_untouched() {
    <button on.click={_ = store.stop(batch, "")}>"Cancel the batch"</button>
  } else {
    <button on.click={@asked_about = batch}>"Stop the batch"</button>
  }
  if @asked_about is some(seen) {
    <dialog.Dialog aria-label="Stop the batch" on.close={@asked_about = none}>
      <form on.submit={stop(seen)}>
        <h2>"Stop batch {seen.number}?"</h2>
        <p>
          "The {grams(seen.weight())} in the kettle stays out of stock, and the sheet is marked as not for bottling. This can't be undone."
        </p>
        <label>"Reason" <input placeholder="Optional" maxlength="200" value={edit @reason}/></label>
        <footer>
          <button type="button" on.click={@asked_about = none}>"Keep it"</button>
          <button class="danger">"Stop and file its sheet"</button>
        </footer>
      </form>
    </dialog.Dialog>
  }
}

// The readings that were struck out, and may still be in the kettle.
import widgets/dialog
import ../rules/batch { Batch }
import ../store
import ../words { describe_pour }

pub view ToRedo(batch: Batch) {
  live listed = batch.to_redo()

  action dismiss(seen: Batch, index: Size) {
    skip if running

    is_sure = await dialog.confirm(
      "Did none of it go in?",
      detail: "This takes {describe_pour(seen.to_redo()[index])} off the list, and changes nothing else. It stays on the sheet, struck out.",
      accept: "None of it went in",
      decline: "Keep it listed",
    )

    if is_sure { store.dismiss_struck(seen, index) }
  }

  if not @listed.is_empty() {
    <div class="alert warning to-redo" role="status">
      <p>"Struck out, and not entered again:"</p>
      <ul>
        // Readings mostly come and go at the top, so each row is keyed from the bottom.
        for index, pour in @listed key @listed.size - index {
          reading = describe_pour(pour)
          <li>
            <span>{reading}</span>
            <button
              class="small"
              aria-label="None went in: {reading}"
              on.click={dismiss(batch, index)}
            >
              "None went in"
            </button>
          </li>
        }
      </ul>
      <p>"Enter what really went in. If it isn't asked for, use “More went in”."</p>
    </div>
  }
}

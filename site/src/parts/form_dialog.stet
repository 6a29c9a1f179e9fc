import widgets/dialog

// A form in a dialog. `problem` says what's wrong with it, and is shown once there's been a try at
// saving. A click outside doesn't close it, since that would lose what's been typed.
pub view FormDialog(title: Str, accept: Str, problem: Text?, on.save, on.close, children: view()) {
  var has_tried = false

  fn submit() {
    @has_tried = true
    if problem is none { on.save() }
  }

  <dialog.AlertDialog aria-label={title} on.close={on.close()}>
    <form on.submit={submit()}>
      <h2>{title}</h2>
      children()
      if @has_tried and problem is some(message) {
        <p class="alert danger" role="alert">{message}</p>
      }
      <footer>
        <button type="button" on.click={on.close()}>"Cancel"</button>
        <button class="primary">{accept}</button>
      </footer>
    </form>
  </dialog.AlertDialog>
}

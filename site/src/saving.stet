// What the cook sees when the browser can't save.
import ./store

pub view SaveWarning() {
  if store.has_save_failed {
    <p class="storage-problem save-warning" role="alert">
      "This browser couldn't save the latest change. Don't close the page before you've downloaded a backup, under Kitchen."
    </p>
  }
}

// What the cook sees when the browser can't save.
import ./saving { Reading }
import ./words { describe_pour }

pub view SaveWarning() {
  if saving.has_failed {
    <p class="storage-problem save-warning" role="alert">
      if saving.is_out_of_date {
        "This tab is out of date, and needs reloading. First note down its unsaved readings, which are listed under Weigh."
      } else {
        "This browser couldn't save the latest change. Don't close the page before you've downloaded a backup, under Kitchen."
      }
    </p>
  }
}

// This takes the place of the weighing, since the stock and the halal list here can't be trusted.
pub view OutOfDate() {
  <section class="card stack out-of-date">
    <h1>"Don't pour from this tab"</h1>
    <p>
      "It has changes that couldn't be saved, and another tab has saved since. It can't change anything more, and reloading it drops those changes. Until then, you can "
      <a href="/kitchen">"download its backup"</a>"."
    </p>
    if saving.unsaved_readings.is_empty() {
      <p>"There are no readings to enter again."</p>
    } else {
      <h2>"Readings that weren't saved"</h2>
      <p>"Don't pour these again. Note them down, reload, and enter them under “More went in”."</p>
      <ul class="unsaved-readings"><Rows readings={saving.unsaved_readings}/></ul>
    }
    if not saving.unsaved_strikes.is_empty() {
      <h2>"Struck out here, but not saved"</h2>
      <p>"If one of these is back after the reload, strike it out before you enter any others."</p>
      <ul class="unsaved-strikes"><Rows readings={saving.unsaved_strikes}/></ul>
    }
  </section>
}

view Rows(readings: [Reading]) {
  for i, reading in readings key i {
    <li>"Batch {reading.batch_number}: " <strong>{describe_pour(reading.pour)}</strong></li>
  }
}

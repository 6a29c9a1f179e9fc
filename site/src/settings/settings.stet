// The kitchen's name, kettle, scales and largest scrap, and leaving the sample behind.
import router
import unicode
import widgets/dialog
import ./backups { Backups }
import ./scales_form { ScalesForm }
import ./scrap_form { ScrapForm }
import ../rules/pantry { Grams }
import ../store
import ../words { in_kilos, read_kilos }

pub view Settings() {
  live kitchen = store.kitchen

  <div class="settings stack">
    <h1>"Kitchen"</h1>
    <section class="card stack">
      <h2>"Name and kettle"</h2>
      <DetailsForm
        key={(@kitchen.name, @kitchen.capacity)}
        saved_name={@kitchen.name}
        saved_capacity={@kitchen.capacity}
      />
    </section>
    <section class="card stack">
      <h2>"Scales"</h2>
      <ScalesForm key={@kitchen.scales} saved={@kitchen.scales}/>
    </section>
    <section class="card stack">
      <h2>"The bottom of a lot"</h2>
      <ScrapForm key={@kitchen.largest_scrap} saved={@kitchen.largest_scrap}/>
    </section>
    <Backups/>
    <section class="card stack">
      <h2>"Start afresh"</h2>
      <p>"Clear every recipe, lot, approval and sheet, and begin with an empty kitchen."</p>
      <div><button class="danger" on.click={start_afresh()}>"Empty the kitchen"</button></div>
    </section>
  </div>
}

view DetailsForm(saved_name: Str, saved_capacity: Grams) {
  var name: Text = saved_name
  var capacity = in_kilos(saved_capacity)

  live is_valid = not unicode.trim(@name).is_empty() and read_kilos(@capacity) is not none

  fn save() {
    store.set_details(unicode.trim(@name), read_kilos(@capacity) else return)
  }

  <form on.submit={save()}>
    <div class="fields">
      <label>"Kitchen's name" <input maxlength="40" value={edit @name}/></label>
      <label>"Kettle size in kg" <input inputmode="decimal" value={edit @capacity}/></label>
    </div>
    <p class="muted">
      "The kettle's size is the weight of sauce at its fill line, with room left to stir."
    </p>
    if not @is_valid {
      <p class="alert warning">"Enter a name, and a kettle size of up to 2,000 kg."</p>
    }
    <div><button class="primary" disabled={not @is_valid}>"Save"</button></div>
  </form>
}

pub action start_afresh() {
  skip if running

  is_sure = await dialog.confirm(
    "Start with an empty kitchen?",
    detail: "Every recipe, lot, approval and sheet here will be erased, along with any batch in the kettle.",
    accept: "Erase and start",
    is_destructive: true,
  )

  if not is_sure { return }
  store.empty_kitchen()
  router.push("/")
}

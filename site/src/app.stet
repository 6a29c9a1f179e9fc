// The frame round every screen, and the screens' addresses.
import calls { CallError }
import icons { Icon }
import router
import widgets/dialog
import widgets/toasts
import ./lists/halal { HalalList }
import ./lists/stock { Stock }
import ./recipes/book { RecipeBook }
import ./rules/batch { Batch }
import ./rules/kitchen { Kitchen }
import ./rules/pantry { Pantry }
import ./save_warnings { OutOfDate, SaveWarning }
import ./saving
import ./settings/backups
import ./settings/settings { Settings }
import ./sheets/archive { Archive }
import ./sheets/sheet { SheetPage }
import ./store
import ./weigh/planner { Planner }
import ./weigh/station { Station }

// No records are erased until someone has said yes to it.
claim before store.empty_kitchen() { dialog.confirm returned true }
claim before store.restore(_, _) { dialog.confirm returned true }
claim before store.delete_sheets_before(_) { dialog.confirm returned true }

// That yes has to be to its own question, and not, say, to deleting a recipe.
claim never uses store.empty_kitchen except [settings.start_afresh]
claim never uses store.restore except [backups.Backups]
claim never uses store.delete_sheets_before except [backups.delete_sheets]

// Every other change is saved by a step that's proved to lose no sheet or open batch.
claim never uses Storage.set except [
  store.empty_kitchen,
  store.change_kitchen,
  store.change_open_batch,
  store.restore,
  store.delete_sheets_before,
]

// No change at all goes around the one function that refuses a tab that's out of date.
claim never uses Storage.set except [saving.write]

// The proofs about a reading are on the kitchen's own steps, so no screen may go around those.
claim never uses Batch.choose_lot except [Kitchen.choose_lot]
claim never uses Batch.add except [Kitchen.record]
claim never uses Batch.strike_last except [Kitchen.strike_last]
claim never uses Batch.dismiss_struck except [Kitchen.dismiss_struck]
claim never uses Batch.mark_counted except [Kitchen.recount]
claim never uses Pantry.set_left except [Kitchen.record, Kitchen.strike_last, Kitchen.recount]

view Layout(children: view()) {
  <SaveWarning/>
  <div class="shell">
    <header>
      <a class="brand" href="/"><Icon name={icons.cooking_pot}/>{store.kitchen.name}</a>
      <nav>
        <NavLink to="/" icon={icons.scale}>"Weigh"</NavLink>
        <NavLink to="/sheets" icon={icons.clipboard_list}>"Sheets"</NavLink>
        <NavLink to="/stock" icon={icons.package}>"Stock"</NavLink>
        <NavLink to="/halal" icon={icons.shield_check}>"Halal list"</NavLink>
        <NavLink to="/recipes" icon={icons.book_open}>"Recipes"</NavLink>
        <NavLink to="/kitchen" icon={icons.settings}>"Kitchen"</NavLink>
      </nav>
    </header>
    <main class="flow">
      <Notices/>
      children()
    </main>
    <dialog.ConfirmDialog/>
    <toasts.ToastList/>
  </div>
}

view Notices() {
  if saving.is_unreadable {
    <p class="alert danger storage-problem" role="alert">
      "The kitchen that was saved here can't be read, so this is the sample. Restore a backup, under Kitchen."
    </p>
  }
  if store.kitchen.is_sample {
    <p class="sample-note">
      "This is a sample kitchen, with made-up suppliers and certificates. "
      <button class="link" on.click={settings.start_afresh()}>"Set up your own"</button>
    </p>
  }
}

view NavLink(to: Href, icon: icons.Drawing, children: view()) {
  live section = router.segments().first() else ""

  <a href={to} aria-current={if "{to}" == "/{@section}" { "page" }}>
    <Icon name={icon}/>children()
  </a>
}

view WeighScreen() at "/" in Layout {
  <title>"Sauce Batch Weigh-Out"</title>
  if saving.is_out_of_date {
    <OutOfDate/>
  } else if store.kitchen.batch is some(batch) {
    <Station key={batch.number} batch={batch}/>
  } else {
    <Planner/>
  }
}

view ArchiveScreen() at "/sheets" in Layout {
  <title>"Batch sheets"</title>
  <Archive/>
}

view SheetScreen(number: Int) at "/sheets/{number}" in Layout {
  <title>"Batch {number}"</title>
  if store.kitchen.sheets.first_where(filed => filed.batch.number == number) is some(sheet) {
    <SheetPage sheet={sheet}/>
  } else {
    <div class="empty">
      <h1>"There's no sheet for batch {number}"</h1>
      <a href="/sheets">"All sheets"</a>
    </div>
  }
}

view StockScreen() at "/stock" in Layout {
  <title>"Stock"</title>
  <Stock/>
}

view HalalScreen() at "/halal" in Layout {
  <title>"Halal list"</title>
  <HalalList/>
}

view RecipesScreen() at "/recipes" in Layout {
  <title>"Recipes"</title>
  <RecipeBook/>
}

view SettingsScreen() at "/kitchen" in Layout {
  <title>"Kitchen"</title>
  <Settings/>
}

view NotFound(error: CallError) at else in Layout {
  <title>"Not found"</title>
  <div class="empty"><h1>{error.message}</h1><a href="/">"Back to the kettle"</a></div>
}

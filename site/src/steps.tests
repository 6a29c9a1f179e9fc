// Steps that the page tests share. They start from the sample kitchen, whose kettle holds 30 kg.
// 20 kg of its Sos Cili is 9,000 g of chili paste, 6,000 g of sugar, 3,000 g of vinegar, 1,600 g of
// garlic and 400 g of salt, each to within 0.5%. A test's clock starts on 1 March 2027.
import test_tabs { BrowserTab, css, open_tab, role }
import time

// Returns the top and the height of each of the kettle's layers at one stage. Its floor is at 300,
// and a kilogram is 8 high in the sample's kettle.
pub fn layers(tab: BrowserTab, stage: Str) -> List<Text> {
  var found = List<Text>()
  for place in 1..=tab.count(css(".layer")) {
    layer = css(".layer:nth-child({place})")
    if not (tab.attribute(layer, "class") else "").contains(stage) { continue }
    found.push("{tab.attribute(layer, "y") else ""} {tab.attribute(layer, "height") else ""}")
  }

  found
}

// Returns some columns of each of a table's rows, with " | " between them. They count from 1.
pub fn rows(tab: BrowserTab, table: Str, columns: [Int]) -> List<Text> {
  cells = columns.map(column => tab.texts(css("{table} tbody td:nth-child({column})")))
  List.filled_by(cells[0].size, row => cells.map(column => column[row]).join(" | "))
}

// Opens the page, and starts 20 kg of Sos Cili.
pub fn started_tab() -> BrowserTab {
  tab = open_tab("/")
  tab.click("Start weighing")
  tab
}

pub fn asked(tab: BrowserTab) -> Text { tab.texts(css(".target h2, .ask")).join(" ") }

pub fn pour(tab: BrowserTab, reading: Str) {
  tab.type("Scale reading", reading)
  tab.click("Record")
}

pub fn pour_each(tab: BrowserTab, readings: [Str]) {
  for reading in readings { pour(tab, reading) }
}

// Pours each ask until there's none left, and returns them.
pub fn pour_as_asked(tab: BrowserTab) -> List<Text> {
  var asks = List<Text>()
  while tab.texts(css(".ask")) is [ask] {
    asks.push(asked(tab))
    pour(tab, ask.replace(" g", ""))
  }

  asks
}

pub fn strike_last(tab: BrowserTab) {
  tab.click("Fix the last reading")
  tab.click("Strike it out")
}

// Fills in "More went in", but doesn't add it to the batch.
pub fn enter_extra(tab: BrowserTab, lot: Str, reading: Str) {
  tab.click("More went in")
  tab.type("From", lot)
  tab.type("Grams that went in", reading)
}

// Records a pour that the page didn't ask for.
pub fn record_extra(tab: BrowserTab, lot: Str, reading: Str) {
  enter_extra(tab, lot, reading)
  tab.click("Add to the batch")
}

// Stops a batch that has a reading, and leaves the tab on its sheet.
pub fn stop_batch(tab: BrowserTab) {
  tab.click("Stop the batch")
  tab.click("Stop and file its sheet")
}

// Finishes a batch whose sugar was 10% over, and leaves the tab on its sheet.
pub fn finished_tab() -> BrowserTab {
  tab = started_tab()
  pour_each(tab, ["9000", "6600", "400", "520", "3290", "1760", "442"])
  tab.click("Finish the batch")
  tab
}

// Starts a batch of the recipe that's chosen, from any screen.
pub fn start_batch(tab: BrowserTab, kilos: Str) {
  tab.click("Weigh")
  tab.type("Batch size in kg", kilos)
  tab.click("Start weighing")
}

// Finishes 20 kg of Sos Cili with every reading on target, and leaves the tab on its sheet.
pub fn make_plain_batch(tab: BrowserTab) {
  start_batch(tab, "20")
  pour_each(tab, ["9000", "6000", "3000", "1600", "400"])
  tab.click("Finish the batch")
}

// Receives a lot, on the stock screen.
pub fn receive(tab: BrowserTab, ingredient: Str, supplier: Str, code: Str, kilos: Str) {
  tab.click("Receive a lot")
  tab.type(role(:field, "Ingredient"), ingredient)
  tab.type(role(:field, "Supplier"), supplier)
  tab.type("Lot number", code)
  tab.type("Weight in kg", kilos)
  tab.click("Add to stock")
}

pub fn recount(tab: BrowserTab, code: Str, grams: Str) {
  tab.click("Stock")
  tab.click("Recount {code}")
  tab.type("Grams in the lot", grams)
  tab.click("Save the count")
}

// Returns what Stock has of a lot. It checks that the lot is hidden at first just if it's empty.
pub fn left_in(tab: BrowserTab, code: Str) -> Text {
  tab.click("Stock")
  is_hidden = not tab.is_visible("Recount {code}")
  tab.click("Show empty lots")
  [left] = rows(tab, ".stock", [2, 5]).filter_map(row => Text(try row.strip_prefix("{code} | ")))
    else panic("there isn't just one such lot")
  tab.click("Show empty lots")
  expect is_hidden == (left == "0 g")
  left
}

pub fn in_days(days: Int) -> Text { "{time.date(Clock.now() + 24h * days)}" }

// Adds an approval that starts today, on the halal list's screen.
pub fn add_approval(tab: BrowserTab, ingredient: Str, supplier: Str, certificate: Str, until: Str) {
  tab.click("Add an approval")
  tab.type(role(:field, "Ingredient"), ingredient)
  tab.type(role(:field, "Supplier"), supplier)
  tab.type("Certificate number", certificate)
  tab.type("Last valid day", until)
  tab.click("Save")
}

pub fn withdraw(tab: BrowserTab, product: Str) {
  tab.click("Halal list")
  tab.click("Edit {product}")
  tab.click("Withdrawn, whatever its dates")
  tab.click("Save")
}

pub fn save_entry(tab: BrowserTab, product: Str, certificate: Str, is_withdrawn: Bool = false) {
  box = "Withdrawn, whatever its dates"
  tab.click("Halal list")
  tab.click("Edit {product}")
  tab.type("Certificate number", certificate)
  if tab.is_checked(box) != is_withdrawn { tab.click(box) }
  tab.click("Save")
}

// Writes a recipe of up to three ingredients, on the recipes' screen.
pub fn write_recipe(tab: BrowserTab, name: Str, lines: [(Text, Text)]) {
  tab.click("New recipe")
  tab.type("Name", name)
  for i, (ingredient, grams) in lines {
    tab.type("Ingredient {i + 1}", ingredient)
    tab.type("Grams of ingredient {i + 1}", grams)
  }

  tab.click("Save")
}

// Gives one of Sos Cili's ingredients its own tolerance. They count from 1.
pub fn set_own_tolerance(tab: BrowserTab, ingredient: Int, percent: Str) {
  tab.click("Recipes")
  tab.click("Edit Sos Cili")
  tab.type("Tolerance of ingredient {ingredient}, ± %", percent)
  tab.click("Save")
}

pub fn set_step(tab: BrowserTab, step: Int) {
  tab.click("Kitchen")
  tab.type("Kettle scale's step", "{step} g")
  tab.click("Save the scales")
}

// Opens the page, and sets its kettle scale's step. That leaves the tab on the kitchen's screen.
pub fn tab_with_step(step: Int) -> BrowserTab {
  tab = open_tab("/")
  set_step(tab, step)
  tab
}

// Fills in a small scale on the kitchen's screen, but doesn't save it.
pub fn enter_small_scale(tab: BrowserTab, step: Int, most: Str) {
  if not tab.is_checked("There's a small scale too") { tab.click("There's a small scale too") }
  tab.type("Small scale's step", "{step} g")
  tab.type("Most it takes, in g", most)
}

// The kettle scale has steps of 20 g, and a small one of 1 g takes up to 1,600 g.
pub fn tab_with_two_scales() -> BrowserTab {
  tab = tab_with_step(20)
  enter_small_scale(tab, 1, "1600")
  tab.click("Save the scales")
  tab
}

pub fn set_largest_scrap(tab: BrowserTab, grams: Int) {
  tab.click("Kitchen")
  tab.type("Largest scrap, in g", "{grams}")
  tab.click("Save the largest scrap")
}

// Reads it from the kitchen's screen.
pub fn largest_scrap(tab: BrowserTab) -> Text { tab.value("Largest scrap, in g") }

// Opens the page, and sets its largest scrap. That leaves the tab on the kitchen's screen.
pub fn tab_with_scrap(grams: Int) -> BrowserTab {
  tab = open_tab("/")
  set_largest_scrap(tab, grams)
  tab
}

// Downloads a backup, and returns its text.
pub fn back_up(tab: BrowserTab) -> Text {
  tab.click("Kitchen")
  tab.click("Download a backup")
  tab.downloads().last()?.text() else panic("nothing was downloaded")
}

// Chooses a backup to restore, but doesn't answer its question.
pub fn open_backup(tab: BrowserTab, text: Str) {
  tab.click("Kitchen")
  tab.add_file("backup.json", "application/json", text.bytes)
  tab.type(css("input[type=file]"), "backup.json")
}

pub fn restore_backup(tab: BrowserTab, text: Str) {
  open_backup(tab, text)
  tab.click("Replace everything")
}

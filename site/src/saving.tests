import random { Rng }
import test_tabs { BrowserTab, css, open_blank_tab, open_tab }
import ./rules/backup { read_backup }
import ./steps {
  asked, back_up, finished_tab, in_days, pour, pour_each, record_extra, recount, restore_backup,
  save_entry, set_largest_scrap, set_own_tolerance, set_step, start_batch, started_tab, strike_last,
  withdraw,
}

with test_tabs

test "the cook is told when a reading couldn't be saved" {
  tab = started_tab()
  expect tab.count(css(".storage-problem")) == 0
  tab.set_storage_full(true)
  pour(tab, "9000")
  expect tab.has_text(css(".storage-problem"), "couldn't save")
}

test "a saved kitchen that can't be read is reported" {
  tab = started_tab()
  tab.store(:unsent, "kitchen", "damaged")
  expect tab.has_text(css(".storage-problem"), "can't be read")
}

// Records 9,000 g on a touch screen of this size, and then fills the browser's storage.
fn full_touch_tab(width: Int, height: Int) -> BrowserTab {
  tab = open_blank_tab()
  tab.add_touch_screen()
  tab.resize(width, height)
  tab.visit("/")
  tab.click("Start weighing")
  pour(tab, "9000")
  tab.set_storage_full(true)
  tab
}

// The warning is all on the screen, and clear of the top bar. `point_at` fails if anything lies
// over it, but may scroll the page.
fn expect_warning_in_sight(tab: BrowserTab, screen_height: Int) {
  box = tab.bounding_box(css(".save-warning"))
  expect box.y >= 0.0 and box.y + box.height <= F64(screen_height)
  expect box.y + box.height <= tab.bounding_box(css(".shell > header")).y
  for y in [1.0, box.height - 1.0] { tab.point_at(css(".save-warning"), box.width / 2.0, y) }
}

fn expect_ask_and_warning_in_sight(tab: BrowserTab, screen_height: Int) {
  bars = tab.bounding_boxes(css(".save-warning, .shell > header, .shell nav"))
  for box in tab.bounding_boxes(css(".target h2, .ask")) {
    expect box.y >= 0.0 and box.y + box.height <= F64(screen_height)
    expect not bars.any(bar => bar.overlaps(box))
  }

  expect_warning_in_sight(tab, screen_height)
}

test "on a phone or a tablet, the warning and the ask are both in sight until there's room" {
  set_time_limit(120s)
  (width, height) = each((390, 844), (820, 1_180))
  tab = full_touch_tab(width, height)
  for (reading, ask) in [("6000", "Vinegar 3,000 g"), ("3000", "Garlic 1,600 g")] {
    pour(tab, reading)
    expect asked(tab) == ask and tab.has_text(css(".storage-problem"), "couldn't save")
    expect_ask_and_warning_in_sight(tab, height)
  }

  tab.set_storage_full(false)
  pour(tab, "1600")
  expect tab.count(css(".storage-problem")) == 0
  tab.reload()
  expect asked(tab) == "Salt 400 g"
}

test "the warning is in sight at any size, on every screen, scrolled or under a form" {
  set_time_limit(120s)
  (width, height) = each((240, 480), (320, 568), (380, 700), (560, 320), (844, 390), (1_280, 800))
  tab = full_touch_tab(width, height)
  pour(tab, "6000")
  expect_ask_and_warning_in_sight(tab, height)

  for screen in ["Weigh", "Sheets", "Stock", "Halal list", "Kitchen", "Recipes"] {
    tab.press_in(screen, "enter")
    for distance in [150.0, 9_000.0, -9_000.0] {
      tab.scroll_by(css(".storage-problem"), 0.0, distance)
      expect_warning_in_sight(tab, height)
    }
  }

  tab.click("Edit Sos Cili")
  warning = tab.bounding_box(css(".storage-problem"))
  form = tab.bounding_box(css("dialog"))
  expect warning.y >= 0.0 and not form.overlaps(warning) and form.y + form.height <= F64(height)
}

test "the warning doesn't cover an ask that was at the top of the screen when it came" {
  set_time_limit(120s)
  tab = full_touch_tab(390, 844)
  tab.click("Lot GU-0412")
  expect_ask_and_warning_in_sight(tab, 844)
}

test "no form says that it has saved, unless it has" {
  (is_full, button) = (each(false, true), each("Save", "Save the scales", "Save the largest scrap"))
  tab = open_tab("/kitchen")
  tab.set_storage_full(is_full)
  tab.click(button)
  expect tab.is_visible("Saved.") == not is_full
  expect (tab.count(css(".storage-problem")) == 1) == is_full
}

// The first tab has three readings that it couldn't save, and the second has withdrawn the salt.
fn out_of_date_tab() -> BrowserTab {
  tab = started_tab()
  pour(tab, "9000")
  tab.set_storage_full(true)
  pour_each(tab, ["6000", "3000", "1600"])
  tab.set_storage_full(false)
  withdraw(open_tab("/"), "Salt from Garam Pantai")
  tab
}

fn says_out_of_date(tab: BrowserTab) -> Bool {
  tab.count(css(".save-warning"), showing: "out of date, and needs reloading") == 1
}

fn listed_as_unsaved(tab: BrowserTab) -> List<Text> { tab.texts(css(".unsaved-readings li")) }

test "a tab that couldn't save is out of date once another has, and its readings can be redone" {
  tab = out_of_date_tab()
  expect not tab.screen().contains("GP-77") and says_out_of_date(tab)
  expect tab.count(css("main :is(button, input)")) == 1 and tab.is_visible("Set up your own")
  expect listed_as_unsaved(tab) == [
    "Batch 1: 6,000 g of Sugar, lot GU-0412",
    "Batch 1: 3,000 g of Vinegar, lot CK-118",
    "Batch 1: 1,600 g of Garlic, lot BW-905",
  ]

  backup = read_backup(back_up(tab)) else panic("it's this page's own")
  expect backup.batch?.poured() == [9_000, 6_000, 3_000, 1_600, 0]

  tab.visit("/")
  expect tab.texts(css(".progress .amount b")) == ["9,000", "0", "0", "0", "0"]
  expect tab.has_text(css(".cause"), "Salt is 400 g short.")
  record_extra(tab, "Sugar, lot GU-0412 from Gula Utara", "6000")
  record_extra(tab, "Vinegar, lot CK-118 from Cuka Seri", "3000")
  record_extra(tab, "Garlic, lot BW-905 from Ladang Merah", "1600")
  tab.reload()
  expect tab.texts(css(".progress .amount b")) == ["9,000", "6,000", "3,000", "1,600", "0"]
}

const refusal = "This tab is out of date, so nothing was done."

test "a tab that's out of date refuses every change, though there's room" {
  tab = finished_tab()
  earlier = back_up(tab)
  tab.set_storage_full(true)
  set_largest_scrap(tab, 50)
  tab.set_storage_full(false)
  withdraw(open_tab("/"), "Salt from Garam Pantai")
  (own, saved) = (back_up(tab), tab.stored(:unsent, "kitchen"))

  match each("sheets", "empty", "restore", "setting", "count", "approval", "recipe") {
    "sheets" => {
      tab.type("Sheets from before", in_days(1))
      for step in ["Delete 1 sheet", "Delete"] { tab.click(step) }
    }
    "empty" => for step in ["Empty the kitchen", "Erase and start"] { tab.click(step) }
    "restore" => restore_backup(tab, earlier)
    "setting" => set_step(tab, 10)
    "count" => recount(tab, "GP-77", "5")
    "approval" => withdraw(tab, "Sugar from Gula Utara")
    else => set_own_tolerance(tab, 1, "2")
  }

  expect tab.is_visible(refusal) and not tab.is_visible("Saved.") and says_out_of_date(tab)
  expect back_up(tab) == own and tab.stored(:unsent, "kitchen") == saved
  tab.click("Weigh")
  expect tab.is_visible("There are no readings to enter again.")
  expect not tab.is_visible("Start weighing")
}

test "unsaved strikes are listed apart, and a finished batch's readings are still listed" {
  tab = started_tab()
  pour_each(tab, ["9000", "6000", "3000", "160"])
  tab.set_storage_full(true)
  strike_last(tab)
  pour_each(tab, ["1600", "40"])
  recount(tab, "GP-77", "5000")
  tab.click("Weigh")
  strike_last(tab)
  pour(tab, "400")
  tab.click("Finish the batch")
  start_batch(tab, "2")
  pour(tab, "400")
  tab.set_storage_full(false)
  set_largest_scrap(open_tab("/"), 50)

  expect listed_as_unsaved(tab) == [
    "Batch 1: 1,600 g of Garlic, lot BW-905",
    "Batch 1: 400 g of Salt, lot GP-77",
    "Batch 2: 400 g of Chili paste, lot CP-2611",
  ]
  expect tab.texts(css(".unsaved-strikes li"))
    == ["Batch 1: 160 g of Garlic, lot BW-905", "Batch 1: 40 g of Salt, lot GP-77"]
}

test "a tab that slept through a withdrawal takes no reading of that lot, nor offers it on waking" {
  (has_unsaved, is_woken) = (each(false, true), each(false, true))
  tab = started_tab()
  pour_each(tab, ["9000", "6000", "3000"])
  elsewhere = open_tab("/", browser: "another")
  tab.set_storage_full(has_unsaved)
  pour(tab, "1600")
  tab.set_storage_full(false)
  elsewhere.store(:unsent, "kitchen", tab.stored(:unsent, "kitchen"))
  withdraw(elsewhere, "Salt from Garam Pantai")
  withdrawn = elsewhere.stored(:unsent, "kitchen")

  if is_woken { tab.hide() }
  tab.store(:unsent, "kitchen", withdrawn, is_heard: false)
  if is_woken { tab.show() } else { pour(tab, "400") }
  expect tab.count(css(".lots")) == 0 and says_out_of_date(tab) == has_unsaved
  expect tab.stored(:unsent, "kitchen") == withdrawn
}

test "a tab with unsaved changes goes on if another only looks, or saves something else" {
  tab = started_tab()
  tab.set_storage_full(true)
  pour(tab, "9000")
  tab.set_storage_full(false)
  open_tab("/").click("Stock")
  tab.store(:unsent, "kitchen.unread", "damaged")
  tab.hide()
  tab.show()
  pour(tab, "6000")
  tab.reload()
  expect asked(tab) == "Vinegar 3,000 g"
}

// A kitchen, as far as these moves change it. Each reading is of sugar, and has its own weight.
data Model { readings: List<Int> = [], is_withdrawn: Bool = false }

// `unsaved` is the tab's own kitchen, while that isn't the saved one. `lost` has the readings that
// it was to list when it went out of date.
data Seat { tab: BrowserTab, unsaved: Model? = none, lost: List<Int>? = none }
data Browser { seats: List<Seat>, saved: Model = Model {}, is_full: Bool = false }

fn Browser.seen_from(self, seat: Size) -> Model { @seats[seat].unsaved else @saved }

fn Browser.note_change(edit self, seat: Size, changed: Model) {
  if @seats[seat].lost is not none { return }
  if @is_full {
    @seats[seat].unsaved = changed
    return
  }

  @seats[seat].unsaved = none
  edit other = @seats[1 - seat]
  if other.lost is none and other.unsaved is some(own) {
    other.lost = own.readings.filter(reading => not @saved.readings.has(reading))
  }

  @saved = changed
}

fn Browser.make_move(edit self, edit rng: Rng, weight: Int) {
  seat = rng.below(2)
  tab = copy @seats[seat].tab
  var model = @seen_from(seat)
  match rng.below(10) {
    0..=3 => {
      if @seats[seat].lost is not none { return }
      record_extra(tab, "Sugar, lot GU-0412 from Gula Utara", "{weight}")
      model.readings.push(weight)
    }
    4 => {
      if @seats[seat].lost is not none or model.readings.pop() is none { return }
      strike_last(tab)
    }
    5 | 6 => {
      model.is_withdrawn = not model.is_withdrawn
      save_entry(
        tab,
        "Chili paste from Ladang Merah",
        "SAMPLE-101",
        is_withdrawn: model.is_withdrawn,
      )
      tab.click("Weigh")
    }
    7 | 8 => {
      @is_full = not @is_full
      return tab.set_storage_full(@is_full)
    }
    else => {
      @seats[seat] = Seat { tab }
      return tab.reload()
    }
  }

  @note_change(seat, model)
}

fn Browser.check(self, seat: Size) {
  (tab, model) = (@seats[seat].tab, @seen_from(seat))
  expect (tab.count(css(".save-warning")) == 1) == (@seats[seat].unsaved is not none)
  expect says_out_of_date(tab) == (@seats[seat].lost is not none)
  if @seats[seat].lost is some(readings) {
    expect tab.count(css(".lots, .progress")) == 0
    expect listed_as_unsaved(tab) == readings.map(it => "Batch 1: {it} g of Sugar, lot GU-0412")
    return
  }

  expect tab.texts(css(".progress .amount b"))[1] == model.readings.sum().with_commas()
  expect (tab.count(css(".lots")) == 0) == model.is_withdrawn
}

test "whatever two tabs do as storage fills and empties, each shows what's saved or says so" {
  set_time_limit(120s)
  var rng = random.new(each(0..8))
  var browser = Browser { seats: [Seat { tab: started_tab() }, Seat { tab: open_tab("/") }] }
  for weight in 1..=30 {
    browser.make_move(edit rng, weight)
    for seat in 0..2 { browser.check(seat) }
  }
}

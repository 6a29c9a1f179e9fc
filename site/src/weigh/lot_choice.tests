import random { Rng }
import test_tabs { BrowserTab, css, open_tab }
import ../steps {
  asked, pour, pour_each, receive, record_extra, recount, rows, start_batch, started_tab,
  stop_batch, strike_last,
}

with test_tabs

// Returns the lot that the form is on, or nothing if it's on none.
fn checked_lots(tab: BrowserTab) -> List<Text> {
  tab.texts(css(".lots strong")).filter(code => tab.is_checked("Lot {code}"))
}

test "a chosen lot outlasts a reload, a look at Stock and another ingredient, but not its batch" {
  tab = started_tab()
  tab.click("Lot CP-2618")
  tab.reload()
  expect checked_lots(tab) == ["CP-2618"]
  for screen in ["Stock", "Weigh"] { tab.click(screen) }
  expect checked_lots(tab) == ["CP-2618"]
  tab.click("Weigh Sugar now")
  pour(tab, "6000")
  expect asked(tab) == "Chili paste 9,000 g" and checked_lots(tab) == ["CP-2618"]

  pour(tab, "9000")
  tab.click("Stock")
  expect rows(tab, ".stock", [2, 5])[..2] == ["CP-2611 | 9,400 g", "CP-2618 | 31,000 g"]
  tab.click("Weigh")
  stop_batch(tab)
  start_batch(tab, "20")
  expect checked_lots(tab) == ["CP-2611"]
}

test "if the chosen lot stops being offered, nothing is recorded until another is chosen" {
  // The form starts on CP-2611, and pressing it is a choice all the same.
  (chosen, other) = each(("CP-2618", "CP-2611"), ("CP-2611", "CP-2618"))
  tab = started_tab()
  tab.click("Lot {chosen}")
  recount(tab, "{chosen}", "0")
  tab.click("Weigh")
  tab.type("Scale reading", "9000")
  expect checked_lots(tab).is_empty() and tab.is_disabled("Record")
  expect tab.texts(css(".verdict")) == ["Choose the lot that you poured from."]
  tab.press("enter")

  tab.click("Lot {other}")
  tab.click("Record")
  expect asked(tab) == "Sugar 6,000 g"
}

test "a chosen lot that's recounted to nothing is chosen again once it has some" {
  tab = started_tab()
  tab.click("Lot CP-2618")
  recount(tab, "CP-2618", "0")
  tab.click("Weigh")
  expect tab.texts(css(".lots strong")) == ["CP-2611"] and checked_lots(tab).is_empty()

  for step in ["Stock", "Show empty lots"] { tab.click(step) }
  recount(tab, "CP-2618", "5,000")
  tab.click("Weigh")
  expect checked_lots(tab) == ["CP-2618"]
  expect tab.texts(css(".target > span")) == ["5,000 g of 9,000 g"]
  expect tab.has_text(css(".target p"), "the other 4,000 g will come from another.")
}

test "a recount is for the lot that it names, though another tab chooses a lot meanwhile" {
  tab = started_tab()
  tab.type("Scale reading", "9500")
  tab.click("Recount CP-2611")
  open_tab("/").click("Lot CP-2618")
  expect tab.texts(css("dialog h2")) == ["Recount CP-2618"]
  tab.type("Grams in the lot", "9500")
  for step in ["Save the count", "Stock"] { tab.click(step) }
  expect rows(tab, ".stock", [2, 5])[..2] == ["CP-2611 | 9,400 g", "CP-2618 | 9,500 g"]
}

table Ingredient | label: Str    | supplier: Str  | first_lot: Str | second_lot: Str {
  chili          | "Chili paste" | "Ladang Merah" | "CP-2611"      | "CP-2618"
  sugar          | "Sugar"       | "Gula Utara"   | "GU-0412"      | "GU-0500"
}

type Move =
  | choose(Ingredient, is_first: Bool)
  | record(Ingredient)
  | record_extra(Ingredient)
  | strike
  | empty_second_lot(Ingredient)
  | reload
  | visit_stock
  | change_tab
  | start_again

fn draw_move(edit rng: Rng) -> Move {
  it = Ingredient.all[rng.below(2)]
  match rng.below(12) {
    0 => :choose(it, is_first: true)
    1..=3 => :choose(it, is_first: false)
    4 => :record(it)
    5 => :record_extra(it)
    6 => :strike
    7 => :empty_second_lot(it)
    8 => :reload
    9 => :visit_stock
    10 => :change_tab
    else => :start_again
  }
}

// `chosen` has the lots that the cook is relying on, and `readings` are those that stand.
data Cook {
  tab: BrowserTab,
  chosen: Map<Ingredient, Text> = Map(),
  readings: List<Ingredient> = [],
}

fn Cook.choose(edit self, ingredient: Ingredient, code: Str) {
  @tab.click("Weigh {ingredient.label} now")
  if not @tab.is_visible("Lot {code}") { return }
  @tab.click("Lot {code}")
  @chosen[ingredient] = code
}

fn Cook.note_reading(edit self, ingredient: Ingredient) {
  @readings.push(ingredient)
  _ = @chosen.swap_remove(ingredient)
}

fn Cook.make(edit self, move: Move) {
  match move {
    :choose(it, is_first) => @choose(it, if is_first { it.first_lot } else { it.second_lot })
    :record(it) => {
      @tab.click("Weigh {it.label} now")
      if checked_lots(@tab).is_empty() { return }
      pour(@tab, "10")
      @note_reading(it)
    }
    :record_extra(it) => {
      record_extra(@tab, "{it.label}, lot {it.first_lot} from {it.supplier}", "10")
      @note_reading(it)
    }
    :strike => if @readings.pop() is some(it) {
      strike_last(@tab)
      _ = @chosen.swap_remove(it)
    }
    :empty_second_lot(it) => {
      @tab.click("Stock")
      if @tab.is_visible("Recount {it.second_lot}") { recount(@tab, it.second_lot, "0") }
    }
    :reload => @tab.reload()
    :visit_stock => @tab.click("Stock")
    :change_tab => @tab = open_tab("/")
    :start_again => {
      record_extra(@tab, "Salt, lot GP-77 from Garam Pantai", "1")
      stop_batch(@tab)
      start_batch(@tab, "20")
      (@chosen, @readings) = (Map(), [])
    }
  }

  @tab.click("Weigh")
}

test "whatever the cook does meanwhile, a form is on the chosen lot or on none" {
  set_time_limit(120s)
  var rng = random.new(each(0..6)), cook = Cook { tab: started_tab() }
  cook.tab.click("Stock")
  receive(cook.tab, "Sugar", "Gula Utara", "GU-0500", "50")
  cook.tab.click("Weigh")
  for it in Ingredient.all { cook.choose(it, it.second_lot) }

  for _ in 0..20 {
    cook.make(draw_move(edit rng))
    for ingredient, code in cook.chosen {
      cook.tab.click("Weigh {ingredient.label} now")
      offered = cook.tab.texts(css(".lots strong"))
      expect checked_lots(cook.tab) == offered.filter(it => it == code)
    }
  }
}

test "a reading or a strike ends its ingredient's choice" {
  tab = started_tab()
  tab.click("Lot CP-2618")
  record_extra(tab, "Chili paste, lot CP-2611 from Ladang Merah", "100")
  expect checked_lots(tab) == ["CP-2611"]
  tab.click("Lot CP-2618")
  strike_last(tab)
  expect checked_lots(tab) == ["CP-2611"]
}

test "choosing a lot keeps what's been typed, and the arrow keys choose one too" {
  tab = started_tab()
  tab.type("Scale reading", "9000")
  tab.press_in("Lot CP-2611", "down")
  expect tab.value("Scale reading") == "9000"
  tab.reload()
  expect checked_lots(tab) == ["CP-2618"]
}

test "a top-up starts from the lot that's already open" {
  tab = started_tab()
  tab.click("Lot CP-2618")
  pour_each(tab, ["9000", "6600"])
  expect asked(tab) == "Top up Chili paste 900 g" and tab.is_checked("Lot CP-2618")
}

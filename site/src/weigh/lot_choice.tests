// The lot that the cook has chosen for a pour.
import test_tabs { BrowserTab, css, open_tab }
import ../steps { asked, pour, receive, record_extra, recount, rows, started_tab, strike_last }

with test_tabs

// Returns the lot that the form is on, or nothing if it's on none.
fn checked_lots(tab: BrowserTab) -> List<Text> {
  tab.texts(css(".lots strong")).filter(code => tab.is_checked("Lot {code}"))
}

test "a chosen lot outlasts a reload, a look at Stock and another ingredient, but not its batch" {
  tab = started_tab()
  tab.click("Lot CP-2618")
  tab.reload()
  expect checked_lots(tab) == ["CP-2618"]
  for screen in ["Stock", "Weigh"] { tab.click(screen) }
  expect checked_lots(tab) == ["CP-2618"]
  tab.click("Weigh Sugar now")
  pour(tab, "6000")
  expect asked(tab) == "Chili paste 9,000 g" and checked_lots(tab) == ["CP-2618"]

  pour(tab, "9000")
  tab.click("Stock")
  expect rows(tab, ".stock", [2, 5])[..2] == ["CP-2611 | 9,400 g", "CP-2618 | 31,000 g"]
  for step in ["Weigh", "Stop the batch", "Stop and file its sheet", "Weigh", "Start weighing"] {
    tab.click(step)
  }

  expect checked_lots(tab) == ["CP-2611"]
}

test "if the chosen lot stops being offered, nothing is recorded until another is chosen" {
  // The form starts on CP-2611, and pressing it is a choice all the same.
  (chosen, other) = each(("CP-2618", "CP-2611"), ("CP-2611", "CP-2618"))
  tab = started_tab()
  tab.click("Lot {chosen}")
  recount(tab, "{chosen}", "0")
  tab.click("Weigh")
  tab.type("Scale reading", "9000")
  expect checked_lots(tab).is_empty() and tab.is_disabled("Record")
  expect tab.texts(css(".verdict")) == ["Choose the lot that you poured from."]
  tab.press("enter")

  tab.click("Lot {other}")
  tab.click("Record")
  expect asked(tab) == "Sugar 6,000 g"
}

table Ingredient | label: Str    | supplier: Str  | first_lot: Str | second_lot: Str {
  chili          | "Chili paste" | "Ladang Merah" | "CP-2611"      | "CP-2618"
  sugar          | "Sugar"       | "Gula Utara"   | "GU-0412"      | "GU-0500"
}

type Move =
  | choose(Ingredient, is_first: Bool)
  | record(Ingredient)
  | record_extra(Ingredient)
  | strike
  | empty_second_lot(Ingredient)
  | reload
  | visit_stock
  | change_tab
  | start_again

type Moves = List<Move> where it.size <= 8

// `chosen` has the lots that the cook is relying on, and `readings` are those that stand.
data Cook {
  tab: BrowserTab,
  chosen: Map<Ingredient, Text> = Map(),
  readings: List<Ingredient> = [],
}

fn Cook.choose(edit self, ingredient: Ingredient, code: Str) {
  @tab.click("Weigh {ingredient.label} now")
  if not @tab.is_visible("Lot {code}") { return }
  @tab.click("Lot {code}")
  @chosen[ingredient] = code
}

fn Cook.note_reading(edit self, ingredient: Ingredient) {
  @readings.push(ingredient)
  _ = @chosen.swap_remove(ingredient)
}

fn Cook.make(edit self, move: Move) {
  match move {
    :choose(it, is_first) => @choose(it, if is_first { it.first_lot } else { it.second_lot })
    :record(it) => {
      @tab.click("Weigh {it.label} now")
      if checked_lots(@tab).is_empty() { return }
      pour(@tab, "10")
      @note_reading(it)
    }
    :record_extra(it) => {
      record_extra(@tab, "{it.label}, lot {it.first_lot} from {it.supplier}", "10")
      @note_reading(it)
    }
    :strike => if @readings.pop() is some(it) {
      strike_last(@tab)
      _ = @chosen.swap_remove(it)
    }
    :empty_second_lot(it) => {
      @tab.click("Stock")
      if @tab.is_visible("Recount {it.second_lot}") { recount(@tab, it.second_lot, "0") }
    }
    :reload => @tab.reload()
    :visit_stock => @tab.click("Stock")
    :change_tab => @tab = open_tab("/")
    :start_again => {
      record_extra(@tab, "Salt, lot GP-77 from Garam Pantai", "1")
      for step in ["Stop the batch", "Stop and file its sheet", "Weigh", "Start weighing"] {
        @tab.click(step)
      }

      (@chosen, @readings) = (Map(), [])
    }
  }

  @tab.click("Weigh")
}

test "whatever the cook does meanwhile, a form is on the chosen lot or on none" (moves: Moves) {
  set_time_limit(120s)
  var cook = Cook { tab: started_tab() }
  cook.tab.click("Stock")
  receive(cook.tab, "Sugar", "Gula Utara", "GU-0500", "50")
  cook.tab.click("Weigh")
  for it in Ingredient.all { cook.choose(it, it.second_lot) }

  for move in moves {
    cook.make(move)
    for ingredient, code in cook.chosen {
      cook.tab.click("Weigh {ingredient.label} now")
      offered = cook.tab.texts(css(".lots strong"))
      expect checked_lots(cook.tab) == offered.filter(it => it == code)
    }
  }
}

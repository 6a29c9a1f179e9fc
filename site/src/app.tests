import test_tabs { BrowserTab, css, open_tab }
import ./steps {
  asked, finished_tab, pour, pour_as_asked, pour_each, rows, set_own_tolerance, start_batch,
  started_tab, stop_batch, tab_with_two_scales,
}

with test_tabs

test "the example in README.md runs as it's shown" {
  tab = started_tab()
  expect tab.is_visible("Sos Cili") and asked(tab) == "Chili paste 9,000 g"
  pour(tab, "9000")
  expect asked(tab) == "Sugar 6,000 g"
  tab.type("Scale reading", "6600")
  expect tab.texts(css(".verdict")) == ["600 g over. The batch will grow to 22 kg."]
  tab.click("Record")
  expect tab.texts(css(".top-up")) == ["Top up Chili paste by 900 g"]
  expect pour_as_asked(tab) == [
    "Top up Chili paste 400 g",
    "Top up Chili paste 500 g",
    "Vinegar 3,300 g",
    "Garlic 1,760 g",
    "Salt 440 g",
  ]

  tab.click("Finish the batch")
  expect tab.texts(css(".stamp, .figure")) == ["In proportion", "22,000 g", "65 × 340 g"]
  expect tab.is_visible("64 full, and one with 240 g")
  lots = rows(tab, ".lot-table", [2, 6])
  expect lots.size == 6 and lots[..2] == ["CP-2611 | 9,400 g", "CP-2618 | 500 g"]
}

test "the navigation marks the screen that's open" {
  tab = finished_tab()
  expect tab.texts(css("header nav [aria-current]")) == ["Sheets"]
  tab.click("Weigh")
  expect tab.texts(css("header nav [aria-current]")) == ["Weigh"]
}

test "every screen fits a phone" {
  set_time_limit(120s)
  tab = open_tab("/")
  tab.resize(360, 740)
  expect not tab.overflows_horizontally(css("html"))
  tab.click("Start weighing")
  pour_each(tab, ["9000", "6600"])
  expect not tab.overflows_horizontally(css("html"))

  stop_batch(tab)
  expect not tab.overflows_horizontally(css(".proportion-table"))
  for screen in ["Sheets", "Stock", "Halal list", "Recipes", "Kitchen", "Weigh"] {
    expect not tab.overflows_horizontally(css("html"))
    tab.click(screen)
  }
}

test "the scales and tolerances fit a phone, a small window and paper" {
  set_time_limit(120s)
  tab = tab_with_two_scales()
  tab.reload()  // This clears the toasts, which would cover a button.
  tab.resize(each(360, 721, 880), 740)
  expect not tab.overflows_horizontally(css("html"))
  set_own_tolerance(tab, 5, "2")
  tab.click("Edit Sos Cili")
  expect not tab.overflows_horizontally(css("dialog"))
  tab.click("Cancel")
  tab.click("Weigh")
  tab.type("Batch size in kg", "28")
  expect not tab.overflows_horizontally(css(".needs"))

  start_batch(tab, "20")
  pour_each(tab, ["9000", "6000", "3300"])
  expect not tab.overflows_horizontally(css("html"))
  _ = pour_as_asked(tab)
  tab.click("Finish the batch")
  expect not tab.overflows_horizontally(css(".proportion-table"))
  tab.resize(700, 1000)
  tab.set_printing(true)
  expect not tab.overflows_horizontally(css(".proportion-table"))
}

// Returns a table's headings as a phone shows them, line by line. It checks that each of the five
// rows takes just two lines, and has every figure under its own heading.
fn two_line_headings(tab: BrowserTab, table: Str) -> List<Text> {
  expect not tab.overflows_horizontally(css("html")) and not tab.overflows_horizontally(css(table))
  expect tab.bounding_boxes(css("{table} tbody tr")).map(row => row.height < 64.0)
    == List.filled(5, true)

  top_line = tab.bounding_boxes(css("{table} tr > :first-child"))
  var lines: List<List<Text>> = [[], []]
  for column, heading in tab.texts(css("{table} th")) {
    cells = tab.bounding_boxes(css("{table} tr > :nth-child({column + 1})"))
    is_below =
      List.filled_by(cells.size, i => cells[i].y > top_line[i].y + top_line[i].height - 1.0)
    expect is_below == List.filled(6, is_below[0])
    expect cells.all(cell => cell.x == cells[0].x)
      or cells.all(cell => cell.x + cell.width == cells[0].x + cells[0].width)
    lines[if is_below[0] { 1 } else { 0 }].push(heading)
  }

  lines.map(headings => headings.join(" | "))
}

test "on a phone, each ingredient takes two lines in the planner and on the sheet" {
  set_time_limit(120s)
  has_small_scale = each(false, true)
  tab = if has_small_scale { tab_with_two_scales() } else { open_tab("/") }
  tab.visit("/")
  tab.resize(390, 800)
  for kilos in ["28", "20"] {  // The vinegar is short at 28 kg.
    tab.type("Batch size in kg", kilos)
    expect two_line_headings(tab, ".needs")
      == ["Ingredient | Target", "Approved stock | Step | Tolerance"]
  }

  step = if has_small_scale { "1 g small scale" } else { "1 g" }
  expect rows(tab, ".needs", [1, 2, 3, 4, 5])[3] == "Garlic | 1,600 g | 12,000 g | {step} | ±8 g"
  tab.click("Start weighing")
  pour_each(tab, ["9000", "6000", "3000", "1600", "400"])
  tab.click("Finish the batch")
  expect two_line_headings(tab, ".proportion-table")
    == ["Ingredient | Weight", "Recipe | Batch | Step | Tolerance"]
  expect rows(tab, ".proportion-table", [1, 2, 3, 4, 5, 6])[3]
    == "Garlic | 8.00% | 8.00% | 1,600 g | {step} | ±8 g"
}

test "random clicks and typing never break the page" {
  set_time_limit(120s)
  tab = started_tab()
  pour_each(tab, ["9000", "6600"])
  tab.run_random_steps(80)
}

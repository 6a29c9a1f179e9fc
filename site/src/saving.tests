import test_tabs { BrowserTab, css, open_blank_tab, open_tab }
import ./steps { asked, pour }

with test_tabs

// Records 9,000 g on a touch screen of this size, and then fills the browser's storage.
fn full_touch_tab(width: Int, height: Int) -> BrowserTab {
  tab = open_blank_tab()
  tab.add_touch_screen()
  tab.resize(width, height)
  tab.visit("/")
  tab.click("Start weighing")
  pour(tab, "9000")
  tab.set_storage_full(true)
  tab
}

// All of it is on the screen. `point_at` fails if something else lies over its top or its bottom.
fn expect_in_sight(tab: BrowserTab, selector: Str, screen_height: Int) {
  box = tab.bounding_box(css(selector))
  expect box.y >= 0.0 and box.y + box.height <= F64(screen_height)
  for y in [1.0, box.height - 1.0] { tab.point_at(css(selector), box.width / 2.0, y) }
}

test "on a phone or a tablet, the warning and the ask are both in sight until there's room" {
  set_time_limit(120s)
  (width, height) = each((390, 844), (820, 1_180))
  tab = full_touch_tab(width, height)
  for (reading, ask) in [("6000", "Vinegar 3,000 g"), ("3000", "Garlic 1,600 g")] {
    pour(tab, reading)
    expect asked(tab) == ask and tab.has_text(css(".storage-problem"), "couldn't save")
    for part in [".storage-problem", ".target h2", ".ask"] { expect_in_sight(tab, part, height) }
  }

  tab.set_storage_full(false)
  pour(tab, "1600")
  expect tab.count(css(".storage-problem")) == 0
  tab.reload()
  expect asked(tab) == "Salt 400 g"
}

test "the warning is in sight at any size, on every screen, scrolled or under a form" {
  set_time_limit(120s)
  (width, height) = each((240, 480), (320, 568), (380, 700), (560, 320), (844, 390), (1_280, 800))
  tab = full_touch_tab(width, height)
  pour(tab, "6000")
  for part in [".storage-problem", ".target h2", ".ask"] { expect_in_sight(tab, part, height) }

  for screen in ["Weigh", "Sheets", "Stock", "Halal list", "Kitchen", "Recipes"] {
    tab.press_in(screen, "enter")
    for distance in [150.0, 9_000.0, -9_000.0] {
      tab.scroll_by(css(".storage-problem"), 0.0, distance)
      expect_in_sight(tab, ".storage-problem", height)
    }
  }

  tab.click("Edit Sos Cili")
  warning = tab.bounding_box(css(".storage-problem"))
  form = tab.bounding_box(css("dialog"))
  expect warning.y >= 0.0 and not form.overlaps(warning) and form.y + form.height <= F64(height)
}

test "no form says that it has saved, unless it has" {
  (is_full, button) = (each(false, true), each("Save", "Save the scales", "Save the largest scrap"))
  tab = open_tab("/kitchen")
  tab.set_storage_full(is_full)
  tab.click(button)
  expect tab.is_visible("Saved.") == not is_full
  expect (tab.count(css(".storage-problem")) == 1) == is_full
}

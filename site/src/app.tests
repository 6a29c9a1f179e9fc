import test_tabs { css, open_tab }
import ./steps {
  finished_tab, pour_as_asked, pour_each, set_own_tolerance, start_batch, started_tab,
  tab_with_two_scales,
}

with test_tabs

test "the navigation marks the screen that's open" {
  tab = finished_tab()
  expect tab.texts(css("header nav [aria-current]")) == ["Sheets"]
  tab.click("Weigh")
  expect tab.texts(css("header nav [aria-current]")) == ["Weigh"]
}

test "a saved kitchen that can't be read is reported" {
  tab = started_tab()
  tab.store(:unsent, "kitchen", "damaged")
  expect tab.has_text(css(".storage-problem"), "can't be read")
}

test "every screen fits a phone" {
  set_time_limit(120s)
  tab = open_tab("/")
  tab.resize(360, 740)
  expect not tab.overflows_horizontally(css("html"))
  tab.click("Start weighing")
  pour_each(tab, ["9000", "6600"])
  expect not tab.overflows_horizontally(css("html"))

  tab.click("Stop the batch")
  tab.click("Stop and file its sheet")
  expect not tab.overflows_horizontally(css(".proportion-table"))
  for screen in ["Sheets", "Stock", "Halal list", "Recipes", "Kitchen", "Weigh"] {
    expect not tab.overflows_horizontally(css("html"))
    tab.click(screen)
  }
}

test "the scales and tolerances fit a phone, a small window and paper" {
  set_time_limit(120s)
  tab = tab_with_two_scales()
  tab.reload()  // This clears the toasts, which would cover a button.
  tab.resize(each(360, 880), 740)
  expect not tab.overflows_horizontally(css("html"))
  set_own_tolerance(tab, 5, "2")
  tab.click("Edit Sos Cili")
  expect not tab.overflows_horizontally(css("dialog"))
  tab.click("Cancel")
  tab.click("Weigh")
  tab.type("Batch size in kg", "28")
  expect not tab.overflows_horizontally(css(".needs"))

  start_batch(tab, "20")
  pour_each(tab, ["9000", "6000", "3300"])
  expect not tab.overflows_horizontally(css("html"))
  _ = pour_as_asked(tab)
  tab.click("Finish the batch")
  expect not tab.overflows_horizontally(css(".proportion-table"))
  tab.resize(700, 1000)
  tab.set_printing(true)
  expect not tab.overflows_horizontally(css(".proportion-table"))
}

test "random clicks and typing never break the page" {
  set_time_limit(120s)
  tab = started_tab()
  pour_each(tab, ["9000", "6600"])
  tab.run_random_steps(80)
}

import test_tabs { css, open_tab }
import ../steps { largest_scrap, set_largest_scrap, tab_with_scrap }

with test_tabs

test "the sample and an emptied kitchen have a largest scrap of 0" {
  sample = open_tab("/kitchen")
  expect largest_scrap(sample) == "0"
  tab = tab_with_scrap(40)
  expect largest_scrap(sample) == "40"
  tab.click("Empty the kitchen")
  tab.click("Erase and start")
  expect largest_scrap(sample) == "0"
}

test "a largest scrap is refused with the reason, unless it's whole grams from 0 to 500" {
  tab = tab_with_scrap(40)
  for typed in ["501", "-1", "2.5", "2,5", "", "some", "99999999999999999999"] {
    tab.type("Largest scrap, in g", typed)
    expect tab.texts(css(".scrap .alert"))
      == ["Enter the largest scrap in whole grams, from 0 to 500."]
    expect tab.is_disabled("Save the largest scrap")
    tab.press("enter")
  }

  tab.reload()
  expect largest_scrap(tab) == "40"
  for grams in [500, 0] {
    set_largest_scrap(tab, grams)
    tab.reload()
    expect largest_scrap(tab) == "{grams}" and tab.count(css(".scrap .alert")) == 0
  }
}

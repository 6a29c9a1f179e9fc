import test_tabs { BrowserTab, css, open_tab }
import ../steps { enter_small_scale, tab_with_step, tab_with_two_scales }

with test_tabs

fn has_plain_scales(tab: BrowserTab) -> Bool {
  tab.value("Kettle scale's step") == "1" and not tab.is_checked("There's a small scale too")
}

test "the sample and an emptied kitchen have a 1 g step and no small scale" {
  sample = open_tab("/kitchen")
  expect has_plain_scales(sample)
  expect sample.texts(css(".scales option"))
    == ["1 g", "2 g", "5 g", "10 g", "20 g", "50 g", "100 g"]

  tab = tab_with_two_scales()
  expect not has_plain_scales(sample)
  tab.click("Empty the kitchen")
  tab.click("Erase and start")
  expect has_plain_scales(sample)
}

test "a small scale is refused with the reason" {
  tab = tab_with_step(20)
  for (step, most, why) in [
    (20, "1600", "The small scale needs a finer step than the kettle scale's 20 g."),
    (50, "1600", "The small scale needs a finer step than the kettle scale's 20 g."),
    (5, "1602", "The most that the small scale takes has to be whole steps of 5 g."),
    (1, "99", "Enter the most that the small scale takes, from 100 to 30,000 g."),
    (1, "30001", "Enter the most that the small scale takes, from 100 to 30,000 g."),
    (1, "", "Enter the most that the small scale takes, from 100 to 30,000 g."),
  ] {
    enter_small_scale(tab, step, most)
    expect tab.texts(css(".scales .alert")) == [why] and tab.is_disabled("Save the scales")
    tab.press("enter")
  }

  tab.reload()
  expect not tab.is_checked("There's a small scale too")
}

test "the scales are kept, and the small one can be taken away again" {
  most = each("100", "30000")
  tab = tab_with_step(20)
  enter_small_scale(tab, 10, most)
  tab.click("Save the scales")
  tab.reload()
  expect ["Kettle scale's step", "Small scale's step", "Most it takes, in g"].map(
    it => tab.value(it)
  ) == ["20", "10", most]

  tab.type("Kettle scale's step", "1 g")
  expect tab.is_disabled("Save the scales")
  tab.click("There's a small scale too")
  tab.click("Save the scales")
  tab.reload()
  expect has_plain_scales(tab)
}

import test_tabs { css, open_tab }
import ../steps { add_approval, in_days }

with test_tabs

test "an empty kitchen lists its first steps, and marks only those that are begun" {
  tab = open_tab("/")
  tab.click("Set up your own")
  tab.click("Erase and start")
  expect tab.is_visible("Before the first batch") and not tab.is_visible("Begun")
  expect tab.texts(css(".first-steps a")) == [
    "Check the kettle's size",
    "List your halal approvals",
    "Receive your lots",
    "Write a recipe",
  ]

  tab.click("List your halal approvals")
  add_approval(tab, "Cili", "Ali", "H-1", in_days(9))
  tab.click("Weigh")
  expect tab.texts(css(".first-steps .badge")) == ["Begun"]
  expect tab.texts(css(".first-steps li:nth-child(2) :is(a, .badge)"))
    == ["List your halal approvals", "Begun"]
}

import test_tabs { css, open_tab }
import ../steps { add_approval, in_days, pour_each, receive, started_tab, write_recipe }

with test_tabs

test "a kitchen is set up from nothing, and weighs its first batch" {
  tab = open_tab("/")
  tab.click("Set up your own")
  tab.click("Erase and start")
  tab.click("Check the kettle's size")
  tab.type("Kitchen's name", "Dapur Siti")
  tab.type("Kettle size in kg", "25")
  tab.click("Save")
  tab.click("Halal list")
  for name in ["Cili", "Gula"] { add_approval(tab, name, "Ali", "H-1", in_days(9)) }
  tab.click("Stock")
  for name in ["Cili", "Gula"] { receive(tab, name, "Ali", "L1", "25") }
  tab.click("Recipes")
  write_recipe(tab, "Sambal", [("cili", "3"), ("gula", "1")])

  tab.click("Weigh")
  tab.click("Start weighing")
  expect tab.count(css(".practice, .sample-note")) == 0
  expect tab.texts(css(".kettle .weight")) == ["25 kg", "20 kg"]
  pour_each(tab, ["15000", "5500", "1500"])
  tab.click("Finish the batch")
  expect tab.is_visible("Dapur Siti · Batch 1") and tab.texts(css(".total span"))[1] == "22,000 g"
}

test "a kettle that's made smaller holds a batch that no longer fits" {
  tab = started_tab()
  tab.click("Kitchen")
  tab.type("Kettle size in kg", "0")
  expect tab.is_disabled("Save")
  tab.type("Kettle size in kg", "20")
  tab.click("Save")
  tab.click("Weigh")
  expect tab.texts(css(".cause"))
    == ["With its tolerance, the batch needs room for 20.1 kg. The kettle holds 20 kg."]
}

import test_tabs { css, open_tab }
import ../steps { pour, pour_each, started_tab }

with test_tabs

test "the gauge marks the tolerance, and the most that the vinegar in stock could rescue" {
  tab = started_tab()
  pour(tab, "9000")
  expect tab.texts(css(".zone small"))
    == ["under 5,970", "5,970–6,030", "up to 8,000", "over 8,000"]
  tab.type("Scale reading", "8000")
  expect tab.has_text(css(".verdict"), "will grow")
  tab.type("Scale reading", "8001")
  expect tab.has_text(css(".verdict"), "too little approved stock")
}

test "the needle is in the reading's zone" {
  tab = started_tab()
  pour(tab, "9000")
  expect tab.count(css(".needle")) == 0
  for (typed, left) in [("2985", "12%"), ("6000", "36%"), ("7015", "63%"), ("20000", "100%")] {
    tab.type("Scale reading", typed)
    expect (tab.attribute(css(".needle"), "style") else "").contains(left)
  }
}

test "a top-up's gauge counts from what's already in" {
  tab = started_tab()
  pour_each(tab, ["9000", "6600"])
  expect tab.texts(css(".zone small"))[1] == "851–949"
}

test "a batch that fills the kettle has no room for a rescue" {
  tab = open_tab("/")
  tab.click("Kuah Rojak")
  tab.click("29.7 kg")
  tab.click("Start weighing")
  expect tab.texts(css(".zone small"))[2] == "no room"
}

test "the sample kitchen has readings to try, which still have to be recorded" {
  tab = started_tab()
  tab.click("on target")
  expect tab.value("Scale reading") == "9000"
  tab.click("Record")
  tab.click("an overpour")
  expect tab.texts(css(".verdict")) == ["600 g over. The batch will grow to 22 kg."]
  tab.click("far too much")
  expect tab.has_text(css(".verdict"), "to rescue that")
}

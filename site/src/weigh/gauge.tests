import test_tabs { css, open_tab }
import ../steps { pour, pour_each, start_batch, started_tab, tab_with_step, tab_with_two_scales }

with test_tabs

test "the gauge marks the tolerance, and the most that the vinegar in stock could rescue" {
  tab = started_tab()
  pour(tab, "9000")
  expect tab.texts(css(".zone small"))
    == ["under 5,970", "5,970–6,030", "up to 8,000", "over 8,000"]
  tab.type("Scale reading", "8000")
  expect tab.has_text(css(".verdict"), "will grow")
  tab.type("Scale reading", "8001")
  expect tab.has_text(css(".verdict"), "too little approved stock")
}

test "the needle is in the reading's zone" {
  tab = started_tab()
  pour(tab, "9000")
  expect tab.count(css(".needle")) == 0
  for (typed, left) in [("2985", "12%"), ("6000", "36%"), ("7015", "63%"), ("20000", "100%")] {
    tab.type("Scale reading", typed)
    expect (tab.attribute(css(".needle"), "style") else "").contains(left)
  }
}

test "a top-up's gauge counts from what's already in" {
  tab = started_tab()
  pour_each(tab, ["9000", "6600"])
  expect tab.texts(css(".zone small"))[1] == "400"
  tab.click("Lot CP-2618")
  expect tab.texts(css(".zone small"))[1] == "851–949"
}

test "a batch that fills the kettle has no room for a rescue" {
  tab = open_tab("/")
  tab.click("Kuah Rojak")
  tab.click("29.7 kg")
  tab.click("Start weighing")
  expect tab.texts(css(".zone small"))[2] == "no room"
}

test "the sample kitchen has readings to try, which still have to be recorded" {
  tab = started_tab()
  tab.click("on target")
  expect tab.value("Scale reading") == "9000"
  tab.click("Record")
  tab.click("an overpour")
  expect tab.texts(css(".verdict")) == ["600 g over. The batch will grow to 22 kg."]
  tab.click("far too much")
  expect tab.has_text(css(".verdict"), "to rescue that")
}

test "the gauge and the readings to try are in whole steps" {
  tab = tab_with_step(10)
  start_batch(tab, "5")
  tab.click("Lot CP-2618")
  expect tab.has_text(css(".target p"), "From 2,240 to 2,260 g is on target.")

  // 12,010 g calls for 4,003 g of vinegar, which rounds to the 4,000 g in stock.
  expect tab.texts(css(".zone small"))
    == ["under 2,240", "2,240–2,260", "up to 12,010", "over 12,010"]
  for (button, reading, verdict) in [
    ("on target", "2250", "On target."),
    ("an overpour", "2470", "will grow"),
    ("far too much", "12590", "to rescue that"),
  ] {
    tab.click(button)
    expect tab.value("Scale reading") == reading and tab.has_text(css(".verdict"), verdict)
  }
}

test "an ask that's only part of what's due is the middle of the gauge's target" {
  tab = tab_with_two_scales()
  start_batch(tab, "20")
  pour_each(tab, ["9000", "6000", "3300"])
  ask = each("400", "1,600")
  if ask == "1,600" { pour_each(tab, ["400", "500", "600"]) }
  expect tab.texts(css(".zone :is(span, small)"))[..5]
    == ["Short", "under {ask}", "On target", "{ask}", "Over the ask"]
  tab.click("on target")
  expect tab.value("Scale reading") == ask.replace(",", "")
  expect (tab.attribute(css(".needle"), "style") else "").contains("36%")
  expect tab.has_text(css(".verdict.on_target"), "Just as asked")
}

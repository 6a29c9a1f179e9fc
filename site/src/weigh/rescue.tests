import test_tabs { BrowserTab, css, open_tab }
import ../steps { asked, pour, pour_each, start_batch, started_tab, strike_last, write_recipe }

with test_tabs

test "a rescue says what went over, the new size and every change" {
  tab = started_tab()
  pour_each(tab, ["9020", "6000", "3300"])
  expect tab.texts(css(".rescue h2, .rescue p")) == [
    "Rescued: 20 kg becomes 22 kg",
    "Vinegar went 300 g over. This is the smallest batch that has everything in proportion.",
  ]
  expect tab.texts(css(".changes li")) == [
    "Top up Chili paste by 880 g",
    "Top up Sugar by 600 g",
    "Garlic now 1,760 g",
    "Salt now 440 g",
  ]

  pour(tab, "380")
  expect tab.count(css(".rescue")) == 0
}

// Writes a recipe with a tolerance of 0.5%, and starts a batch of it.
fn started_on(lines: [(Text, Text)], kilos: Str) -> BrowserTab {
  tab = open_tab("/recipes")
  write_recipe(tab, "Sambal", lines)
  expect tab.has_text(css(".recipe:last-child"), "±0.5%")
  tab.click("Weigh")
  tab.click("Sambal")
  start_batch(tab, kilos)
  tab
}

test "a gram that was on target doesn't inflate a rescue, though one that wasn't needs its share" {
  lines: List<(Text, Text)> = [("Salt", "10"), ("Chili paste", "9000"), ("Sugar", "10990")]
  tab = started_on(lines, "20")
  pour_each(tab, ["11", "9070"])
  expect tab.texts(css(".rescue h2")) == ["Rescued: 20 kg becomes 20.156 kg"]
  expect tab.texts(css(".progress .amount")) == ["11 / 10 g", "9,070 / 9,070 g", "0 / 11,076 g"]
  expect tab.texts(css(".changes li")) == ["Sugar now 11,076 g"] and asked(tab) == "Sugar 11,076 g"

  for _ in 0..2 { strike_last(tab) }
  pour(tab, "12")
  expect tab.texts(css(".rescue h2")) == ["Rescued: 20 kg becomes 24 kg"]
}

test "a rescue passes over a size whose rounding would put an earlier pour beyond its tolerance" {
  tab = started_on([("Chili paste", "400"), ("Salt", "6"), ("Sugar", "300")], "1")
  expect tab.texts(css(".progress .amount")) == ["0 / 566 g", "0 / 9 g", "0 / 425 g"]
  pour_each(tab, ["566", "10", "428"])
  expect tab.texts(css(".rescue h2")) == ["Rescued: 1 kg becomes 1.009 kg"]
  expect tab.texts(css(".progress .amount")) == ["566 / 571 g", "10 / 9 g", "428 / 429 g"]
  expect asked(tab) == "Top up Chili paste 5 g"
}

test "a rescue that would overfill the kettle asks for nothing" {
  tab = started_tab()
  pour_each(tab, ["9000", "9300"])
  expect tab.texts(css(".hold p"))[..2] == [
    "Sugar went 3,300 g over. The smallest batch that has everything in proportion is 31 kg.",
    "With its tolerance, the batch needs room for 31.107 kg. The kettle holds 30 kg.",
  ]
  expect tab.count(css("#reading, .rescue, .progress .badge")) == 0
  expect tab.is_disabled("Weigh Vinegar now")
}

test "a rescue doesn't count on a lot that isn't approved" {
  tab = started_tab()
  pour_each(tab, ["9000", "8400"])
  expect tab.texts(css(".cause"))
    == ["Vinegar is 200 g short. It needs 4,200 g, and approved lots have 4,000 g."]
}

test "an overpoured top-up is rescued again, and counts what was already in" {
  tab = started_tab()
  tab.click("Lot CP-2618")
  pour_each(tab, ["9000", "6600", "1350"])
  expect tab.texts(css(".rescue h2")) == ["Rescued: 22 kg becomes 23 kg"]
  expect tab.has_text(css(".rescue p"), "Chili paste went 450 g over.")
  expect asked(tab) == "Top up Sugar 300 g"
}

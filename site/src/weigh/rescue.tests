import test_tabs { BrowserTab, css, open_tab }
import ../steps {
  asked, layers, pour, pour_each, record_extra, rows, start_batch, started_tab, stop_batch,
  strike_last, write_recipe,
}

with test_tabs

test "a rescue says what went over, the new size and every change" {
  tab = started_tab()
  pour_each(tab, ["9020", "6000", "3300"])
  expect tab.texts(css(".rescue h2, .rescue p")) == [
    "Rescued: 20 kg becomes 22 kg",
    "Vinegar went 300 g over. This is the smallest batch that has everything in proportion.",
  ]
  expect tab.texts(css(".changes li")) == [
    "Top up Chili paste by 880 g",
    "Top up Sugar by 600 g",
    "Garlic now 1,760 g",
    "Salt now 440 g",
  ]

  pour(tab, "380")
  expect tab.count(css(".rescue")) == 0
}

// Writes a recipe with a tolerance of 0.5%, and starts a batch of it.
fn started_on(lines: [(Text, Text)], kilos: Str) -> BrowserTab {
  tab = open_tab("/recipes")
  write_recipe(tab, "Sambal", lines)
  expect tab.has_text(css(".recipe:last-child"), "±0.5%")
  tab.click("Weigh")
  tab.click("Sambal")
  start_batch(tab, kilos)
  tab
}

test "a gram that was on target doesn't inflate a rescue, though one that wasn't needs its share" {
  lines: List<(Text, Text)> = [("Salt", "10"), ("Chili paste", "9000"), ("Sugar", "10990")]
  tab = started_on(lines, "20")
  pour_each(tab, ["11", "9070"])
  expect tab.texts(css(".rescue h2")) == ["Rescued: 20 kg becomes 20.156 kg"]
  expect tab.texts(css(".progress .amount")) == ["11 / 10 g", "9,070 / 9,070 g", "0 / 11,076 g"]
  expect tab.texts(css(".changes li")) == ["Sugar now 11,076 g"] and asked(tab) == "Sugar 11,076 g"

  for _ in 0..2 { strike_last(tab) }
  pour(tab, "12")
  expect tab.texts(css(".rescue h2")) == ["Rescued: 20 kg becomes 24 kg"]
}

test "a rescue passes over a size whose rounding would put an earlier pour beyond its tolerance" {
  tab = started_on([("Chili paste", "400"), ("Salt", "6"), ("Sugar", "300")], "1")
  expect tab.texts(css(".progress .amount")) == ["0 / 566 g", "0 / 9 g", "0 / 425 g"]
  pour_each(tab, ["566", "10", "428"])
  expect tab.texts(css(".rescue h2")) == ["Rescued: 1 kg becomes 1.009 kg"]
  expect tab.texts(css(".progress .amount")) == ["566 / 571 g", "10 / 9 g", "428 / 429 g"]
  expect asked(tab) == "Top up Chili paste 5 g"
}

test "a rescue that would overfill the kettle asks for nothing" {
  tab = started_tab()
  pour_each(tab, ["9000", "9300"])
  expect tab.texts(css(".hold p"))[..2] == [
    "Sugar went 3,300 g over. The smallest batch that has everything in proportion is 31 kg.",
    "With its tolerance, the batch needs room for 31.107 kg. The kettle holds 30 kg.",
  ]
  expect tab.count(css("#reading, .rescue, .progress .badge")) == 0
  expect tab.is_disabled("Weigh Vinegar now")
}

test "a rescue doesn't count on a lot that isn't approved" {
  tab = started_tab()
  pour_each(tab, ["9000", "8400"])
  expect tab.texts(css(".cause"))
    == ["Vinegar is 200 g short. It needs 4,200 g, and approved lots have 4,000 g."]
}

test "fixing a mistyped reading goes back to the same ingredient and lot" {
  tab = started_tab()
  tab.click("Lot CP-2618")
  pour(tab, "19000")
  tab.click("Fix the last reading")
  tab.click("It was right")
  expect tab.is_visible("Don't pour any more")

  tab.click("Fix the last reading")
  tab.click("Strike it out")
  expect asked(tab) == "Chili paste 9,000 g" and tab.is_checked("Lot CP-2618")
  expect tab.is_visible("40,000 g left") and layers(tab, "poured").is_empty()
}

test "a reading that's struck out isn't asked for as a fresh pour" {
  tab = started_tab()
  pour(tab, "900")
  strike_last(tab)
  expect tab.texts(css(".target p")) == [
    "Type what really went in, and pour only if nothing did. From 8,955 to 9,045 g is on target.",
  ]
}

test "each struck reading is remembered with its lot, until it's entered again" {
  set_time_limit(120s)
  (strikes, interruption) = (each(1..=3), each("none", "another screen", "reload", "new tab"))
  readings: List<(Text, Text, Text)> = [
    ("4,000", "Chili paste", "CP-2618"), ("5,000", "Chili paste", "CP-2611"),
    ("6,000", "Sugar", "GU-0412"),
  ]
  var tab = started_tab()
  for (reading, _, code) in readings {
    tab.click("Lot {code}")
    pour(tab, reading)
  }

  for _ in 0..strikes { strike_last(tab) }
  for next in 3 - strikes..3 {
    match interruption {
      "another screen" => for screen in ["Stock", "Weigh"] { tab.click(screen) }
      "reload" => tab.reload()
      "new tab" => tab = open_tab("/")
      else => {}
    }

    expect tab.is_checked("Lot {readings[next].2}")
    expect not tab.has_text(css(".target p"), "Zero the scale")
    expect tab.texts(css(".to-redo li span"))
      == readings[next..].map(((reading, name, code)) => "{reading} g of {name}, lot {code}")
    pour(tab, readings[next].0)
  }

  expect tab.count(css(".to-redo")) == 0 and tab.has_text(css(".target p"), "Zero the scale")
}

test "a top-up starts from the lot that's already open" {
  tab = started_tab()
  tab.click("Lot CP-2618")
  pour_each(tab, ["9000", "6600"])
  expect asked(tab) == "Top up Chili paste 900 g" and tab.is_checked("Lot CP-2618")
}

test "a fix doesn't strike out a reading that another tab has added meanwhile" {
  tab = started_tab()
  pour(tab, "9000")
  tab.click("Fix the last reading")
  pour(open_tab("/"), "6000")
  tab.click("Strike it out")
  expect tab.is_visible("That has changed in another tab, so nothing was done.")
  expect asked(tab) == "Vinegar 3,000 g"
}

test "a stop that was left open doesn't close a batch that another tab has moved on" {
  tab = started_tab()
  pour(tab, "9000")
  tab.click("Stop the batch")
  pour(open_tab("/"), "6000")
  tab.click("Stop and file its sheet")
  expect tab.is_visible("That has changed in another tab, so nothing was done.")
  expect asked(tab) == "Vinegar 3,000 g"
}

test "stopping a batch leaves its pours out of stock" {
  tab = started_tab()
  tab.click("Cancel the batch")
  tab.click("Start weighing")
  pour(tab, "9000")
  tab.click("Stop the batch")
  tab.click("Keep it")
  expect asked(tab) == "Sugar 6,000 g"

  stop_batch(tab)
  expect tab.address().ends_with("/sheets/1")
  tab.click("Weigh")
  expect tab.is_visible("40,400 g")
}

test "an overpoured top-up is rescued again, and counts what was already in" {
  tab = started_tab()
  tab.click("Lot CP-2618")
  pour_each(tab, ["9000", "6600", "1350"])
  expect tab.texts(css(".rescue h2")) == ["Rescued: 22 kg becomes 23 kg"]
  expect tab.has_text(css(".rescue p"), "Chili paste went 450 g over.")
  expect asked(tab) == "Top up Sugar 300 g"
}

test "a top-up that was struck out on the way to an earlier reading can be entered again" {
  tab = started_tab()
  tab.click("Lot CP-2618")
  pour_each(tab, ["9000", "6600", "900"])
  for _ in 0..2 { strike_last(tab) }

  // The sugar was right after all, so it's now the chili that's 10% over.
  pour(tab, "6000")
  expect tab.texts(css(".to-redo li span")) == ["900 g of Chili paste, lot CP-2618"]
  record_extra(tab, "Chili paste, lot CP-2618 from Ladang Merah", "900")
  expect tab.texts(css(".rescue h2")) == ["Rescued: 20 kg becomes 22 kg"]
  expect asked(tab) == "Top up Sugar 600 g"
}

test "a pour that ran on into a second lot has both lots on its sheet, even if it held the batch" {
  tab = started_tab()
  tab.click("Lot CP-2618")
  pour(tab, "14000")
  expect tab.is_visible("Don't pour any more")
  record_extra(tab, "Chili paste, lot CP-2611 from Ladang Merah", "200")
  expect tab.is_visible("Don't pour any more")

  stop_batch(tab)
  expect rows(tab, ".lot-table", [2, 6]) == ["CP-2618 | 14,000 g", "CP-2611 | 200 g"]
}

test "an extra pour needs a lot that has that much, and a batch that hasn't moved on" {
  tab = started_tab()
  tab.click("More went in")
  expect tab.texts(css("option")) == [
    "Choose a lot",
    "Chili paste, lot CP-2611 from Ladang Merah",
    "Chili paste, lot CP-2618 from Ladang Merah",
    "Sugar, lot GU-0412 from Gula Utara",
    "Vinegar, lot CK-118 from Cuka Seri",
    "Garlic, lot BW-905 from Ladang Merah",
    "Salt, lot GP-77 from Garam Pantai",
    "Chili paste, lot BP-7702 from Borong Pedas (Approval expired)",
    "Vinegar, lot PB-31 from Pasar Borong Jaya (Not on the list)",
  ]
  expect tab.count(css("optgroup[label='Not approved'] option")) == 2
  tab.click("Add to the batch")
  expect tab.texts(css("dialog .alert")) == ["Choose the lot that you poured from."]
  tab.type("From", "Vinegar, lot CK-118 from Cuka Seri")
  expect tab.texts(css("dialog .alert")) == ["Enter whole grams, such as 4500."]
  tab.type("Grams that went in", "4001")
  expect tab.has_text(css("dialog .alert"), "CK-118 has only 4,000 g left.")

  tab.type("Grams that went in", "4000")
  pour(open_tab("/"), "9000")
  tab.click("Add to the batch")
  expect tab.is_visible("That has changed in another tab, so nothing was done.")
  expect layers(tab, "poured").size == 1
}

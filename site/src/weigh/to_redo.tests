// Striking out a mistyped reading, and entering it again.
import test_tabs { BrowserTab, css, open_tab }
import ../steps { asked, layers, pour, pour_each, record_extra, rows, started_tab, strike_last }

with test_tabs

fn listed(tab: BrowserTab) -> List<Text> { tab.texts(css(".to-redo li span")) }

test "entering a struck reading again leaves another lot's on the list" {
  tab = started_tab()
  pour(tab, "400")
  tab.click("Lot CP-2618")
  pour(tab, "5000")
  for _ in 0..2 { strike_last(tab) }
  tab.click("Lot CP-2618")
  pour(tab, "5000")
  expect listed(tab) == ["400 g of Chili paste, lot CP-2611"] and tab.is_checked("Lot CP-2611")
  pour(tab, "4000")
  expect tab.count(css(".to-redo")) == 0

  pour_each(tab, ["6000", "3000", "1600", "400"])
  tab.click("Finish the batch")
  expect rows(tab, ".lot-table", [2, 6])[..2] == ["CP-2618 | 5,000 g", "CP-2611 | 4,000 g"]
  expect tab.texts(css(".total span"))[1] == "20,000 g"
  tab.click("All sheets")
  tab.type("Search", "CP-2611")
  expect tab.texts(css(".archive a")) == ["1 · Sos Cili"]
}

test "a lot's struck readings leave the list in the order that they were poured" {
  tab = started_tab()
  pour_each(tab, ["400", "5000"])
  for _ in 0..2 { strike_last(tab) }

  // The 4,000 g is mistyped a second time.
  pour(tab, "40")
  strike_last(tab)
  pour(tab, "4000")
  expect listed(tab) == ["5,000 g of Chili paste, lot CP-2611"]
}

fn dismiss(tab: BrowserTab, reading: Str) {
  tab.click("None went in: {reading}")
  tab.click("None of it went in")
}

test "a reading that named the wrong lot is listed until the cook says that none of it went in" {
  tab = started_tab()
  pour(tab, "9000")
  strike_last(tab)
  tab.click("Lot CP-2618")
  pour(tab, "9000")
  tab.click("None went in: 9,000 g of Chili paste, lot CP-2611")
  tab.click("Keep it listed")
  expect asked(tab) == "Sugar 6,000 g" and listed(tab) == ["9,000 g of Chili paste, lot CP-2611"]
  dismiss(tab, "9,000 g of Chili paste, lot CP-2611")
  expect tab.count(css(".to-redo")) == 0
  tab.reload()
  expect tab.count(css(".to-redo")) == 0

  pour_each(tab, ["6000", "3000", "1600", "400"])
  tab.click("Finish the batch")
  expect rows(tab, ".lot-table", [2, 6]).filter(row => row.starts_with("CP"))
    == ["CP-2618 | 9,000 g"]
  expect tab.texts(css(".struck del")) == ["9,000 g of Chili paste, lot CP-2611"]
  tab.click("Stock")
  expect rows(tab, ".stock", [2, 5])[..2] == ["CP-2611 | 9,400 g", "CP-2618 | 31,000 g"]
}

test "any one reading can be taken off the list, and an unapproved lot keeps its warning" {
  readings: List<Text> = [
    "400 g of Chili paste, lot CP-2611",
    "3,000 g of Vinegar, lot PB-31",
    "5,000 g of Chili paste, lot CP-2611",
  ]

  tab = started_tab()
  pour(tab, "400")
  record_extra(tab, "Vinegar, lot PB-31 from Pasar Borong Jaya (Not on the list)", "3000")
  record_extra(tab, "Chili paste, lot CP-2611 from Ladang Merah", "5000")
  for _ in 0..3 { strike_last(tab) }
  dismissed = readings[each(0..3)]
  dismiss(tab, dismissed)
  expect listed(tab) == readings.filter(reading => reading != dismissed)
  expect tab.has_text(css("#work > .danger"), "Lot PB-31 may be in this batch")
}

test "the form leaves a lot that none went in from, unless the cook has chosen it" {
  (is_chosen, lot) = each((false, "Lot CP-2618"), (true, "Lot CP-2611"))
  tab = started_tab()
  pour(tab, "400")
  tab.click("Lot CP-2618")
  pour(tab, "5000")
  for _ in 0..2 { strike_last(tab) }
  if is_chosen { tab.click("Lot CP-2611") }
  dismiss(tab, "400 g of Chili paste, lot CP-2611")
  expect tab.is_checked(lot)
}

test "a yes doesn't take a reading off a list that another tab has changed meanwhile" {
  tab = started_tab()
  pour_each(tab, ["400", "5000"])
  for _ in 0..2 { strike_last(tab) }
  tab.click("None went in: 5,000 g of Chili paste, lot CP-2611")
  pour(open_tab("/"), "4000")
  tab.click("None of it went in")
  expect tab.is_visible("That has changed in another tab, so nothing was done.")
  expect listed(tab) == ["5,000 g of Chili paste, lot CP-2611"]
}

test "fixing a mistyped reading goes back to the same ingredient and lot" {
  tab = started_tab()
  tab.click("Lot CP-2618")
  pour(tab, "19000")
  tab.click("Fix the last reading")
  tab.click("It was right")
  expect tab.is_visible("Don't pour any more")

  tab.click("Fix the last reading")
  tab.click("Strike it out")
  expect asked(tab) == "Chili paste 9,000 g" and tab.is_checked("Lot CP-2618")
  expect tab.is_visible("40,000 g left") and layers(tab, "poured").is_empty()
}

test "a reading that's struck out isn't asked for as a fresh pour" {
  tab = started_tab()
  pour(tab, "900")
  strike_last(tab)
  expect tab.texts(css(".target p")) == [
    "Type what really went in, and pour only if nothing did. From 8,955 to 9,045 g is on target.",
  ]
}

test "each struck reading is remembered with its lot, until it's entered again" {
  set_time_limit(120s)
  (strikes, interruption) = (each(1..=3), each("none", "another screen", "reload", "new tab"))
  readings: List<(Text, Text, Text)> = [
    ("4,000", "Chili paste", "CP-2618"), ("5,000", "Chili paste", "CP-2611"),
    ("6,000", "Sugar", "GU-0412"),
  ]
  var tab = started_tab()
  for (reading, _, code) in readings {
    tab.click("Lot {code}")
    pour(tab, reading)
  }

  for _ in 0..strikes { strike_last(tab) }
  for next in 3 - strikes..3 {
    match interruption {
      "another screen" => for screen in ["Stock", "Weigh"] { tab.click(screen) }
      "reload" => tab.reload()
      "new tab" => tab = open_tab("/")
      else => {}
    }

    expect tab.is_checked("Lot {readings[next].2}")
    expect not tab.has_text(css(".target p"), "Zero the scale")
    expect listed(tab)
      == readings[next..].map(((reading, name, code)) => "{reading} g of {name}, lot {code}")
    pour(tab, readings[next].0)
  }

  expect tab.count(css(".to-redo")) == 0 and tab.has_text(css(".target p"), "Zero the scale")
}

test "a top-up that was struck out on the way to an earlier reading can be entered again" {
  tab = started_tab()
  tab.click("Lot CP-2618")
  pour_each(tab, ["9000", "6600", "900"])
  for _ in 0..2 { strike_last(tab) }

  // The sugar was right after all, so it's now the chili that's 10% over.
  pour(tab, "6000")
  expect listed(tab) == ["900 g of Chili paste, lot CP-2618"]
  record_extra(tab, "Chili paste, lot CP-2618 from Ladang Merah", "900")
  expect tab.texts(css(".rescue h2")) == ["Rescued: 20 kg becomes 22 kg"]
  expect asked(tab) == "Top up Sugar 600 g"
}

test "a fix doesn't strike out a reading that another tab has added meanwhile" {
  tab = started_tab()
  pour(tab, "9000")
  tab.click("Fix the last reading")
  pour(open_tab("/"), "6000")
  tab.click("Strike it out")
  expect tab.is_visible("That has changed in another tab, so nothing was done.")
  expect asked(tab) == "Vinegar 3,000 g"
}

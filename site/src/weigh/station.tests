import test_tabs { css, open_tab }
import ../steps { asked, layers, pour, pour_each, started_tab }

with test_tabs

test "a batch is weighed an ingredient at a time, and keeps the readings as they were" {
  tab = started_tab()
  expect tab.texts(css(".target p"))
    == ["Zero the scale, then pour. From 8,955 to 9,045 g is on target."]
  for (ask, reading) in [
    ("Chili paste 9,000 g", "9,045"),
    ("Sugar 6,000 g", "5970"),
    ("Vinegar 3,000 g", "3000"),
    ("Garlic 1,600 g", "1605"),
    ("Salt 400 g", "401"),
  ] {
    expect asked(tab) == ask and tab.is_focused("Scale reading")
    pour(tab, reading)
  }

  expect tab.is_visible("The kettle has 20,021 g, for 59 bottles of 340 g.")
}

test "an overpour inserts a top-up, which runs on into the next lot" {
  tab = started_tab()
  pour_each(tab, ["9000", "6600"])
  expect tab.texts(css(".progress .amount"))
    == ["9,000 / 9,900 g", "6,600 / 6,600 g", "0 / 3,300 g", "0 / 1,760 g", "0 / 440 g"]
  expect tab.texts(css(".progress .badge")) == ["+900 g"]
  expect layers(tab, "poured") == ["228.0 72.0", "175.2 52.8"]
  expect layers(tab, "pouring") == ["168.0 7.2"]
  expect tab.attribute(css(".hatch"), "height") == "175.2"
  expect tab.attribute(css(".mark.target path"), "d") == "M48 124H312L320 124"

  expect asked(tab) == "Top up Chili paste 400 g"
  expect tab.has_text(css(".target p"), "the other 500 g will come from another")
  pour(tab, "400")
  expect asked(tab) == "Top up Chili paste 500 g" and tab.is_checked("Lot CP-2618")
  pour(tab, "500")
  expect asked(tab) == "Vinegar 3,300 g"
}

test "only approved lots are offered, and the cook is warned off the others" {
  tab = started_tab()
  expect tab.texts(css(".lots strong")) == ["CP-2611", "CP-2618"]
  expect tab.texts(css(".lots small"))[0] == "Ladang Merah, halal to Oct 27, 2027"
  expect tab.texts(css(".withheld")) == ["Don't use BP-7702 from Borong Pedas. Approval expired."]
  tab.click("Weigh Vinegar now")
  expect tab.texts(css(".lots strong")) == ["CK-118"]
  expect tab.texts(css(".withheld")) == ["Don't use PB-31 from Pasar Borong Jaya. Not on the list."]
  pour(tab, "3000")
  expect asked(tab) == "Chili paste 9,000 g"
}

test "the page says what a reading will do before it's recorded" {
  tab = started_tab()
  tab.click("Lot CP-2618")
  for (typed, verdict) in [
    ("8954", "46 g to go. You'll be asked for the rest."),
    ("8955", "On target."),
    ("9045", "On target."),
    ("9046", "46 g over. The batch will grow to 20.103 kg."),
    ("12500", "3,500 g over. There's too little approved stock to rescue that."),
    ("14000", "5,000 g over. The kettle is too small to rescue that."),
  ] {
    tab.type("Scale reading", typed)
    expect tab.texts(css(".verdict")) == [verdict] and not tab.is_disabled("Record")
  }
}

// These are at the edges of the sugar's tolerance, the vinegar's stock and the kettle.
test "recording a reading does what the page said that it would" {
  (typed, verdict, outcome) = each(
    ("5969", "31 g to go.", "Top up Sugar 31 g"),
    ("5970", "On target.", "Vinegar 3,000 g"),
    ("6030", "On target.", "Vinegar 3,000 g"),
    ("6031", "will grow to 20.104 kg.", "Rescued: 20 kg becomes 20.104 kg"),
    ("8000", "will grow to 26.667 kg.", "Rescued: 20 kg becomes 26.667 kg"),
    ("8001", "too little approved stock", "Vinegar is 1 g short."),
    ("8969", "too little approved stock", "Vinegar is 485 g short."),
    ("8970", "The kettle is too small", "needs room for 30.002 kg."),
  )

  tab = started_tab()
  pour(tab, "9000")
  tab.type("Scale reading", typed)
  expect tab.has_text(css(".verdict"), verdict)
  tab.click("Record")
  expect tab.texts(css(".rescue h2, .cause, .target h2, .ask")).join(" ").contains(outcome)
}

test "what isn't a reading, or is more than the lot has, isn't recorded" {
  tab = started_tab()
  for typed in ["", "0", "-5", "9.000", "9,5", "abc", "9401"] {
    tab.type("Scale reading", typed)
    expect tab.is_disabled("Record")
    tab.press("enter")
  }

  expect tab.has_text(css(".verdict"), "CP-2611 has only 9,400 g left.")
  expect layers(tab, "poured").is_empty()
}

test "pressing Enter twice records a reading once" {
  tab = started_tab()
  tab.type("Scale reading", "4000")
  tab.press("enter")
  tab.press("enter")
  expect asked(tab) == "Top up Chili paste 5,000 g"
}

test "a batch outlasts a reload, and two tabs weigh the same one" {
  tab = started_tab()
  other = open_tab("/")
  other.type("Scale reading", "9000")
  pour(tab, "9000")
  expect asked(other) == "Sugar 6,000 g" and other.value("Scale reading") == ""

  pour(other, "6000")
  tab.reload()
  expect asked(tab) == "Vinegar 3,000 g"
}

test "the bottles go by what was weighed, and not by the plan" {
  tab = started_tab()
  pour_each(tab, ["9045", "6030", "3000", "1600", "400"])
  expect tab.is_visible("The kettle has 20,075 g, for 60 bottles of 340 g.")
}

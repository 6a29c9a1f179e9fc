import test_tabs { css, open_blank_tab, open_tab, role, wait }
import time
import ../steps {
  add_approval, asked, finished_tab, in_days, make_plain_batch, pour, pour_each, receive, rows,
  save_entry, start_batch, started_tab, withdraw,
}

with test_tabs

test "the list begins with what has run out, or is about to" {
  expect rows(open_tab("/halal"), ".approvals", [1, 2, 3, 5])[..3] == [
    "Chili paste | Borong Pedas | SAMPLE-102 | Approval expired",
    "Vinegar | Cuka Seri | SAMPLE-104 | Ends in 12 days",
    "Tamarind | Asam Kampung | SAMPLE-109 | Approved",
  ]
}

test "an approval is pointed out from 30 days before it ends" {
  tab = open_tab("/halal")
  for (days, status) in [(31, "Approved"), (30, "Ends in 30 days"), (1, "Ends in 1 day")] {
    tab.click("Edit Sugar from Gula Utara")
    tab.type("Last valid day", in_days(days))
    tab.click("Save")
    expect rows(tab, ".approvals", [1, 5]).has("Sugar | {status}")
  }
}

test "an approval that starts tomorrow holds a batch until then, with no reload" {
  tab = started_tab()
  pour_each(tab, ["9000", "6000"])
  tab.click("Halal list")
  tab.click("Edit Vinegar from Cuka Seri")
  tab.type("Valid from", in_days(1))
  tab.click("Save")
  expect rows(tab, ".approvals", [1, 5]).has("Vinegar | Approval not yet valid")

  tab.click("Weigh")
  expect tab.texts(css(".hold .cause"))
    == ["Vinegar is 3,000 g short. It needs 3,000 g, and approved lots have 0 g."]
  tab.click("More went in")
  expect tab.texts(css("optgroup[label='Not approved'] option"))
    .has("Vinegar, lot CK-118 from Cuka Seri (Approval not yet valid)")
  tab.click("Cancel")

  wait(24h)
  expect asked(tab) == "Vinegar 3,000 g" and tab.is_checked("Lot CK-118")
}

test "a lot is offered once its supplier is listed, or its approval renewed" {
  tab = started_tab()
  tab.click("Halal list")
  add_approval(tab, "vinegar", "pasar borong jaya", "H-1", in_days(5))
  tab.click("Edit Chili paste from Borong Pedas")
  tab.type("Last valid day", in_days(5))
  tab.click("Save")

  tab.click("Weigh")
  expect tab.texts(css(".lots strong")) == ["CP-2611", "CP-2618", "BP-7702"]
  tab.click("Weigh Vinegar now")
  expect tab.texts(css(".lots strong")) == ["CK-118", "PB-31"]
}

test "an approval that's half filled in, backward or already there isn't saved" {
  tab = open_tab("/halal")
  for (supplier, certificate, until, why) in [
    ("", "H-1", in_days(5), "Name the ingredient and its supplier."),
    ("cuka seri", "H-1", in_days(5), "That's already on the list. Edit its entry to renew it."),
    ("New", " ", in_days(5), "Enter the certificate's number."),
    ("New", "H-1", "", "Enter both dates."),
    ("New", "H-1", in_days(-5), "The approval can't end before it starts."),
  ] {
    add_approval(tab, "Vinegar", supplier, certificate, until)
    expect tab.texts(css("dialog .alert.danger")) == [why]
    tab.click("Cancel")
  }

  expect rows(tab, ".approvals", [1]).size == 9
}

test "only an approval that has had no lots can be removed" {
  tab = open_tab("/halal")
  add_approval(tab, "Lime", "Typo", "H-1", in_days(5))
  tab.click("Edit Lime from Typo")
  tab.click("Remove from the list")
  expect rows(tab, ".approvals", [1]).size == 9
  tab.click("Edit Vinegar from Cuka Seri")
  expect not tab.is_visible("Remove from the list")
}

test "a withdrawal in another tab takes the chosen lot away, and picks no other" {
  tab = started_tab()
  other = open_tab("/halal")
  other.click("Edit Chili paste from Borong Pedas")
  other.type("Last valid day", in_days(5))
  other.click("Save")
  tab.type("Scale reading", "9000")
  withdraw(other, "Chili paste from Ladang Merah")

  expect tab.texts(css(".lots strong")) == ["BP-7702"] and tab.is_disabled("Record")
  expect tab.is_visible("Choose the lot that you poured from.")
}

test "an edit that was left open can't undo a withdrawal" {
  tab = open_tab("/halal")
  tab.click("Edit Sugar from Gula Utara")
  withdraw(open_tab("/"), "Sugar from Gula Utara")
  tab.click("Save")
  expect rows(tab, ".approvals", [1, 5]).has("Sugar | Approval withdrawn")
}

test "a sheet keeps its certificate, and warns of a later withdrawal" {
  tab = finished_tab()
  expect tab.count(css(".withdrawn")) == 0
  withdraw(tab, "Sugar from Gula Utara")
  tab.click("Edit Sugar from Gula Utara")
  tab.type("Certificate number", "NEW-1")
  tab.click("Save")

  tab.visit("/sheets/1")
  expect rows(tab, ".lot-table", [2, 4])[2] == "GU-0412 | SAMPLE-103"
  expect tab.count(css(".withdrawn")) == 1 and tab.has_text(css(".withdrawn"), "Lot GU-0412")
}

test "a withdrawal outlasts a new certificate, and spares the lots that come after it" {
  is_unticked_later = each(false, true)
  tab = open_tab("/")
  make_plain_batch(tab)
  withdraw(tab, "Sugar from Gula Utara")
  if is_unticked_later {
    save_entry(tab, "Sugar from Gula Utara", "NEW-1", is_withdrawn: true)
  }

  save_entry(tab, "Sugar from Gula Utara", "NEW-1")
  expect rows(tab, ".approvals", [1, 3, 5]).has("Sugar | NEW-1 | Approved")
  tab.click("Stock")
  receive(tab, "Sugar", "Gula Utara", "GU-0500", "10")
  expect rows(tab, ".stock", [2, 4, 5]).filter(row => row.starts_with("GU-"))
    == ["GU-0412 | Approval withdrawn | 44,000 g", "GU-0500 | Approved | 10,000 g"]
  tab.visit("/sheets/1")
  expect tab.has_text(css(".withdrawn"), "Lot GU-0412 is in this batch")

  start_batch(tab, "2")
  pour_each(tab, ["400", "500"])
  expect tab.texts(css(".lots strong")) == ["GU-0500"]
  expect tab.texts(css(".withheld")) == ["Don't use GU-0412 from Gula Utara. Approval withdrawn."]
  pour_each(tab, ["600", "300", "160", "40"])
  tab.click("Finish the batch")
  expect tab.is_visible("In proportion") and tab.count(css(".withdrawn")) == 0
}

test "only a withdrawn entry's form says what a new number will do" {
  tab = open_tab("/halal")
  tab.click("Edit Sugar from Gula Utara")
  expect not tab.has_text(css("dialog"), "withheld for good")
  tab.click("Cancel")
  withdraw(tab, "Sugar from Gula Utara")
  tab.click("Edit Sugar from Gula Utara")
  expect tab.has_text(css("dialog"), "withheld for good")
}

test "receiving a withdrawn product says to enter its new certificate first" {
  tab = open_tab("/")
  withdraw(tab, "Sugar from Gula Utara")
  tab.click("Stock")
  tab.click("Receive a lot")
  tab.type(role(:field, "Ingredient"), "Sugar")
  for (supplier, is_said) in [("Gula Utara", true), ("Someone new", false)] {
    tab.type(role(:field, "Supplier"), supplier)
    expect tab.has_text(css("dialog .alert"), "enter that first") == is_said
  }
}

test "unticking under the same number undoes a withdrawal, and a renewal doesn't bring it back" {
  same_number = each("SAMPLE-103", " sample-103")
  tab = open_tab("/")
  make_plain_batch(tab)
  start_batch(tab, "2")
  withdraw(tab, "Sugar from Gula Utara")
  for certificate in [same_number, "NEW-1"] {
    save_entry(tab, "Sugar from Gula Utara", certificate)
    tab.visit("/sheets/1")
    expect tab.is_visible("In proportion") and tab.count(css(".withdrawn")) == 0
    tab.click("Weigh")
    tab.click("Weigh Sugar now")
    expect tab.texts(css(".lots strong")) == ["GU-0412"]
  }
}

test "a batch warns of a withdrawn lot that's already in the kettle" {
  tab = started_tab()
  pour(tab, "9000")
  withdraw(tab, "Chili paste from Ladang Merah")
  tab.click("Weigh")
  expect tab.has_text(css(".withdrawn"), "Lot CP-2611")
}

test "a batch can be finished after a lot in it is withdrawn, and its sheet warns of that" {
  tab = started_tab()
  pour_each(tab, ["9000", "6000", "3000", "1600", "400"])
  withdraw(tab, "Sugar from Gula Utara")
  tab.click("Weigh")
  tab.click("Finish the batch")
  expect tab.texts(css(".stamp, .figure")) == ["In proportion", "20,000 g", "59 × 340 g"]
  expect tab.texts(css(".sheet .withdrawn")) == [
    "Lot GU-0412 is in this batch, and the approval of Sugar from Gula Utara has since been withdrawn. Ask your halal supervisor before you use the sauce.",
  ]
}

test "fixing a reading from a withdrawn lot keeps the warning, and picks no other lot" {
  tab = started_tab()
  tab.click("Halal list")
  add_approval(tab, "Vinegar", "Pasar Borong Jaya", "H-1", in_days(5))
  tab.click("Weigh")
  pour_each(tab, ["9000", "6000", "300"])
  withdraw(tab, "Vinegar from Cuka Seri")
  tab.click("Weigh")
  expect tab.has_text(css(".withdrawn"), "Lot CK-118 is in this batch")
  tab.click("Fix the last reading")
  expect tab.has_text(css("dialog"), "CK-118 isn't approved today")
  tab.click("Strike it out")
  expect not tab.is_checked("Lot PB-31")
  expect tab.has_text(css(".withdrawn"), "Lot CK-118 may be in this batch")

  tab.click("Lot PB-31")
  pour_each(tab, ["3000", "1600", "400"])
  tab.click("Finish the batch")
  expect tab.has_text(css(".sheet .withdrawn"), "Lot CK-118 may be in this batch")
}

test "an approval ends at midnight in Malaysia, on a page that's been left open" {
  tab = open_blank_tab()
  tab.set_time_zone("Asia/Kuala_Lumpur")
  tab.visit("/")
  tab.click("Start weighing")
  tab.click("Halal list")
  today = time.date(Clock.now() + 8h)
  tab.click("Edit Sugar from Gula Utara")
  tab.type("Last valid day", "{today}")
  tab.click("Save")
  expect tab.is_visible("Ends today")

  tab.click("Weigh")
  midnight = (time.parse("{today}T00:00:00+08:00") else panic("that's a moment")) + 24h
  wait(midnight - Clock.now() - 1s)
  expect asked(tab) == "Chili paste 9,000 g"
  wait(2s)
  expect tab.texts(css(".cause"))
    == ["Sugar is 6,000 g short. It needs 6,000 g, and approved lots have 0 g."]
}

test "an early batch in Malaysia goes by the kitchen's date, while it's still yesterday in UTC" {
  tab = open_blank_tab()
  tab.set_time_zone("Asia/Kuala_Lumpur")
  tab.visit("/halal")
  tab.click("Edit Sugar from Gula Utara")
  tab.type("Valid from", "2027-03-02")
  tab.click("Save")
  tab.click("Weigh")
  expect tab.is_disabled("Start weighing")

  wait((time.parse("2027-03-02T06:00:00+08:00") else panic("that's a moment")) - Clock.now())
  tab.click("Start weighing")
  pour_each(tab, ["9000", "6000", "3000", "1600", "400"])
  tab.click("Finish the batch")
  tab.click("All sheets")
  expect rows(tab, ".archive", [2, 3]) == ["Mar 2, 2027 | As planned"]
}

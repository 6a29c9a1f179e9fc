import ./examples { amend, from_ali, march, noon_on, started_kitchen }
import ./pantry { Approval, Product }

test "a pour names its own lot's supplier, and only that supplier's withdrawal warns of it" {
  var kitchen = started_kitchen()
  from_bala = Product { ingredient: "Chili", supplier: "Bala" }
  approval = Approval { certificate: "H-Bala", valid_from: march(1), valid_until: march(31) }
  kitchen.pantry.set_approval(from_bala, approval)
  kitchen.record(0, 4, 9_000, noon_on(15), :extra)
  current = kitchen.batch else panic("it was started")
  source = Source { lot_id: 4, code: "C3", product: from_bala, approval }
  expect current.pours.map(pour => pour.source) == [source]

  amend(edit kitchen.pantry, from_ali("Chili"), it => it.is_withdrawn = true)
  expect warnings_for(kitchen.pantry, current).is_empty()
  amend(edit kitchen.pantry, from_bala, it => it.is_withdrawn = true)
  expect warnings_for(kitchen.pantry, current)
    == [Warning { source, is_in: true, is_withdrawn: true }]
}

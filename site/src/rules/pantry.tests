import ./examples { amend, from_ali, march, stocked_pantry }

fn codes(lots: [Lot]) -> List<Text> { lots.map(lot => lot.code) }

test "an approval holds on its first and last days, and no others beside them" {
  standings = [9, 10, 20, 21].map(day => stocked_pantry().standing(from_ali("Chili"), march(day)))
  expect standings == [:not_yet_valid, :approved, :approved, :expired]
}

test "a lot that isn't on the list is neither offered nor counted" {
  pantry = stocked_pantry()
  expect codes(pantry.offered("Chili", march(15))) == ["C1", "C2"]
  expect codes(pantry.withheld("Chili", march(15))) == ["C3"]
  expect pantry.stock_of("Chili", march(15), 1) == 15_400
  expect pantry.stock_of("Chili", march(21), 1) == 0
}

test "a supplier's approval doesn't cover its other goods" {
  var pantry = stocked_pantry()
  pantry.receive("G1", from_ali("Gelatin"), 1_000)
  expect pantry.standing(from_ali("Gelatin"), march(15)) == :not_listed
  expect pantry.offered("Gelatin", march(15)).is_empty()
}

test "a withdrawn approval stops its lots, whatever its dates" {
  var pantry = stocked_pantry()
  amend(edit pantry, from_ali("Sugar"), it => it.is_withdrawn = true)
  expect pantry.standing(from_ali("Sugar"), march(15)) == :withdrawn
  expect pantry.offered("Sugar", march(15)).is_empty()
}

test "an empty lot isn't offered" {
  var pantry = stocked_pantry()
  pantry.set_left(0, 0)
  expect codes(pantry.offered("Chili", march(15))) == ["C2"]
}

type Number = first | second | third
type Edit = save(Number, is_withdrawn: Bool) | remove | receive

test "a lot is offered unless its entry is withdrawn, or was when its number changed" (
  edits: List<Edit>,
) {
  var pantry = stocked_pantry(), sugar = from_ali("Sugar")
  var number: Number? = :first, is_ticked = false, usable: List<Text> = ["S1"]
  amend(edit pantry, sugar, it => it.certificate = "first")
  for step, change in edits {
    match change {
      :save(next, is_withdrawn) => {
        if is_ticked and number != next { usable.clear() }
        (number, is_ticked) = (next, is_withdrawn)
        entry = Approval {
          certificate: next.name,
          valid_from: march(1),
          valid_until: march(31),
          is_withdrawn,
        }

        pantry.set_approval(sugar, entry)
      }
      :remove => {
        if is_ticked { usable.clear() }
        (number, is_ticked) = (none, false)
        pantry.set_approval(sugar, none)
      }
      :receive => {
        usable.push("L{step}")
        pantry.receive("L{step}", sugar, 1)
      }
    }

    is_approved = number is not none and not is_ticked
    expect codes(pantry.offered("Sugar", march(15))) == if is_approved { usable } else { [] }
    expect codes(pantry.offered("Chili", march(15))) == ["C1", "C2"]
  }
}

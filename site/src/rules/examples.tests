// Values that the rules' tests share.
import time { Date }
import ./batch { Stamp }
import ./kitchen { Kitchen }
import ./pantry { Approval, Pantry, Product }
import ./recipe { Line, Recipe }
import ./scales { Scale, Scales }

// Half chili, three tenths sugar and a fifth vinegar, to within 1%.
pub fn chili_sauce() -> Recipe {
  Recipe {
    name: "Chili sauce",
    lines: [
      Line { ingredient: "Chili", part: 500, color: :chili },
      Line { ingredient: "Sugar", part: 300, color: :cream },
      Line { ingredient: "Vinegar", part: 200, color: :turmeric },
    ],
    tolerance: 1.0,
    bottle_size: 340,
  }
}

// A scale that shows every gram, for each of a recipe's lines.
pub fn gram_scales(lines: Size) -> List<Scale> { List.filled(lines, Scale.kettle(1)) }

pub fn march(day: Int) -> Date { Date.of(2027, 3, day) else panic("March has no such day") }

pub fn noon_on(day: Int) -> Stamp {
  at = time.parse("{march(day)}T12:00:00+08:00") else panic("that's a moment")
  Stamp { at, day: march(day) }
}

pub fn from_ali(ingredient: Str) -> Product { Product { ingredient, supplier: "Ali" } }

// Ali's three ingredients are approved from 10 to 20 March. Lots 0 and 1 are chili, 2 is sugar and
// 3 is vinegar. Lot 4 is chili from a supplier who isn't on the list.
pub fn stocked_pantry() -> Pantry {
  var pantry = Pantry()
  for ingredient in ["Chili", "Sugar", "Vinegar"] {
    pantry.set_approval(from_ali(ingredient), Approval {
      certificate: "H-{ingredient}",
      valid_from: march(10),
      valid_until: march(20),
    })
  }

  pantry.receive("C1", from_ali("Chili"), 10_400)
  pantry.receive("C2", from_ali("Chili"), 5_000)
  pantry.receive("S1", from_ali("Sugar"), 25_000)
  pantry.receive("V1", from_ali("Vinegar"), 4_500)
  pantry.receive("C3", Product { ingredient: "Chili", supplier: "Bala" }, 9_000)
  pantry
}

// Its kettle holds 25 kg, and is empty.
pub fn idle_kitchen(scales: Scales = Scales {}) -> Kitchen {
  Kitchen { name: "Test", capacity: 25_000, scales, pantry: stocked_pantry() }
}

// It began 20 kg of chili sauce on 15 March.
pub fn started_kitchen() -> Kitchen {
  var started = idle_kitchen()
  started.start(chili_sauce(), 20_000, "Aminah", march(15))
  started
}

pub fn amend(edit pantry: Pantry, product: Product, change: fn(edit Approval)) {
  var entry = copy pantry.approvals[product]
  change(edit entry)
  pantry.set_approval(product, entry)
}

// A made-up kitchen for the first visit. Its dates follow the calendar, so that it always has
// an approval that has run out, one that's about to, and a supplier who isn't on the list.
import time { Date }
import ./rules/kitchen { Kitchen }
import ./rules/pantry { Approval, Grams, Pantry, Product }
import ./rules/proportions { Part }
import ./rules/recipe { Color, Line, Recipe }

pub fn sample_kitchen(today: Date) -> Kitchen {
  Kitchen {
    name: "Dapur Mak Teh",
    capacity: 30_000,
    pantry: sample_pantry(today),
    recipes: [chili_sauce(), rojak_sauce(), spicy_soy_sauce()],
    is_sample: true,
  }
}

// `days_left` is how long the supplier's approval has to run, and none if it has never had one.
data Shelf { ingredient: Text, supplier: Text, days_left: Int?, lots: List<(Text, Grams)> }

fn shelf(ingredient: Str, supplier: Str, days_left: Int?, lots: List<(Text, Grams)>) -> Shelf {
  Shelf { ingredient, supplier, days_left, lots }
}

fn sample_pantry(today: Date) -> Pantry {
  shelves = [
    shelf("Chili paste", "Ladang Merah", 240, [("CP-2611", 9_400), ("CP-2618", 40_000)]),
    shelf("Chili paste", "Borong Pedas", -9, [("BP-7702", 15_000)]),
    shelf("Sugar", "Gula Utara", 410, [("GU-0412", 50_000)]),
    shelf("Vinegar", "Cuka Seri", 12, [("CK-118", 4_000)]),
    shelf("Vinegar", "Pasar Borong Jaya", none, [("PB-31", 10_000)]),
    shelf("Garlic", "Ladang Merah", 240, [("BW-905", 12_000)]),
    shelf("Salt", "Garam Pantai", 520, [("GP-77", 10_000)]),
    shelf("Palm sugar", "Gula Utara", 410, [("GM-230", 30_000)]),
    shelf("Tamarind", "Asam Kampung", 150, [("AJ-56", 14_000)]),
    shelf("Soy sauce", "Kicap Bintang", 300, [("KB-4410", 45_000)]),
  ]

  var stocked = Pantry()
  for i, stock in shelves {
    product = Product { ingredient: stock.ingredient, supplier: stock.supplier }
    for (code, grams) in stock.lots { stocked.receive(code, product, grams) }
    days_left = stock.days_left else continue
    stocked.set_approval(product, Approval {
      certificate: "SAMPLE-{101 + i}",
      valid_from: today.plus_days(days_left - 730) else today,
      valid_until: today.plus_days(days_left) else today,
    })
  }

  stocked
}

fn line(ingredient: Str, part: Part, color: Color) -> Line { Line { ingredient, part, color } }

fn chili_sauce() -> Recipe {
  lines: List<Line> = [
    line("Chili paste", 4_500, :chili),
    line("Sugar", 3_000, :cream),
    line("Vinegar", 1_500, :turmeric),
    line("Garlic", 800, :shallot),
    line("Salt", 200, :salt),
  ]

  Recipe { name: "Sos Cili", lines, tolerance: 0.5, bottle_size: 340 }
}

fn rojak_sauce() -> Recipe {
  lines: List<Line> = [
    line("Palm sugar", 2_400, :turmeric),
    line("Tamarind", 1_300, :tamarind),
    line("Soy sauce", 900, :soy),
    line("Chili paste", 400, :chili),
  ]

  Recipe { name: "Kuah Rojak", lines, tolerance: 1.0, bottle_size: 250 }
}

fn spicy_soy_sauce() -> Recipe {
  lines: List<Line> = [
    line("Soy sauce", 3_500, :soy),
    line("Chili paste", 750, :chili),
    line("Sugar", 500, :cream),
    line("Garlic", 250, :shallot),
  ]

  Recipe { name: "Kicap Pedas", lines, tolerance: 0.5, bottle_size: 300 }
}

// Values that the rules' tests share.
import ./recipe { Line, Recipe }

// Half chili, three tenths sugar and a fifth vinegar, to within 1%.
pub fn chili_sauce() -> Recipe {
  Recipe {
    name: "Chili sauce",
    lines: [
      Line { ingredient: "Chili", part: 500, color: :chili },
      Line { ingredient: "Sugar", part: 300, color: :cream },
      Line { ingredient: "Vinegar", part: 200, color: :turmeric },
    ],
    tolerance: 1.0,
    bottle_size: 340,
  }
}

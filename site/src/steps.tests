// Steps that the page tests share. They start from the sample kitchen, whose kettle holds 30 kg.
// 20 kg of its Sos Cili is 9,000 g of chili paste, 6,000 g of sugar, 3,000 g of vinegar, 1,600 g of
// garlic and 400 g of salt, each to within 0.5%.
import test_tabs { BrowserTab, css }

// Returns each row of a table, with " | " between its cells.
pub fn rows(tab: BrowserTab, table: Str, width: Size) -> List<Text> {
  tab.texts(css("{table} tbody td")).chunks(width).map(cells => cells.join(" | "))
}

import ./examples { chili_sauce, gram_scales }

test "a pour at the edge of the tolerance leaves the batch alone, and a gram more rescales it" {
  expect chili_sauce().size_after(20_000, [10_100, 0, 0], gram_scales(3)) == 20_000
  expect chili_sauce().size_after(20_000, [10_101, 0, 0], gram_scales(3)) == 20_202
}

test "a rescue leaves an earlier pour within its tolerance" {
  recipe = Recipe { ..chili_sauce(), tolerance: 0.0 }

  // Chili needs 2,004 g. The gram of vinegar that was let through would need 2,005 g for its share.
  expect recipe.size_after(2_000, [1_002, 0, 401], gram_scales(3)) == 2_004
}

test "an ingredient is asked for until it's within the tolerance, and then up to its target" {
  portions = chili_sauce().portions(20_000, [9_900, 5_939, 0], gram_scales(3))
  expect portions.map(portion => portion.due()) == [0, 61, 4_000]
}

test "an ingredient can't be in a recipe twice" {
  lines = chili_sauce().lines
  expect has_no_repeats(lines)
  expect not has_no_repeats(lines + [lines[0]])
}

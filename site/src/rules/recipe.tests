import ./examples { chili_sauce }

test "a pour at the edge of the tolerance leaves the batch alone, and a gram more rescales it" {
  expect chili_sauce().size_after(20_000, [10_100, 0, 0]) == 20_000
  expect chili_sauce().size_after(20_000, [10_101, 0, 0]) == 20_202
}

test "a rescale makes room for an earlier pour that was a little over" {
  recipe = Recipe { ..chili_sauce(), tolerance: 0.0 }

  // Chili needs 2,004 g, but the gram of vinegar that was let through needs 2,005 g.
  expect recipe.size_after(2_000, [1_002, 0, 401]) == 2_005
}

test "an ingredient is asked for until it's within the tolerance, and then up to its target" {
  portions = chili_sauce().portions(20_000, [9_900, 5_939, 0])
  expect portions.map(portion => portion.due()) == [0, 61, 4_000]
}

test "an ingredient can't be in a recipe twice" {
  lines = chili_sauce().lines
  expect has_no_repeats(lines)
  expect not has_no_repeats(lines + [lines[0]])
}

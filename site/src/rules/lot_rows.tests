import ./examples { amend, from_ali, noon_on, started_kitchen }
import ./kitchen { Kitchen }

fn listed(kitchen: Kitchen) -> List<Text> {
  current = kitchen.batch else panic("it was started")
  lot_rows(current).map(row => "{row.lot} {row.certificate} {row.weight}")
}

test "the rows are in the recipe's order, and leave out what was struck out" {
  var weighed = started_kitchen()
  expect listed(weighed).is_empty()
  for (line, lot_id, grams) in [
    (2, 3, 4_000), (0, 1, 5_000), (0, 0, 2_000), (0, 0, 3_000), (1, 2, 60),
  ] {
    weighed.record(line, lot_id, grams, noon_on(15), :extra)
  }

  weighed.strike_last()
  expect listed(weighed) == ["C2 H-Chili 5000", "C1 H-Chili 5000", "V1 H-Vinegar 4000"]
}

test "a lot that's poured under two certificates has a row for each" {
  var weighed = started_kitchen()
  weighed.record(0, 0, 4_000, noon_on(15), :extra)
  amend(edit weighed.pantry, from_ali("Chili"), it => it.certificate = "H-New")
  weighed.record(0, 0, 6_000, noon_on(15), :extra)
  expect listed(weighed) == ["C1 H-Chili 4000", "C1 H-New 6000"]
}

import json
import ./examples { chili_sauce, from_ali, march, noon_on }
import ./sheet { Sheet }

fn pour(edit batch: Batch, line: Size, lot_id: Size, grams: Grams) {
  source = Source {
    lot_id,
    code: "L{lot_id}",
    product: from_ali(batch.recipe.lines[line].ingredient),
    approval: Approval { certificate: "H", valid_from: march(1), valid_until: march(31) },
  }

  stamp = noon_on(15)
  if not is_allowed(batch.recipe, line, source, stamp.day) { panic("the lot isn't approved") }
  batch.add(line, source, grams, stamp)
}

// Sugar is overpoured by 10%, and the chili's top-up comes from two lots.
fn rescued_batch() -> Batch {
  var batch = Batch(1, chili_sauce(), 20_000, "Aminah", Scales {})
  pour(edit batch, 0, 0, 10_000)
  pour(edit batch, 1, 2, 6_600)
  pour(edit batch, 0, 0, 400)
  pour(edit batch, 0, 1, 600)
  batch
}

test "a batch adds up by ingredient and by lot" {
  batch = rescued_batch()
  expect batch.weight() == 17_600
  expect batch.poured() == [11_000, 6_600, 0]
  expect batch.grams_by_lot().map((source, grams) => "{source.code} {grams}")
    == ["L0 10400", "L2 6600", "L1 600"]
}

test "a batch remembers which pour rescaled it" {
  sheet = Sheet { batch: rescued_batch(), closed: noon_on(15), outcome: :stopped("") }
  expect [0, 1, 2, 3].map(i => sheet.size_after(i)) == [20_000, 22_000, 22_000, 22_000]
}

test "the tolerance is measured from the rescaled targets" {
  var batch = rescued_batch()
  pour(edit batch, 2, 3, 4_444)
  expect batch.size() == 22_000
}

test "striking out an overpour takes back its rescale, and keeps it on the record" {
  var batch = rescued_batch()
  for _ in 0..3 { _ = batch.strike_last() }
  expect batch.size() == 20_000 and batch.weight() == 10_000
  expect batch.struck.map(pour => pour.grams) == [600, 400, 6_600]
}

data SavedPour is Json { grams: Int }
data SavedBatch is Json { to_redo: List<SavedPour> }

test "the readings to enter again are earliest first, but are saved with the earliest last" {
  var batch = rescued_batch()
  for _ in 0..3 { _ = batch.strike_last() }
  expect batch.to_redo().map(pour => pour.grams) == [6_600, 400, 600]

  saved = json.encode(batch)
  expect json.decode<SavedBatch>(saved).to_redo.map(pour => pour.grams) == [600, 400, 6_600]
  expect json.decode<Batch>(saved) == batch
}

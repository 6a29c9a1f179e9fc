import json
import ./backup { read_backup }
import ./examples {
  amend, chili_sauce, from_ali, idle_kitchen, march, noon_on, started_kitchen, stocked_pantry,
}

fn lots_left(kitchen: Kitchen) -> List<Size> { kitchen.pantry.lots.map(lot => lot.left) }

test "a batch only starts if it fits the kettle and the approved stock, and can be weighed" {
  var kitchen = idle_kitchen()
  expect kitchen.start(chili_sauce(), 22_600, "", march(15)) fails Refusal.on_hold
  expect kitchen.start(chili_sauce(), 20_000, "", march(21)) fails Refusal.on_hold
  expect kitchen.start(chili_sauce(), 20, "", march(15)) fails Refusal.too_small
  kitchen.start(chili_sauce(), 22_500, "", march(15))
  expect kitchen.start(chili_sauce(), 1_000, "", march(15)) fails Refusal.kettle_in_use
}

test "the largest batch is set by the kettle or by the scarcest ingredient" {
  var kitchen = idle_kitchen()
  for lot_id in 0..4 { kitchen.pantry.set_left(lot_id, 50_000) }
  expect kitchen.largest_size(chili_sauce(), march(15)) == 24_700
  kitchen.pantry.set_left(3, 1_000)
  expect kitchen.largest_size(chili_sauce(), march(15)) == 5_000
}

test "a rescued batch ends on a sheet, and its grams have left their lots" {
  var kitchen = started_kitchen()
  for (line, lot_id, grams) in [(0, 0, 10_000), (1, 2, 6_600), (0, 0, 400), (0, 1, 600)] {
    kitchen.record(line, lot_id, grams, noon_on(15), :extra)
  }

  expect kitchen.finish(noon_on(15)) fails Refusal.unfinished
  kitchen.record(2, 3, 4_400, noon_on(15), :extra)
  kitchen.finish(noon_on(15))
  expect lots_left(kitchen) == [0, 4_400, 18_400, 100, 9_000]
  expect kitchen.sheets.map(sheet => sheet.batch.weight()) == [22_000]
  expect kitchen.batch is none and kitchen.next_number == 2
}

test "a batch grows from its latest size, and shrinks back a reading at a time" {
  var kitchen = started_kitchen(), sizes = List<Size?>()

  // The chili is within its tolerance of 22 kg's target, though not of the planned one.
  for (line, lot_id, grams) in [(1, 2, 6_600), (0, 0, 10_400), (0, 1, 700), (2, 3, 4_500)] {
    kitchen.record(line, lot_id, grams, noon_on(15), :extra)
    sizes.push(kitchen.batch?.size())
  }

  for _ in 0..4 {
    kitchen.strike_last()
    sizes.push(kitchen.batch?.size())
  }

  expect sizes == [22_000, 22_000, 22_000, 22_500, 22_000, 22_000, 22_000, 20_000]
  expect kitchen.pantry == stocked_pantry()
  expect kitchen.strike_last() fails Refusal.kettle_empty
}

test "a reading is refused for the wrong lot, or for more than the lot has" {
  var kitchen = started_kitchen()
  expect kitchen.record(0, 4, 100, noon_on(15), :extra) fails Refusal.lot_not_offered
  expect kitchen.record(0, 2, 100, noon_on(15), :extra) fails Refusal.lot_not_offered
  expect kitchen.record(0, 1, 5_001, noon_on(15), :extra) fails Refusal.more_than_lot
  expect kitchen.record(3, 0, 100, noon_on(15), :extra) fails Refusal.lot_not_offered
}

test "an unapproved reading is refused for an approved lot, another ingredient or too much" {
  var kitchen = started_kitchen()
  expect kitchen.record(0, 0, 100, noon_on(15), :unapproved_extra) fails Refusal.lot_is_approved
  expect kitchen.record(1, 4, 100, noon_on(15), :unapproved_extra) fails Refusal.lot_not_offered
  expect kitchen.record(0, 4, 9_001, noon_on(15), :unapproved_extra) fails Refusal.more_than_lot
}

test "a batch in proportion isn't finished while a reading from an unapproved lot stands" {
  var kitchen = started_kitchen()
  for (line, lot_id, grams) in [(0, 0, 10_000), (1, 2, 6_000), (2, 3, 4_000)] {
    kitchen.record(line, lot_id, grams, noon_on(15), :extra)
  }

  kitchen.record(2, 3, 1, noon_on(21), :unapproved_extra)
  amend(edit kitchen.pantry, from_ali("Vinegar"), it => it.valid_until = march(31))
  kitchen.record(2, 3, 1, noon_on(21), :extra)
  for _ in 0..2 {
    expect kitchen.finish(noon_on(21)) fails Refusal.unfinished
    kitchen.strike_last()
  }

  kitchen.finish(noon_on(21))
}

test "a held batch takes more readings, until it's past the largest kettle" {
  var kitchen = started_kitchen()
  kitchen.pantry.receive("C4", from_ali("Chili"), 2_000_000)
  kitchen.record(0, 5, 2_000_000, noon_on(15), :extra)
  kitchen.record(1, 2, 1, noon_on(15), :extra)
  expect kitchen.record(1, 2, 1, noon_on(15), :extra) fails Refusal.past_any_kettle
}

test "the second lot of one pour is recorded, though the first was enough" {
  var kitchen = started_kitchen()
  kitchen.record(0, 0, 10_400, noon_on(15), :extra)
  kitchen.record(0, 1, 200, noon_on(15), :extra)
  expect kitchen.batch?.weight() == 10_600 and kitchen.batch?.size() == 21_200
}

test "an approval that runs out in the middle of a batch holds it until it's renewed" {
  var kitchen = started_kitchen()
  kitchen.record(0, 0, 10_000, noon_on(20), :extra)
  expect kitchen.batch is some(held) and kitchen.weighing(held, march(21)).advice().is_held()
  expect kitchen.record(1, 2, 6_000, noon_on(21), :extra) fails Refusal.lot_not_offered
  for ingredient in ["Sugar", "Vinegar"] {
    amend(edit kitchen.pantry, from_ali(ingredient), it => it.valid_until = march(31))
  }

  kitchen.record(1, 2, 6_000, noon_on(21), :extra)
}

test "a stopped batch keeps its lots used, and one that never began leaves no sheet" {
  var kitchen = started_kitchen()
  kitchen.stop("", noon_on(15))
  expect kitchen == idle_kitchen()

  kitchen = started_kitchen()
  kitchen.record(1, 2, 9_000, noon_on(15), :extra)
  kitchen.stop("Too sweet", noon_on(15))
  expect kitchen.sheets.map(sheet => sheet.outcome) == [:stopped("Too sweet")]
  expect lots_left(kitchen) == [10_400, 5_000, 16_000, 4_500, 9_000]
}

test "a batch whose only reading was struck out still leaves a sheet" {
  var kitchen = started_kitchen()
  kitchen.record(1, 2, 9_000, noon_on(15), :extra)
  kitchen.strike_last()
  kitchen.stop("", noon_on(15))
  expect kitchen.sheets.map(sheet => sheet.batch.struck.map(pour => pour.grams)) == [[9_000]]
  expect kitchen.next_number == 2 and kitchen.pantry == stocked_pantry()
}

type Slip = Int where -300 <= it <= 300
type Move = pour(Slip) | unapproved | strike | stop | next_day

// Pours what's asked for, give or take `slip`, or finishes the batch or starts the next.
fn carry_on(edit kitchen: Kitchen, slip: Slip, day: Int) {
  current = kitchen.batch else return kitchen.start(chili_sauce(), 4_000, "", march(day))
  :add(due) =
    kitchen.weighing(current, march(day)).advice() else return kitchen.finish(noon_on(day))
  line = due.find_where(grams => grams > 0) else panic("something is due")
  lot = kitchen.pantry.offered(current.recipe.lines[line].ingredient, march(day))[0]
  kitchen.record(line, lot.id, (due[line] + slip).clamp(1, lot.left), noon_on(day), :extra)
}

fn kitchen_after(moves: [Move]) -> Kitchen {
  var kitchen = idle_kitchen(), day = 18
  for move in moves {
    _ = {
      match move {
        :pour(slip) => carry_on(edit kitchen, slip, day)
        :unapproved => kitchen.record(0, 4, 70, noon_on(day), :unapproved_extra)
        :strike => kitchen.strike_last()
        :stop => kitchen.stop("", noon_on(day))
        :next_day => day = min(day + 1, 31)
      }
    } catch _ {}
  }

  kitchen
}

test "a backup of the kitchen is never refused" (moves: List<Move>) {
  kitchen = kitchen_after(moves)
  expect read_backup(json.encode(kitchen)) == kitchen
}

test "a backup is refused if it has a bottled sheet with an unapproved lot" {
  (move, is_read) = each((Move.pour(0), true), (Move.unapproved, false))
  text = json.encode(kitchen_after([:pour(0), move, :stop]))
  forged = text.replace(`{"stopped":""}`, `"bottled"`)
  expect read_backup(text) is not none and (read_backup(forged) is not none) == is_read
}

test "every gram that leaves a lot is in the kettle or on a sheet" (moves: List<Move>) {
  kitchen = kitchen_after(moves)
  var left = lots_left(kitchen), batches = kitchen.sheets.map(sheet => sheet.batch)
  if kitchen.batch is some(current) { batches.push(current) }
  for made in batches {
    for source, grams in made.grams_by_lot() { left[source.lot_id] += grams }
  }

  expect left == lots_left(idle_kitchen())
}

type ChiliLot = Int where 0 <= it <= 1
type Scoop = Int where 1 <= it <= 500
type Count = Int where 0 <= it <= 5_000
type Chore = scoop(ChiliLot, Scoop) | count(ChiliLot, Count) | strike

test "a lot has its last count, less the readings since that still stand" (chores: List<Chore>) {
  var kitchen = started_kitchen(), counts = lots_left(kitchen)
  var since: List<List<Int>> = [[], []]
  for chore in chores {
    _ = {
      match chore {
        :scoop(id, grams) => {
          kitchen.record(0, id, grams, noon_on(15), :extra)
          since[id].push(grams)
        }
        :count(id, grams) => {
          kitchen.recount(copy kitchen.pantry.lots[id], grams)
          (counts[id], since[id]) = (grams, [])
        }
        :strike => {
          id = kitchen.batch?.pours.last()?.source.lot_id else 0
          kitchen.strike_last()
          _ = since[id].pop()
        }
      }
    } catch _ {}

    for id in 0..2 {
      expect kitchen.pantry.lots[id].left == counts[id] - since[id].sum()
    }
  }
}

import json
import ./backup { read_backup }
import ./batch { Batch }
import ./examples { chili_sauce, march, noon_on, stocked_pantry }
import ./kitchen { Kitchen, Refusal }
import ./proportions { targets }
import ./recipe { Tolerance }

fn kitchen_with(scales: Scales) -> Kitchen {
  Kitchen { name: "Test", capacity: 25_000, scales, pantry: stocked_pantry() }
}

test "only a reading from the scale has to be whole steps" {
  var kitchen = kitchen_with(Scales { kettle_step: 10 })
  kitchen.start(chili_sauce(), 20_000, "", march(15))
  expect kitchen.record(0, 0, 2_255, noon_on(15), is_from_scale: true) fails Refusal.not_whole_steps
  kitchen.record(0, 0, 2_255, noon_on(15))
  expect kitchen.batch?.weight() == 2_255 and kitchen.pantry.lots[0].left == 8_145
}

test "a backup is refused if it has scales that couldn't be entered" {
  (saved, forged) = each(
    (`"kettle_step":20`, `"kettle_step":25`),
    (`"step":5`, `"step":0`),
    (`"step":5`, `"step":20`),
    (`"most":1600`, `"most":1602`),
    (`"most":1600`, `"most":95`),
  )

  text = json.encode(kitchen_with(Scales {
    kettle_step: 20,
    small: SmallScale { step: 5, most: 1_600 },
  }))

  expect read_backup(text) is not none and read_backup(text.replace(saved, forged)) is none
}

// The slow, plain way to find an ask: add a step for as long as that comes nearer to the target,
// and the scale and the lot allow it.
fn ask_by_counting(batch: Batch, line: Size, lot_left: Size) -> Int {
  var step: Int = batch.scales.kettle_step, limit: Int = lot_left
  if batch.scales.small is some(small)
      and targets(batch.recipe.parts(), batch.planned)[line] <= small.most {
    (step, limit) = (small.step, min(limit, small.most))
  }

  target = targets(batch.recipe.parts(), batch.size())[line]
  missing = target - batch.poured()[line]
  tolerance = batch.recipe.lines[line].tolerance else batch.recipe.tolerance
  if missing <= step or missing * 1000 <= target * tolerance.units { return 0 }

  var ask = 0
  while ask + step <= limit and (missing - ask - step).abs() < (missing - ask).abs() { ask += step }

  ask
}

type StepIndex = Int where 0 <= it <= 6
type Hundreds = Int where 1 <= it <= 60
type Planned = Int where 2_500 <= it <= 15_000
type Spill = Int where 1 <= it <= 4_000

test "after any spill that doesn't hold it, a batch is finished by pouring what's asked" (
  coarse: StepIndex,
  fine: StepIndex,
  hundreds: Hundreds,
  own: [Tolerance?; 3],
  planned: Planned,
  spills: [Spill?; 4],
) {
  small = if fine < coarse {
    some(SmallScale { step: all_steps[fine], most: 100 * hundreds })
  } else {
    none
  }

  var kitchen = kitchen_with(Scales { kettle_step: all_steps[coarse], small })
  var recipe = chili_sauce()
  for i, tolerance in own { recipe.lines[i].tolerance = tolerance }
  kitchen.start(recipe, planned, "", march(15))
  for lot_id, line in [0, 0, 1, 2] {
    if spills[lot_id] is some(grams) { kitchen.record(line, lot_id, grams, noon_on(15)) }
  }

  spilled = copy (kitchen.batch else panic("it was started"))
  if kitchen.weighing(spilled, march(15)).advice().is_held() { return }
  loop {
    current = copy (kitchen.batch else panic("it was started"))
    weighing = kitchen.weighing(current, march(15))
    expect weighing.size == spilled.size() and current.weight() <= 25_000
    :add(due) = weighing.advice() else break
    line = due.find_where(grams => grams > 0) else panic("something is due")
    portion = weighing.portions()[line]
    lot = kitchen.pantry.weighable(
      recipe.lines[line].ingredient,
      march(15),
      portion.scale.step(),
    )[0]
    expect portion.ask(lot.left) == ask_by_counting(current, line, lot.left)
    kitchen.record(line, lot.id, portion.ask(lot.left), noon_on(15), is_from_scale: true)
  }

  kitchen.finish(noon_on(15))
  for line in 0..3 {
    expect ask_by_counting(kitchen.sheets[0].batch, line, 25_000) == 0
  }
}

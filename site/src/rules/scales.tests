import json
import ./backup { read_backup }
import ./batch { Batch }
import ./examples { chili_sauce, idle_kitchen, march, noon_on }
import ./kitchen { Refusal }
import ./proportions { targets }
import ./recipe { Scrap, Tolerance }

test "only a reading from the scale has to be whole steps" {
  var kitchen = idle_kitchen(scales: Scales { kettle_step: 10 })
  kitchen.start(chili_sauce(), 20_000, "", march(15))
  expect kitchen.record(0, 0, 2_255, noon_on(15), :from_scale) fails Refusal.not_whole_steps
  kitchen.record(0, 0, 2_255, noon_on(15), :extra)
  expect kitchen.batch?.weight() == 2_255 and kitchen.pantry.lots[0].left == 8_145
}

test "a backup is refused if it has scales that couldn't be entered" {
  (saved, forged) = each(
    (`"kettle_step":20`, `"kettle_step":25`),
    (`"step":5`, `"step":0`),
    (`"step":5`, `"step":20`),
    (`"most":1600`, `"most":1602`),
    (`"most":1600`, `"most":95`),
  )

  text = json.encode(idle_kitchen(scales: Scales {
    kettle_step: 20,
    small: SmallScale { step: 5, most: 1_600 },
  }))

  expect read_backup(text) is not none and read_backup(text.replace(saved, forged)) is none
}

// The slow, plain way to find an ask: add a step for as long as that comes nearer to the target,
// and the scale and the lot allow it. Then count the steps that are left in the lot as its scrap.
fn ask_by_counting(batch: Batch, line: Size, lot_left: Size, largest_scrap: Int) -> Int {
  var step: Int = batch.scales.kettle_step, limit: Int = lot_left
  if batch.scales.small is some(small)
      and targets(batch.recipe.parts(), batch.planned)[line] <= small.most {
    (step, limit) = (small.step, min(limit, small.most))
  }

  target = targets(batch.recipe.parts(), batch.size())[line]
  missing = target - batch.poured()[line]
  tolerance = batch.recipe.lines[line].tolerance else batch.recipe.tolerance
  if missing <= step or missing * 1000 <= target * tolerance.units { return 0 }

  var ask = 0
  while ask + step <= limit and (missing - ask - step).abs() < (missing - ask).abs() { ask += step }

  var scrap = 0
  while ask + scrap + step <= lot_left { scrap += step }

  over = ask + scrap - missing
  is_on_target = over <= step or over * 1000 <= target * tolerance.units
  if scrap <= largest_scrap and is_on_target and ask + scrap <= limit { ask + scrap } else { ask }
}

type StepIndex = Int where 0 <= it <= 6
type Hundreds = Int where 1 <= it <= 60
type Planned = Int where 2_500 <= it <= 15_000
type Spill = Int where 1 <= it <= 4_000
type Leftover = Int where 0 <= it <= 150

test "after any spill that doesn't hold it, a batch is finished by pouring what's asked" (
  coarse: StepIndex,
  fine: StepIndex,
  hundreds: Hundreds,
  own: [Tolerance?; 3],
  planned: Planned,
  spills: [Spill?; 4],
  largest_scrap: Scrap,
  leftovers: [Leftover?; 3],
) {
  small = if fine < coarse {
    some(SmallScale { step: all_steps[fine], most: 100 * hundreds })
  } else {
    none
  }

  var kitchen = idle_kitchen(scales: Scales { kettle_step: all_steps[coarse], small })
  kitchen.largest_scrap = largest_scrap
  var recipe = chili_sauce()
  for i, tolerance in own { recipe.lines[i].tolerance = tolerance }
  kitchen.start(recipe, planned, "", march(15))
  for lot_id, line in [0, 0, 1, 2] {
    if spills[lot_id] is some(grams) { kitchen.record(line, lot_id, grams, noon_on(15), :extra) }
  }

  spilled = copy (kitchen.batch else panic("it was started"))

  // A lot would seldom come this close to what's due by chance.
  for line, portion in kitchen.weighing(spilled, march(15)).portions() {
    if leftovers[line] is some(grams) {
      kitchen.pantry.set_left([0, 2, 3][line], portion.due() + grams)
    }
  }

  if kitchen.weighing(spilled, march(15)).advice().is_held() { return }
  loop {
    current = copy (kitchen.batch else panic("it was started"))
    weighing = kitchen.weighing(current, march(15))
    expect weighing.size == spilled.size() and current.weight() <= 25_000
    :add(due) = weighing.advice() else break
    line = due.find_where(grams => grams > 0) else panic("something is due")
    portion = weighing.portions()[line]
    lot = kitchen.pantry.weighable(
      recipe.lines[line].ingredient,
      march(15),
      portion.scale.step(),
    )[0]
    ask = portion.ask(lot.left, largest_scrap)
    expect ask == ask_by_counting(current, line, lot.left, largest_scrap)
    kitchen.record(line, lot.id, ask, noon_on(15), :from_scale)
  }

  kitchen.finish(noon_on(15))
  for line in 0..3 {
    expect ask_by_counting(kitchen.sheets[0].batch, line, 25_000, largest_scrap) == 0
  }
}

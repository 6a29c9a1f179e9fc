import ./examples { chili_sauce, gram_scales }
import ./recipe { Line }

// A 20 kg batch in a 25 kg kettle, which wants 10 kg of chili, 6 kg of sugar and 4 kg of vinegar.
fn empty_kettle(stock: List<Size> = [50_000, 50_000, 50_000]) -> Weighing {
  Weighing {
    recipe: chili_sauce(),
    scales: gram_scales(3),
    size: 20_000,
    poured: [0, 0, 0],
    stock,
    capacity: 25_000,
  }
}

test "a batch that's poured on target is complete" {
  start = empty_kettle()
  expect start.advice() == :add([10_000, 6_000, 4_000])
  expect start.after(0, 10_000).after(1, 6_060).after(2, 3_960).advice() == :complete
}

test "an overpour tops up what's in, and raises what's to come" {
  rescued = empty_kettle().after(0, 10_000).after(1, 6_600)
  expect rescued.size == 22_000
  expect rescued.advice() == :add([1_000, 0, 4_400])
}

test "a top-up that's overpoured is rescued in its turn" {
  rescued = empty_kettle().after(0, 10_000).after(1, 6_600).after(0, 1_500)
  expect rescued.size == 23_000
  expect rescued.advice() == :add([0, 300, 4_600])
}

test "a rescue has to fit the kettle, with room for the tolerance" {
  // 7,448 g of sugar makes 24,827 g. The chili and vinegar to come may be 124 and 49 g over.
  expect empty_kettle().after(1, 7_448).room_needed() == 25_000
  expect empty_kettle().after(1, 7_448).advice() is :add(_)
  expect empty_kettle().after(1, 7_449).advice() == :kettle_too_small
  expect empty_kettle().rescue_limit(1) == 7_448
}

test "an ingredient that's done takes up only what was poured, whether that's under or over" {
  // The sugar and vinegar to come may be 60 and 40 g over.
  for (chili, room) in [(9_900, 20_000), (10_100, 20_200)] {
    weighing = empty_kettle().after(0, chili)
    expect weighing.room_needed() == room
    expect Weighing { ..weighing, capacity: room }.advice() == :add([0, 6_000, 4_000])
    expect Weighing { ..weighing, capacity: room - 1 }.advice() == :kettle_too_small
  }
}

test "a rescue has to be in stock, even for an ingredient that's still to come" {
  start = empty_kettle(stock: [50_000, 50_000, 4_400])
  expect start.after(1, 6_600).advice() == :add([11_000, 0, 4_400])
  expect start.after(1, 6_630).advice() == :stock_too_low
  expect start.after(1, 6_630).shortfall(2) == 20
  expect start.rescue_limit(1) == 6_600
}

test "the most lopsided recipe survives the worst overpour" {
  lines = List.filled_by(24, i => Line {
    ingredient: "{i}",
    part: if i == 0 { 1 } else { 100_000 },
    color: :salt,
  })

  start = Weighing {
    recipe: Recipe { ..chili_sauce(), lines, tolerance: 5.0 },
    scales: gram_scales(24),
    size: 1_000_000,
    poured: List.filled(24, 0),
    stock: List.filled(24, 9_000_000),
    capacity: 2_000_000,
  }

  expect start.after(0, 9_000_000).size == 9_000_000 * 2_300_001
  expect start.after(0, 9_000_000).advice() == :kettle_too_small
}

type SmallPart = Int where 1 <= it <= 40
type Slip = Int where -40 <= it <= 120

// The slow, plain way to rescale: grow the batch a gram at a time, until what was beyond its
// tolerance at `from` is within its share, and nothing is beyond its tolerance.
fn size_by_counting(weighing: Weighing, from: Size) -> Size {
  parts = weighing.recipe.parts()
  whole: Int = parts.sum()
  before = weighing.recipe.portions(from, weighing.poured, weighing.scales)
  var size = from
  loop {
    var is_enough = true
    for i, now in weighing.recipe.portions(size, weighing.poured, weighing.scales) {
      was_over = now.poured > before[i].target + before[i].slack
      if was_over and now.poured * whole > size * parts[i] { is_enough = false }
      if now.poured > now.target + now.slack { is_enough = false }
    }

    if is_enough { return size }
    size += 1
  }
}

type Gram = Int where -1 <= it <= 1
type Excess = Int where 0 <= it <= 20

test "a rescue after pours that were a gram off is the one found by counting" (
  parts: [SmallPart; 4],
  slips: [Gram; 4],
  excess: Excess,
) {
  lines = List.filled_by(4, i => Line { ingredient: "{i}", part: parts[i], color: :salt })
  start = Weighing {
    recipe: Recipe { ..chili_sauce(), lines },
    scales: gram_scales(4),
    size: 700,
    poured: [0, 0, 0, 0],
    stock: List.filled(4, 9_000),
    capacity: 9_000,
  }

  var weighing = start
  for i, portion in start.portions() { weighing = weighing.after(i, portion.target + slips[i]) }
  for line in 0..4 {
    next = weighing.after(line, excess)
    expect next.size == size_by_counting(next, 700)
  }
}

test "a clumsy cook is held, or ends with a batch that fits" (
  parts: [SmallPart; 3],
  slips: List<Slip>,
) {
  lines = List.filled_by(3, i => Line { ingredient: "{i}", part: parts[i], color: :salt })
  var weighing = Weighing {
    ..empty_kettle(),
    recipe: Recipe { ..chili_sauce(), lines },
    size: 1_000,
    capacity: 2_000,
  }

  var turn = 0
  while weighing.advice() is :add(due) {
    line = due.find_where(grams => grams > 0) else panic("something is due")
    slip = slips.get(turn) else 0
    next = weighing.after(line, max(1, due[line] + slip))
    if slip <= 0 {
      expect next.size == weighing.size and not next.advice().is_held()
    }

    if next.size != weighing.size { expect next.size == size_by_counting(next, weighing.size) }
    weighing = next
    turn += 1
    expect turn <= slips.size + 3
  }

  if weighing.advice().is_held() { return }
  expect weighing.poured.sum() <= 2_000
  for i, grams in weighing.poured {
    share = F64(weighing.size * parts[i]) / F64(parts[0] + parts[1] + parts[2])
    expect (F64(grams) - share).abs() <= share / 100.0 + 2.0
  }
}

// The kitchen's scales, each of which shows a weight only in whole steps.

pub type Step = Int where it is 1 | 2 | 5 | 10 | 20 | 50 | 100

pub const all_steps: List<Step> = [1, 2, 5, 10, 20, 50, 100]

pub type Load = Int where 100 <= it <= 30_000

// `most` is the most that it takes at once.
pub data SmallScale { step: Step, most: Load } where most % step == 0

pub data Scales { kettle_step: Step = 1, small: SmallScale? = none }
  where (small?.step else 0) < kettle_step

// There's just one scale, and it shows every gram.
pub fn Scales.is_plain(self) -> Bool { @kettle_step == 1 and @small is none }

// The scale that one ingredient is weighed on.
pub type Scale = kettle(Step) | small(SmallScale)

pub fn Scale.step(self) -> Step {
  match self {
    :kettle(step) => step
    :small(small) => small.step
  }
}

pub fn Scale.can_show(self, grams: Size) -> Bool { grams % @step() == 0 }

pub fn Scales.for_target(self, target: Size) -> Scale {
  if @small is some(small) and target <= small.most { :small(small) } else { :kettle(@kettle_step) }
}

// Rounds to the nearest whole step, and down on a tie.
pub fn round_nearest(grams: Size, step: Step) -> Size {
  claim result % step == 0 and -step <= 2 * (result - grams) < step

  round_down(grams + (step - 1) / 2, step)
}

pub fn round_down(grams: Size, step: Step) -> Size {
  claim result % step == 0 and result <= grams < result + step

  grams - grams % step
}

expect [74, 75, 76].map(grams => round_nearest(grams, 10)) == [70, 70, 80]
expect [12, 13].map(grams => round_nearest(grams, 5)) == [10, 15]

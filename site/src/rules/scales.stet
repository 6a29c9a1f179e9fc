// The kitchen's scales, each of which shows a weight only in whole steps.

pub type Step = Int where it is 1 | 2 | 5 | 10 | 20 | 50 | 100

pub const all_steps: List<Step> = [1, 2, 5, 10, 20, 50, 100]

pub type Load = Int where 100 <= it <= 30_000

// `most` is the most that it takes at once.
pub data SmallScale { step: Step, most: Load } where most % step == 0

pub data Scales { kettle_step: Step = 1, small: SmallScale? = none }
  where (small?.step else 0) < kettle_step

// There's just one scale, and it shows every gram.
pub fn Scales.is_plain(self) -> Bool { @kettle_step == 1 and @small is none }

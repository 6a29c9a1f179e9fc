import ./examples { amend, chili_sauce, from_ali, idle_kitchen, march, noon_on }
import ./pantry { Grams }

fn save_sugar(edit kitchen: Kitchen, certificate: Str, is_withdrawn: Bool) {
  amend(edit kitchen.pantry, from_ali("Sugar"), it => {
    (it.certificate, it.is_withdrawn) = (certificate, is_withdrawn)
  })
}

fn named(here: Kitchen, backup: Kitchen) -> List<Text> {
  losses(here, backup).withdrawals.map(it => it.certificate)
}

test "a withdrawal isn't lost to a backup from before or after its certificate was replaced" {
  var earlier = idle_kitchen()
  save_sugar(edit earlier, "A", true)
  var later = copy earlier
  save_sugar(edit later, "B", false)
  expect named(later, earlier).is_empty() and named(earlier, later).is_empty()

  later.pantry.receive("S2", from_ali("Sugar"), 1_000)
  save_sugar(edit later, "B", true)
  expect named(later, earlier) == ["B"] and named(later, idle_kitchen()) == ["B", "A"]
}

test "a number that's withdrawn twice is named, though the backup has the first time" {
  var here = idle_kitchen()
  for (certificate, is_withdrawn) in [("A", true), ("B", false), ("A", false)] {
    save_sugar(edit here, certificate, is_withdrawn)
  }

  if each(false, true) { here.pantry.receive("S2", from_ali("Sugar"), 1_000) }
  backup = copy here
  save_sugar(edit here, "A", true)
  expect named(here, backup) == ["A"]
}

fn after_stopping_at(grams: Grams) -> Kitchen {
  var stopped = idle_kitchen()
  stopped.start(chili_sauce(), 1_000, "", march(15))
  stopped.record(0, 0, grams, noon_on(15), :extra)
  stopped.stop("", noon_on(15))
  stopped
}

test "a sheet is lost if the backup has a different one under its number" {
  expect losses(after_stopping_at(100), after_stopping_at(200)).sheets == 1
  expect losses(after_stopping_at(100), after_stopping_at(100)).sheets == 0
}

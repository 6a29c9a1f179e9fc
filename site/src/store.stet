// The kitchen, which is saved in the browser, and today's date. Other files change the kitchen only
// through the functions here.
import locale
import storage
import time
import ./rules/batch { Stamp }
import ./rules/pantry { Grams }
import ./rules/recipe { Recipe }
import ./sample { sample_kitchen }

pub var today = now().day

// The sample is made once, so that its approvals don't move along with the date.
var first_kitchen = sample_kitchen(now().day)

// It's all in one slot, so that a pour leaves its lot and enters its batch in the same save.
live slot = storage.slot("kitchen", @first_kitchen, area: :unsent)

pub live kitchen = @slot.value

fn now() -> Stamp {
  at = Clock.now()
  Stamp { at, day: locale.local_date(at) else time.date(at) }
}

// A page that's left open overnight has to stop offering a lot whose approval ended yesterday.
task follow_the_date {
  loop {
    await sleep(20s)
    @today = now().day
  }
}

pub fn start(recipe: Recipe, size: Grams, cook: Str) {
  day = now().day
  @slot.change(it => it.start(recipe, size, cook, day))
}

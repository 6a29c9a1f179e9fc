// The time, and the kitchen's own date, by the device's clock.
import locale
import time
import ./rules/batch { Stamp }

pub var today = now().day

pub fn now() -> Stamp {
  at = Clock.now()
  Stamp { at, day: locale.local_date(at) else time.date(at) }
}

// A page that's left open overnight has to stop offering a lot whose approval ended yesterday.
task follow_the_date {
  loop {
    // Waking at the top of each minute catches midnight as it comes.
    await sleep(1m - Duration.from_ms(Clock.now().ms() % 60_000))
    @today = now().day
  }
}

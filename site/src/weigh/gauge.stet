// Shows where a reading falls: short, on target, over but rescuable, or past rescuing.
import ../rules/weighing { Weighing }

// The band that's on target is about a hundredth of a pour, so each zone has a scale of its own.
table Zone  | label: Str  | width: Int {
  short     | "Short"     | 24
  on_target | "On target" | 24
  rescuable | "Rescuable" | 30
  too_much  | "Too much"  | 22
}

// Where the zones meet for one ask. `from` and `to` are the lowest and the highest reading that's
// on target, and `limit` is the highest that can be rescued. The final zone has no end, so it's
// given `edge` to draw by.
data Marks { step: Int, leaves_more: Bool, from: Int, to: Int, limit: Int, edge: Int }

// An ask that leaves more to pour has the on-target zone to itself.
fn marks_for(weighing: Weighing, line: Size, ask: Size) -> Marks {
  portion = weighing.portions()[line]
  leaves_more = portion.is_short_after(ask)
  (lowest, highest) = portion.on_target()
  (from, to): (Int, Int) = if leaves_more { (ask, ask) } else { (lowest, highest) }
  limit = max(highest, weighing.rescue_limit(line))
  Marks { step: portion.scale.step(), leaves_more, from, to, limit, edge: limit + portion.target }
}

fn Marks.last_in(self, zone: Zone) -> Int {
  match zone {
    :short => @from - @step
    :on_target => @to
    :rescuable => @limit
    :too_much => @edge
  }
}

// Returns how far along the gauge a reading is, in percent.
fn Marks.position(self, reading: Int) -> F64 {
  var start = 0, offset = 0
  for zone in Zone.all {
    end = @last_in(zone)
    if reading <= end {
      fraction = (F64(reading - start) - F64(@step) / 2.0) / F64(end - start)
      return F64(offset) + F64(zone.width) * fraction
    }

    start = end
    offset += zone.width
  }

  100.0
}

fn Marks.caption(self, zone: Zone) -> Text {
  match zone {
    :short => "under {@from.with_commas()}"
    :on_target if @leaves_more => @to.with_commas()
    :on_target => "{@from.with_commas()}–{@to.with_commas()}"
    :rescuable if @limit == @to => "no room"
    :rescuable => "up to {@limit.with_commas()}"
    :too_much => "over {@limit.with_commas()}"
  }
}

pub view Gauge(weighing: Weighing, line: Size, ask: Size, reading: Int?) {
  live marks = marks_for(weighing, line, ask)

  <div class="gauge">
    for zone in Zone.all key zone {
      <div class="zone {zone.name}" style.width="{zone.width}%">
        // A little more than part of what's due needs no rescue.
        <span>
          if zone == :rescuable and @marks.leaves_more { "Over the ask" } else { {zone.label} }
        </span>
        <small>{@marks.caption(zone)}</small>
      </div>
    }
    if reading is some(grams) {
      <div class="needle" style.left="{@marks.position(grams).round_to(1)}%"></div>
    }
  </div>
}
